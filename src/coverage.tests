import ./samples { road, truck_on }

test "a stretch is treated only if all of it is, and skipped only if all of it is" {
  var truck = truck_on(List.filled(6, road(10)))
  truck.drive(9, 19)
  truck.set_blockage(100)
  truck.drive(9, 20)
  truck.set_blockage(0)
  truck.drive(9, 10)

  reports = stretches(truck, 1).stretches
  expect reports.map(report => report.state)
    == [:treated, :undertreated, :skipped, :undertreated, :underway, :ahead]
  expect reports.map(report => (report.treated_m, report.skipped_m))
    == [(10, 0), (9, 1), (0, 10), (1, 9), (9, 0), (0, 0)]
}

test "one meter that's too fast for the belt spoils a stretch, even in a burst" {
  var truck = truck_on([road(200), road(100)])  // The belt needs 114 m to get going.
  truck.burst(300)
  truck.drive(102, 299)
  (kmh, state) = each((102, State.treated), (103, State.undertreated))
  truck.drive(kmh, 1)
  expect stretches(truck, 2).stretches.map(report => report.state) == [state]
}

test "stretches come in pages" {
  truck = truck_on(List.filled(40, road(1)))
  first = stretches(truck, 1)
  expect first.stretches.size == 20 and first.next == 21
  second = stretches(truck, 21)
  expect second.stretches[0].number == 21 and second.stretches.size == 20 and second.next is none
  expect stretches(truck, 41) == Stretches { from: 41, stretches: [], next: none }
}

test "a gap ends where its verdict, its cause or its stretch does" {
  var truck = truck_on([road(100), road(100)])
  truck.drive(36, 90)
  truck.set_blockage(50)
  truck.drive(36, 20)
  truck.set_blockage(100)
  truck.drive(36, 5)
  truck.set_blockage(0)
  truck.drive(50, 1)
  truck.drive(150, 4)

  expect gaps(truck, 0).gaps.map(gap => (gap.from_m, gap.to_m, gap.stretch, gap.verdict, gap.cause))
    == [
      (0, 13, 1, :undertreated, :belt_lagging),
      (90, 100, 1, :undertreated, :blocked),
      (100, 110, 2, :undertreated, :blocked),
      (110, 115, 2, :skipped, :blocked),
      (115, 116, 2, :undertreated, :belt_lagging),
      (116, 120, 2, :undertreated, :too_fast_for_belt),
    ]
  expect gaps(truck, 95).gaps[0].from_m == 95
  expect gaps(truck, each(120, 1_000_000)).gaps.is_empty()
}

test "gaps come in pages" {
  var truck = truck_on([road(100)])
  for meter in 0..80 {
    truck.set_blockage(if meter % 2 == 0 { 100 } else { 0 })
    truck.drive(9, 1)
  }

  first = gaps(truck, 0)
  expect first.gaps.size == 20 and first.next == 40
  second = gaps(truck, 40)
  expect second.gaps.size == 20 and second.next is none
}
