import ./samples { road, truck_on }

test "a meter lists the passes that drove it, oldest first, until one treats it" {
  var truck = truck_on([road(10)], 10_000, 0)
  for (blockage, back_to) in [(50, 0), (100, 1), (0, 0), (0, 0), (0, 0)] {
    truck.set_blockage(blockage)
    truck.drive(9, 2)
    truck.go_back(back_to)
  }

  expect History.of(truck.record, 0).passes == [
    PassReport { pass: 1, kmh: 9, salt_g: 70, verdict: :undertreated, cause: :blocked },
    PassReport { pass: 2, kmh: 9, salt_g: 0, verdict: :skipped, cause: :blocked },
    PassReport { pass: 4, kmh: 9, salt_g: 140, verdict: :treated, cause: none },
  ]
  expect History.of(truck.record, 2).passes.map(report => report.pass) == [3]
  expect History.of(truck.record, each(3, 10, 1_000_000)).passes.is_empty()
}
