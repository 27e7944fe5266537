import ./route { Route, Stretch }
import ./samples { road }

fn truck_on(roads: [Stretch]) -> Truck { Truck.new(Route.new(roads), 1_000_000, 0) }

test "a stretch is treated only if all of it is, and skipped only if all of it is" {
  var truck = truck_on(List.filled(6, road(10)))
  truck.drive(9, 19)
  truck.set_blockage(100)
  truck.drive(9, 20)
  truck.set_blockage(0)
  truck.drive(9, 10)

  reports = stretches(truck, 1).stretches
  expect reports.map(report => report.state)
    == [:treated, :undertreated, :skipped, :undertreated, :underway, :ahead]
  expect reports.map(report => (report.treated_m, report.skipped_m))
    == [(10, 0), (9, 1), (0, 10), (1, 9), (9, 0), (0, 0)]
}

test "one meter that's too fast for the belt spoils a stretch, even in a burst" {
  var truck = truck_on([road(200), road(100)])  // The belt needs 114 m to get going.
  truck.burst(300)
  truck.drive(102, 299)
  (kmh, state) = each((102, State.treated), (103, State.undertreated))
  truck.drive(kmh, 1)
  expect stretches(truck, 2).stretches.map(report => report.state) == [state]
}

test "stretches come in pages" {
  truck = truck_on(List.filled(40, road(1)))
  first = stretches(truck, 1)
  expect first.stretches.size == 20 and first.next == 21
  second = stretches(truck, 21)
  expect second.stretches[0].number == 21 and second.stretches.size == 20 and second.next is none
  expect stretches(truck, 41) == Stretches { from: 41, stretches: [], next: none }
}
