import ./route { Route, Stretch }
import ./samples { Lane, LaneLength, SafeSpeed, road }

fn truck_on(stretches: [Stretch]) -> Truck {
  Truck.new(Route.new(stretches), 1_000_000_000, 1_000_000_000)
}

test "on an even road, each meter that's left needs the same" {
  var truck = truck_on([road(1_000)])
  expect needs_to_finish(truck) == Needs { salt_g: 140_000, brine_ml: 47_000 }
  truck.drive(36, 900)
  expect needs_to_finish(truck) == Needs { salt_g: 14_000, brine_ml: 4_700 }
  truck.drive(36, 100)
  expect needs_to_finish(truck) == Needs { salt_g: 0, brine_ml: 0 }
}

test "neither a blockage nor driving too fast makes the road seem to need less" {
  var truck = truck_on([road(1_000)])
  truck.set_blockage(each(0, 100))
  truck.drive(each(36, 200), 900)
  expect needs_to_finish(truck).salt_g == 14_000
}

test "salt that's spread ahead of a heavier stretch and after it is counted" {
  var truck = truck_on([road(200), road(100, 900, 20), road(100)])
  truck.drive(36, 100)
  expect needs_to_finish(truck).salt_g == 200 * 140 + 100 * 180 + 2 * (10 + 20 + 30)
}

test "the forecast is exactly what a truck at a steady, safe speed goes on to use" (
  lanes: List<Lane>,
  kmh: SafeSpeed,
  burst_m: LaneLength?,
) {
  var truck = truck_on([road(60)] + lanes.map(lane => lane.stretch()) + [road(1)])
  truck.drive(kmh, 59)
  if burst_m is some(distance_m) { truck.burst(distance_m) }

  needs = needs_to_finish(truck)
  before = copy truck.record.tally
  truck.drive(kmh, truck.left_m())
  expect truck.record.tally.salt_g - before.salt_g == needs.salt_g
  expect truck.record.tally.brine_ml - before.brine_ml == needs.brine_ml
}
