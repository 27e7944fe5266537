import ./route { Route }
import ./samples { Lane, LaneLength, SafeSpeed, plenty, road, roads_of, truck_on }

// What a status would say is needed.
fn needs_of(truck: Truck) -> Needs { needs_to_finish(truck, supposed_kmh(truck)) }

test "on an even road, each meter that's left needs the same" {
  var truck = truck_on([road(1_000)], plenty, plenty)
  expect needs_of(truck) == Needs { salt_g: 140_000, brine_ml: 47_000 }
  truck.drive(36, 900)
  expect needs_of(truck) == Needs { salt_g: 14_000, brine_ml: 4_700 }
  truck.drive(36, 100)
  expect needs_of(truck) == Needs { salt_g: 0, brine_ml: 0 }
}

test "neither a blockage nor driving too fast makes the road seem to need less" {
  var truck = truck_on([road(1_000)], plenty, plenty)
  truck.set_blockage(each(0, 100))
  truck.drive(each(36, 200), 900)
  expect needs_of(truck).salt_g == 14_000
}

test "salt that's spread ahead of a heavier stretch and after it is counted" {
  var truck = truck_on([road(200), road(100, 900, 20), road(100)], plenty, plenty)
  truck.drive(36, 100)
  expect needs_of(truck).salt_g == 200 * 140 + 100 * 180 + 2 * (10 + 20 + 30)
}

test "the forecast is exactly what a truck at a steady, safe speed goes on to use" (
  lanes: List<Lane>,
  kmh: SafeSpeed,
  burst_m: LaneLength?,
) {
  var truck = truck_on([road(60)] + roads_of(lanes) + [road(1)], plenty, plenty)
  truck.drive(kmh, 59)
  if burst_m is some(distance_m) { truck.burst(distance_m) }

  needs = needs_of(truck)
  before = copy truck.record
  truck.drive(kmh, truck.left_m())
  expect truck.record.salt_g - before.salt_g == needs.salt_g
  expect truck.record.brine_ml - before.brine_ml == needs.brine_ml
}

type Percent = Int where 0 <= it <= 100
type Step = drive(LaneLength) | stop | block(Percent)

test "a load with nothing to spare lasts at any speed, through stops and blockages" (
  lanes: List<Lane>,
  start_kmh: Speed,
  kmh: Speed,
  burst_m: LaneLength,
  steps: List<Step>,
) {
  route = Route.new([road(60)] + roads_of(lanes) + [road(5, 1_300, 40)])
  ample = set_off(Truck.new(route, 1_000_000_000, 1_000_000_000), start_kmh, kmh, burst_m)
  needs = needs_of(ample)
  salt_g = ample.record.salt_g + needs.salt_g
  brine_ml = ample.record.brine_ml + needs.brine_ml

  var truck = set_off(Truck.new(route, salt_g, brine_ml), start_kmh, kmh, burst_m)
  expect (truck.salt_left_g, truck.brine_left_ml) == (needs.salt_g, needs.brine_ml)
  for step in steps {
    match step {
      :drive(meters) => if meters < truck.left_m() { truck.drive(kmh, meters) }
      :stop => truck.stop()
      :block(percent) => truck.set_blockage(percent)
    }
  }

  truck.drive(kmh, truck.left_m())
  expect truck.record.meters.all(meter => meter.cause != :hopper_empty)
  expect truck.record.meters.all(meter => 3 * Int(meter.brine_ml) >= meter.salt_g)
}

// Leaves the belt still catching up with a change of speed, and a burst under way.
fn set_off(take truck: Truck, start_kmh: Speed, kmh: Speed, burst_m: LaneLength) -> Truck {
  var moving = truck
  moving.drive(start_kmh, 50)
  moving.drive(kmh, 1)
  moving.burst(burst_m)
  moving
}

test "a truck that's standing is expected to go on at 40 km/h" {
  var truck = truck_on([road(100), road(100, 900, 20)], plenty, plenty)
  standing = needs_of(truck)
  truck.drive(40, 200)
  expect standing.salt_g == truck.record.meters.sum(meter => max(Int(meter.salt_g), 140))
}

test "after going back, only the untreated meters ahead of the truck are counted" {
  var truck = truck_on([road(100)], plenty, plenty)
  for blockage in [100, 0, 50, 0] {
    truck.set_blockage(blockage)
    truck.drive(9, 20)
  }

  truck.go_back(15)
  truck.drive(9, 1)
  expect needs_of(truck) == Needs { salt_g: (4 + 20 + 20) * 140, brine_ml: 44 * 47 }
}

test "on a second pass too, the forecast is exactly what a steady, safe speed goes on to use" (
  lanes: List<Lane>,
  first_pass: List<(Speed, LaneLength)>,
  kmh: SafeSpeed,
  burst_m: LaneLength?,
) {
  var truck = truck_on([road(60)] + roads_of(lanes) + [road(1)], plenty, plenty)
  truck.drive(kmh, 60)
  for (first_kmh, meters) in first_pass {
    if meters <= truck.left_m() { truck.drive(first_kmh, meters) }
  }

  truck.go_back(0)
  truck.drive(kmh, 59)
  if burst_m is some(distance_m) { truck.burst(distance_m) }

  needs = needs_of(truck)
  before = copy truck.record
  truck.drive(kmh, truck.left_m())
  expect truck.record.salt_g - before.salt_g == needs.salt_g
  expect truck.record.brine_ml - before.brine_ml == needs.brine_ml
}

test "a forecast for another speed starts from the belt as it is now" {
  var truck = truck_on([road(200)], plenty, plenty)
  truck.drive(72, 100)
  told = Forecast.of(truck, 36)
  before_g = truck.record.salt_g
  truck.drive(36, 100)
  expect told.salt_needed_g == truck.record.salt_g - before_g
  expect told.salt_needed_g == 100 * 140 + 910  // The belt takes 13 m to slow down.
}
