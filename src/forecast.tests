// What the rest of the route needs, and whether the load will last, in a status and a forecast.
import ./dispatcher { Reply }
import ./history { PassReport }
import ./judge { Tolerance }
import ./machine { Blockage }
import ./record { Cause }
import ./samples { Lane, LaneLength, SafeSpeed, lane, plenty, road, roads_of, truck_on }
import ./status { Status }
import ./trips { Trip }

// What a status would say is needed.
fn needs_of(truck: Truck) -> Needs { needs_to_finish(truck, supposed_kmh(truck)) }

test "on an even road, each meter that's left needs the same" {
  var truck = truck_on([road(1_000)], plenty, plenty)
  expect needs_of(truck) == Needs { salt_needed_g: 140_000, brine_needed_ml: 47_000 }
  truck.drive(36, 900)
  expect needs_of(truck) == Needs { salt_needed_g: 14_000, brine_needed_ml: 4_700 }
  truck.drive(36, 100)
  expect needs_of(truck) == Needs { salt_needed_g: 0, brine_needed_ml: 0 }
}

test "neither a blockage nor driving too fast makes the road seem to need less" {
  var truck = truck_on([road(1_000)], plenty, plenty)
  truck.set_blockage(each(0, 100))
  truck.drive(each(36, 200), 900)
  expect needs_of(truck).salt_needed_g == 14_000
}

test "salt that's spread ahead of a heavier stretch and after it is counted" {
  var truck = truck_on([road(200), road(100, 900, 20), road(100)], plenty, plenty)
  truck.drive(36, 100)
  expect needs_of(truck).salt_needed_g == 200 * 140 + 100 * 180 + 2 * (10 + 20 + 30)
}

test "the forecast is exactly what a truck at a steady, safe speed goes on to use" (
  lanes: List<Lane>,
  kmh: SafeSpeed,
  burst_m: LaneLength?,
) {
  var truck = truck_on([road(60)] + roads_of(lanes) + [road(1)], plenty, plenty)
  truck.drive(kmh, 59)
  if burst_m is some(distance_m) { truck.burst(distance_m) }

  needs = needs_of(truck)
  before = copy truck.record
  truck.drive(kmh, truck.left_m())
  expect truck.record.salt_g - before.salt_g == needs.salt_needed_g
  expect truck.record.brine_ml - before.brine_ml == needs.brine_needed_ml
}

test "a truck that's standing is expected to go on at 40 km/h" {
  var truck = truck_on([road(100), road(100, 900, 20)], plenty, plenty)
  standing = needs_of(truck)
  truck.drive(40, 200)
  expect standing.salt_needed_g == truck.record.meters.sum(entry => max(Int(entry.salt_g), 140))
}

test "after going back, only the untreated meters ahead of the truck are counted" {
  var truck = truck_on([road(100)], plenty, plenty)
  for blockage in [100, 0, 50, 0] {
    truck.set_blockage(blockage)
    truck.drive(9, 20)
  }

  truck.go_back(15)
  truck.drive(9, 1)
  expect needs_of(truck) == Needs { salt_needed_g: (4 + 20 + 20) * 140, brine_needed_ml: 44 * 47 }
}

test "on a second pass too, the forecast is exactly what a steady, safe speed goes on to use" (
  lanes: List<Lane>,
  first_pass: List<(Speed, LaneLength)>,
  kmh: SafeSpeed,
  burst_m: LaneLength?,
) {
  var truck = truck_on([road(60)] + roads_of(lanes) + [road(1)], plenty, plenty)
  truck.drive(kmh, 60)
  for (first_kmh, meters) in first_pass {
    if meters <= truck.left_m() { truck.drive(first_kmh, meters) }
  }

  truck.go_back(0)
  truck.drive(kmh, 59)
  if burst_m is some(distance_m) { truck.burst(distance_m) }

  needs = needs_of(truck)
  before = copy truck.record
  truck.drive(kmh, truck.left_m())
  expect truck.record.salt_g - before.salt_g == needs.salt_needed_g
  expect truck.record.brine_ml - before.brine_ml == needs.brine_needed_ml
}

test "a forecast for another speed starts from the belt as it is now" {
  var truck = truck_on([road(200)], plenty, plenty)
  truck.drive(72, 100)
  told = Forecast.of(truck, 36)
  before_g = truck.record.salt_g
  truck.drive(36, 100)
  expect told.salt_needed_g == truck.record.salt_g - before_g
  expect told.salt_needed_g == 100 * 140 + 910  // The belt takes 13 m to slow down.
}

test "a load that's just enough will last, and one that's a gram or a milliliter short won't" {
  (salt_g, brine_ml) = (each(1_399, 1_400), each(469, 470))
  status = Status.of(truck_on([road(10)], salt_g, brine_ml))
  expect status.salt_will_last == (salt_g == 1_400)
  expect status.brine_will_last == (brine_ml == 470)
}

test "the answer holds to the end of the route, where the last gram or milliliter is used" {
  (salt_g, brine_ml) = (each(1_399, 1_400), each(469, 470))
  var truck = truck_on([road(10)], salt_g, brine_ml)
  truck.drive(9, each(1..=10))
  status = Status.of(truck)
  expect status.salt_will_last == (salt_g == 1_400)
  expect status.brine_will_last == (brine_ml == 470)
}

test "salt that was too little for one stretch hasn't lasted, though it would do for the next" {
  var truck = truck_on([road(1), road(10, 100, 1)], 139, 100)
  truck.drive(36, 1)
  expect Status.of(truck)
    is Status { salt_left_g: 129, salt_needed_g: 10, salt_will_last: false, .. }
}

test "having run short is forgotten only for what a refill adds, and can happen again" {
  var truck = truck_on([road(2)], 139, 0)
  truck.drive(9, 1)
  truck.stop()
  truck.refill(139, 1)
  truck.drive(9, 1)
  truck.stop()

  (salt_g, brine_ml) = (each(0, 1), each(0, 1))
  truck.refill(salt_g, brine_ml)
  status = Status.of(truck)
  expect (status.salt_will_last, status.brine_will_last) == (salt_g > 0, brine_ml > 0)
}

test "going back doesn't forget that the load ran short" {
  var truck = truck_on([road(1), road(10, 100, 1)], 139, 100)
  truck.drive(36, 5)
  truck.go_back(1)
  status = Status.of(truck)
  expect status.salt_left_g >= status.salt_needed_g and not status.salt_will_last
}

test "a forecast shows at the depot that a load for 40 km/h won't last at 80 km/h" {
  stretches = List.filled_by(200, i => road(100, 730, if i % 2 == 0 { 10 } else { 20 }))
  var trip = Trip.new(stretches, 2_247_312, 1_000_000)
  expect trip.status() is Status { salt_needed_g: 2_247_312, salt_will_last: true, .. }
  expect trip.ask("forecast 80")
    == `{"type":"forecast","kmh":80,"salt_needed_g":2440939,"brine_needed_ml":821192,`
      + `"salt_will_last":false,"brine_will_last":true}`
  expect trip.forecast(40) is Forecast { salt_needed_g: 2_247_312, salt_will_last: true, .. }

  _ = trip.after("refill 193627 0")
  expect trip.forecast(80) is Forecast { salt_will_last: true, brine_will_last: true, .. }
  expect trip.after("drive 80 20000") is Status { skipped_m: 0, salt_left_g: 1_296, .. }
}

test "a forecast needs a speed and changes nothing, and a caller can have its name" {
  var trip = Trip.new([lane])
  before = trip.status()
  for line in ["forecast", "forecast 0", "forecast 201", "forecast fast"] {
    expect json.decode<Reply>(trip.ask(line)) is :invalid(_)
  }

  expect trip.forecast(5) is Forecast { salt_needed_g: 6_000, brine_needed_ml: 2_000, .. }
  expect trip.status() == before
  expect json.decode<Reply>(trip.ask("forecast 1 stop")) is :done(_)
}

test "a load has lasted if its last grams were enough, even for a meter that was driven too fast" {
  (tolerance, cause) = each((0, Cause.hopper_empty), (10, Cause.too_fast_for_belt))
  var trip = Trip.new([road(51, 1_000, 40)], salt_g: 11_987, tolerance: tolerance)
  expect trip.after("drive 37 50") is Status { salt_left_g: 380, salt_will_last: false, .. }
  expect trip.after("drive 37 1").salt_will_last == (tolerance == 10)
  expect trip.history(50).passes
    == [PassReport { pass: 1, kmh: 37, salt_g: 380, verdict: :undertreated, cause }]
}

test "a forecast counts a burst that's under way, and supposes a clear chute" {
  var trip = Trip.new([lane])
  expect trip.after("block 50, burst 10").salt_needed_g == 6_053
  expect trip.forecast(5) is Forecast { salt_needed_g: 6_600, brine_needed_ml: 2_200, .. }
  expect trip.after("drive 5 100").salt_spread_g == 3_300
}

test "a refill that's just enough for the road ahead isn't enough to go back for a gap too" {
  var trip = Trip.new([lane], salt_g: 590)
  _ = trip.after("drive 5 10")
  expect trip.forecast(5) is Forecast { salt_needed_g: 5_400, salt_will_last: false, .. }
  _ = trip.after("stop, refill 5400 0")
  expect trip.forecast(5).salt_will_last
  _ = trip.after("back 0")
  expect trip.forecast(5) is Forecast { salt_needed_g: 5_460, salt_will_last: false, .. }
}

type Step = drive(Speed, LaneLength) | stop | block(Blockage) | burst(LaneLength) | back

// Leaves out a step that the truck would refuse, and a drive that would end the route.
fn take_steps(edit trip: Trip, steps: [Step]) {
  for step in steps {
    truck = trip.server.truck
    action: Text = match step {
      :drive(_, meters) if meters >= truck.left_m() => continue
      :drive(kmh, meters) => "drive {kmh} {meters}"
      :stop => "stop"
      :block(percent) => "block {percent}"
      :burst(meters) => "burst {meters}"
      :back if truck.position == 0 or truck.pass == 10 => continue
      :back => "back {truck.position / 2}"
    }

    expect trip.order(action) is :done(_)
  }
}

// A forecast supposes its own speed, no new burst and no going back.
fn as_foreseen(step: Step, kmh: Speed) -> Step? {
  match step {
    :drive(_, meters) => :drive(kmh, meters)
    :stop | :block(_) => step
    :burst(_) | :back => none
  }
}

test "just the load that a forecast asks for lasts at its speed, whatever the truck was doing" (
  lanes: List<Lane>,
  drawn_steps: List<Step>,
  start_kmh: Speed,
  burst_m: LaneLength,
  later: List<Step>,
  kmh: Speed,
  drawn_tolerance: Tolerance,
) {
  // This leaves the belt still catching up with a change of speed, and a burst under way.
  unsettled: List<Step> = [:drive(start_kmh, 50), :drive(kmh, 1), :burst(burst_m)]
  (earlier, tolerance) = each((drawn_steps, drawn_tolerance), (unsettled, 0))

  stretches = [road(60)] + roads_of(lanes) + [road(5, 1_300, 40)]
  var ample = Trip.new(stretches, plenty, plenty, tolerance)
  take_steps(edit ample, earlier)
  (used, needs) = (ample.status(), ample.forecast(kmh))

  salt_g = used.salt_spread_g + needs.salt_needed_g
  brine_ml = used.brine_sprayed_ml + needs.brine_needed_ml
  var trip = Trip.new(stretches, salt_g, brine_ml, tolerance)
  take_steps(edit trip, earlier)
  (status, told) = (trip.status(), trip.forecast(kmh))
  expect (status.salt_left_g, status.brine_left_ml) == (needs.salt_needed_g, needs.brine_needed_ml)
  expect told.salt_will_last and told.brine_will_last
  if status.kmh == kmh { expect status.salt_will_last and status.brine_will_last }

  take_steps(edit trip, later.filter_map(step => as_foreseen(step, kmh)))
  _ = trip.after("drive {kmh} {trip.server.truck.left_m()}")
  log = trip.server.truck.record.log
  expect log.all(entry => entry.cause != :hopper_empty)
  expect log.all(entry => 3 * Int(entry.brine_ml) >= entry.salt_g)
}
