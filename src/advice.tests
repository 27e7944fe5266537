// A driver who goes by the server's replies comes to no harm, on any road.
import ./machine { Blockage, Speed }
import ./route { Position }
import ./samples { Lane, LaneLength, plenty, road, roads_of }
import ./trips { Trip }
import ./truck { Tolerance, Truck }

type Step = drive(LaneLength) | stop | block(Blockage) | burst(LaneLength) | back

// Leaves out a step that the truck would refuse, and a drive that would end the route.
fn take_steps(edit trip: Trip, steps: [Step], kmh: Speed) {
  for step in steps {
    truck = trip.server.truck
    action: Text = match step {
      :drive(meters) if meters >= truck.left_m() => continue
      :drive(meters) => "drive {kmh} {meters}"
      :stop => "stop"
      :block(percent) => "block {percent}"
      :burst(meters) => "burst {meters}"
      :back if truck.position == 0 or truck.pass == 10 => continue
      :back => "back {truck.position / 2}"
    }

    expect trip.order(action) is :done(_)
  }
}

test "the load that a forecast asks for lasts at its speed, whatever the truck was doing" (
  lanes: List<Lane>,
  earlier: List<Step>,
  earlier_kmh: Speed,
  later: List<Step>,
  kmh: Speed,
  tolerance: Tolerance,
) {
  stretches = [road(60)] + roads_of(lanes) + [road(5, 1_300, 40)]
  var ample = Trip.new(stretches, plenty, plenty, tolerance)
  take_steps(edit ample, earlier, earlier_kmh)
  (used, needs) = (ample.status(), ample.forecast(kmh))

  salt_g = used.salt_spread_g + needs.salt_needed_g
  brine_ml = used.brine_sprayed_ml + needs.brine_needed_ml
  var trip = Trip.new(stretches, salt_g, brine_ml, tolerance)
  take_steps(edit trip, earlier, earlier_kmh)
  told = trip.forecast(kmh)
  expect told.salt_will_last and told.brine_will_last

  take_steps(edit trip, later.filter(step => step is not :burst(_) | :back), kmh)
  _ = trip.after("drive {kmh} {trip.server.truck.left_m()}")
  log = trip.server.truck.record.log
  expect log.all(meter => meter.cause != :hopper_empty)
  expect log.all(meter => 3 * Int(meter.brine_ml) >= meter.salt_g)
}

type Rate = Int where 1 <= it <= 100
type Reach = Int where 1 <= it <= 1_396

// The lanes before the last stretch may be lighter or heavier than it, and are all skipped too.
test "going back to where a gap says treats all of it, and a meter later wouldn't" (
  lanes: List<Lane>,
  last: (LaneLength, Reach, Rate),
  inset_m: LaneLength,
  asked_kmh: Speed,
  tolerance: Tolerance,
) {
  stretch = road(last.0, last.1, last.2)
  var trip = Trip.new([road(250)] + roads_of(lanes) + [stretch], plenty, 0, tolerance)
  route_m = trip.status().route_m
  _ = trip.after("block 100, drive 50 {route_m}, clear")

  from_m = route_m - min(inset_m, stretch.length_m)
  back_to_m = trip.gaps(from_m)[0].back_to_m
  max_kmh = machine.max_kmh(stretch)
  expect 0 < back_to_m <= from_m

  mended = driven_again(trip.server.truck, back_to_m, each(max_kmh, min(asked_kmh, max_kmh)))
  expect mended.record.meters[from_m..].all(meter => {
    meter.verdict() is :treated and meter.salt_g >= stretch.need_g()
  })

  if back_to_m < from_m {
    late = driven_again(trip.server.truck, back_to_m + 1, max_kmh)
    expect late.record.meters[from_m].salt_g < stretch.need_g()
  }
}

fn driven_again(take truck: Truck, from_m: Position, kmh: Speed) -> Truck {
  var again = truck
  again.go_back(from_m)
  again.drive(kmh, again.left_m())
  again
}
