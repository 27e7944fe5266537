// A driver who goes by the server's replies comes to no harm, on any road.
import ./machine { Speed }
import ./route { Position }
import ./samples { Lane, LaneLength, plenty, road, roads_of }
import ./trips { Trip }
import ./truck { Tolerance, Truck }

type Rate = Int where 1 <= it <= 100
type Reach = Int where 1 <= it <= 1_396

// The lanes before the last stretch may be lighter or heavier than it, and are all skipped too.
test "going back to where a gap says treats all of it, and a meter later wouldn't" (
  lanes: List<Lane>,
  last: (LaneLength, Reach, Rate),
  inset_m: LaneLength,
  asked_kmh: Speed,
  tolerance: Tolerance,
) {
  stretch = road(last.0, last.1, last.2)
  var trip = Trip.new([road(250)] + roads_of(lanes) + [stretch], plenty, 0, tolerance)
  route_m = trip.status().route_m
  _ = trip.after("block 100, drive 50 {route_m}, clear")

  from_m = route_m - min(inset_m, stretch.length_m)
  back_to_m = trip.gaps(from_m)[0].back_to_m
  max_kmh = machine.max_kmh(stretch)
  expect 0 < back_to_m <= from_m

  mended = driven_again(trip.server.truck, back_to_m, each(max_kmh, min(asked_kmh, max_kmh)))
  expect mended.record.meters[from_m..].all(meter => {
    meter.verdict() is :treated and meter.salt_g >= stretch.need_g()
  })

  if back_to_m < from_m {
    late = driven_again(trip.server.truck, back_to_m + 1, max_kmh)
    expect late.record.meters[from_m].salt_g < stretch.need_g()
  }
}

fn driven_again(take truck: Truck, from_m: Position, kmh: Speed) -> Truck {
  var again = truck
  again.go_back(from_m)
  again.drive(kmh, again.left_m())
  again
}
