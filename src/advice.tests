// A driver who goes by the server's replies comes to no harm, on any road.
import json
import ./coverage { Gaps }
import ./dispatcher { Dispatcher }
import ./forecast { Forecast }
import ./machine { Blockage, Speed }
import ./route { Position, Route }
import ./samples { Lane, LaneLength, road, roads_of }
import ./truck { Tolerance, Truck }

fn ask(truck: Truck, query: Str) -> Text {
  var server = Dispatcher.new(truck)
  json.encode(server.answer(query) else panic("there was no reply"))
}

type Step = drive(LaneLength) | stop | block(Blockage) | burst(LaneLength) | back

fn Truck.take_steps(edit self, steps: [Step], kmh: Speed) {
  for step in steps {
    match step {
      :drive(meters) => if meters < @left_m() { @drive(kmh, meters) }
      :stop => @stop()
      :block(percent) => @set_blockage(percent)
      :burst(meters) => @burst(meters)
      :back => if @position > 0 and @pass < 10 { @go_back(@position / 2) }
    }
  }
}

test "the load that a forecast asks for lasts at its speed, whatever the truck was doing" (
  lanes: List<Lane>,
  earlier: List<Step>,
  earlier_kmh: Speed,
  later: List<Step>,
  kmh: Speed,
  tolerance: Tolerance,
) {
  route = Route.new([road(60)] + roads_of(lanes) + [road(5, 1_300, 40)])
  var ample = Truck.new(route, 1_000_000_000, 1_000_000_000, tolerance)
  ample.take_steps(earlier, earlier_kmh)
  needs = json.decode<Forecast>(ask(ample, "forecast {kmh}"))
  (salt_g, brine_ml) = (ample.record.salt_g, ample.record.brine_ml)

  var truck =
    Truck.new(route, salt_g + needs.salt_needed_g, brine_ml + needs.brine_needed_ml, tolerance)
  truck.take_steps(earlier, earlier_kmh)
  told = json.decode<Forecast>(ask(truck, "forecast {kmh}"))
  expect told.salt_will_last and told.brine_will_last

  truck.take_steps(later.filter(step => step is not :burst(_) | :back), kmh)
  truck.drive(kmh, truck.left_m())
  expect truck.record.log.all(meter => meter.cause != :hopper_empty)
  expect truck.record.log.all(meter => 3 * Int(meter.brine_ml) >= meter.salt_g)
}

type Rate = Int where 1 <= it <= 100
type Reach = Int where 1 <= it <= 1_396

// The lanes before the last stretch may be lighter or heavier than it, and are all skipped too.
test "going back to where a gap says treats all of it, and a meter later wouldn't" (
  lanes: List<Lane>,
  last: (LaneLength, Reach, Rate),
  inset_m: LaneLength,
  asked_kmh: Speed,
  tolerance: Tolerance,
) {
  stretch = road(last.0, last.1, last.2)
  route = Route.new([road(250)] + roads_of(lanes) + [stretch])
  var truck = Truck.new(route, 1_000_000_000, 0, tolerance)
  truck.set_blockage(100)
  truck.drive(50, route.length_m)
  truck.set_blockage(0)

  from_m = route.length_m - min(inset_m, stretch.length_m)
  back_to_m = json.decode<Gaps>(ask(truck, "gaps {from_m}")).gaps[0].back_to_m
  max_kmh = machine.max_kmh(stretch)
  expect 0 < back_to_m <= from_m

  mended = driven_again(truck, back_to_m, each(max_kmh, min(asked_kmh, max_kmh)))
  expect mended.record.meters[from_m..].all(meter => {
    meter.verdict() is :treated and meter.salt_g >= stretch.need_g()
  })

  if back_to_m < from_m {
    late = driven_again(truck, back_to_m + 1, max_kmh)
    expect late.record.meters[from_m].salt_g < stretch.need_g()
  }
}

fn driven_again(take truck: Truck, from_m: Position, kmh: Speed) -> Truck {
  var again = truck
  again.go_back(from_m)
  again.drive(kmh, again.left_m())
  again
}
