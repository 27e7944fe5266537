// A driver who goes by the server's replies comes to no harm, on any road.
import json
import ./dispatcher { Dispatcher }
import ./forecast { Forecast }
import ./machine { Blockage, Speed }
import ./route { Route }
import ./samples { Lane, LaneLength, road }
import ./truck { Tolerance, Truck }

fn ask(truck: Truck, query: Str) -> Text {
  var server = Dispatcher.new(truck)
  json.encode(server.answer(query) else panic("there was no reply"))
}

type Step = drive(LaneLength) | stop | block(Blockage) | burst(LaneLength) | back

fn Truck.take_steps(edit self, steps: [Step], kmh: Speed) {
  for step in steps {
    match step {
      :drive(meters) => if meters < @left_m() { @drive(kmh, meters) }
      :stop => @stop()
      :block(percent) => @set_blockage(percent)
      :burst(meters) => @burst(meters)
      :back => if @position > 0 and @pass < 10 { @go_back(@position / 2) }
    }
  }
}

test "the load that a forecast asks for lasts at its speed, whatever the truck was doing" (
  lanes: List<Lane>,
  earlier: List<Step>,
  earlier_kmh: Speed,
  later: List<Step>,
  kmh: Speed,
  tolerance: Tolerance,
) {
  route = Route.new([road(60)] + lanes.map(lane => lane.stretch()) + [road(5, 1_300, 40)])
  var ample = Truck.new(route, 1_000_000_000, 1_000_000_000, tolerance)
  ample.take_steps(earlier, earlier_kmh)
  needs = json.decode<Forecast>(ask(ample, "forecast {kmh}"))
  (salt_g, brine_ml) = (ample.record.salt_g, ample.record.brine_ml)

  var truck =
    Truck.new(route, salt_g + needs.salt_needed_g, brine_ml + needs.brine_needed_ml, tolerance)
  truck.take_steps(earlier, earlier_kmh)
  told = json.decode<Forecast>(ask(truck, "forecast {kmh}"))
  expect told.salt_will_last and told.brine_will_last

  truck.take_steps(later.filter(step => step is not :burst(_) | :back), kmh)
  truck.drive(kmh, truck.left_m())
  expect truck.record.log.all(meter => meter.cause != :hopper_empty)
  expect truck.record.log.all(meter => 3 * Int(meter.brine_ml) >= meter.salt_g)
}
