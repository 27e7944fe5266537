// What a first pass spreads, worked out with no knowledge of the tolerance or of any verdict.
part of truck

// All that decides what falls on the road ahead, and all that has fallen so far, meter by meter.
pub spec data Flow {
  position: Int,
  feed: Feed,
  blockage: Blockage,
  burst_end: Position,
  salt_left_g: Int,
  brine_left_ml: Int,
  salt_g: List<Int>,
  brine_ml: List<Int>,
}

pub spec fn flow_of(truck: Truck) -> Flow {
  Flow {
    position: truck.position,
    feed: truck.feed,
    blockage: truck.blockage,
    burst_end: truck.burst_end,
    salt_left_g: truck.salt_left_g,
    brine_left_ml: truck.brine_left_ml,
    salt_g: truck.record.log.map(entry => Int(entry.salt_g)),
    brine_ml: truck.record.log.map(entry => Int(entry.brine_ml)),
  }
}

spec fn after_meter(flow: Flow, route: Route, kmh: Speed) -> Flow {
  at = flow.position
  if not (0 <= at < route.length_m) { return flow }

  setting = control.belt_setting(route, route.index_at(at), at, flow.burst_end, kmh)
  feed = machine.next_feed(flow.feed, setting, kmh)
  salt_g = min(machine.past_blockage(machine.dose(feed, kmh), flow.blockage), flow.salt_left_g)
  brine_ml = min(salt_g.ceil_div(promised.salt_g_per_brine_ml), flow.brine_left_ml)
  Flow {
    ..flow,
    position: at + 1,
    feed,
    salt_left_g: flow.salt_left_g - salt_g,
    brine_left_ml: flow.brine_left_ml - brine_ml,
    salt_g: flow.salt_g + [salt_g],
    brine_ml: flow.brine_ml + [brine_ml],
  }
}

spec fn after_drive(flow: Flow, route: Route, kmh: Speed, distance_m: Int) -> Flow {
  decreases distance_m

  if distance_m <= 0 { return flow }
  after_meter(after_drive(flow, route, kmh, distance_m - 1), route, kmh)
}

// On the first pass, the route and the flow so far settle what a drive spreads, and neither has the
// tolerance in it.
pub spec fn has_spread_whatever_the_tolerance(
  earlier: Truck,
  later: Truck,
  kmh: Speed,
  distance_m: Int,
) -> Bool {
  earlier.pass > 1
    or flow_of(later) == after_drive(flow_of(earlier), earlier.route, kmh, distance_m)
}
