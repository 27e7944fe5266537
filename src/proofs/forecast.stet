// Lemmas about the trial run.
part of forecast

// A belt that starts slower never uses more, so a stop doesn't spoil a forecast.
pub proof fn slower_start_needs_no_more(
  route: Route,
  record: Record,
  burst_end: Position,
  kmh: Speed,
  from: Int,
  slower: Feed,
  faster: Feed,
) {
  require slower <= faster
  decreases route.length_m - from
  claim trial_run(route, record, burst_end, kmh, from, slower).salt_needed_g
    <= trial_run(route, record, burst_end, kmh, from, faster).salt_needed_g
  claim trial_run(route, record, burst_end, kmh, from, slower).brine_needed_ml
    <= trial_run(route, record, burst_end, kmh, from, faster).brine_needed_ml

  if 0 <= from < route.length_m {
    setting = control.belt_setting(route, route.index_at(from), from, burst_end, kmh)
    next_slower = machine.next_feed(slower, setting, kmh)
    next_faster = machine.next_feed(faster, setting, kmh)
    slower_start_needs_no_more(route, record, burst_end, kmh, from + 1, next_slower, next_faster)
  }
}

// Two records give the same trial run if they agree on which of its meters are treated.
pub proof fn only_road_ahead_matters(
  route: Route,
  earlier: Record,
  later: Record,
  burst_end: Position,
  kmh: Speed,
  from: Size,
  feed: Feed,
) {
  require every at in from..route.length_m { earlier.is_treated(at) == later.is_treated(at) }
  decreases route.length_m - from
  claim trial_run(route, earlier, burst_end, kmh, from, feed)
    == trial_run(route, later, burst_end, kmh, from, feed)

  if from < route.length_m {
    setting = control.belt_setting(route, route.index_at(from), from, burst_end, kmh)
    next = machine.next_feed(feed, setting, kmh)
    only_road_ahead_matters(route, earlier, later, burst_end, kmh, from + 1, next)
  }
}

// The first meter that's yet to be driven, from the leg at `index` on.
spec fn first_meter_left(truck: Truck, index: Int) -> Int {
  leg = truck.route.legs.get(index) else return truck.route.length_m
  max(leg.start, truck.position)
}

// Whether these amounts, and the trial run from a meter on, add up to all that's needed.
spec fn is_partway(
  truck: Truck,
  kmh: Speed,
  at: Int,
  feed: Feed,
  salt_g: Int,
  brine_ml: Int,
) -> Bool {
  rest = trial_run(truck.route, truck.record, truck.burst_end, kmh, at, feed)
  whole = still_needed(truck, kmh)
  salt_g + rest.salt_needed_g == whole.salt_needed_g
    and brine_ml + rest.brine_needed_ml == whole.brine_needed_ml
}
