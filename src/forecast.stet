// Works out what the rest of the route will use, by a trial run of the belt. Adding up what the
// stretches ask for would promise too much, since a lagging belt also spreads salt ahead of a
// heavier stretch and after it.
part proofs/forecast

import json { Json }
import ./control
import ./machine { Feed, Speed }
import ./promised
import ./record { Record }
import ./route { Position, Route }
import ./truck { Truck, had_brine, had_salt, logged_between }

// A status expects a truck that's standing to go on at this speed.
const usual_kmh: Speed = 40

pub fn supposed_kmh(truck: Truck) -> Speed { truck.kmh else usual_kmh }

// Whether the load will finish the route, if the truck goes on from here at this speed.
pub data Forecast is Json {
  kmh: Int,
  salt_needed_g: Int,
  brine_needed_ml: Int,
  salt_will_last: Bool,
  brine_will_last: Bool,
}

pub fn Forecast.of(truck: Truck, kmh: Speed) -> Forecast {
  claim result.kmh == kmh
  claim result.salt_needed_g == still_needed(truck, kmh).salt_needed_g
  claim result.brine_needed_ml == still_needed(truck, kmh).brine_needed_ml

  // A load will last if there's enough for the road ahead, and there has been since its refill.
  claim result.salt_will_last
    == (has_enough_salt(truck, kmh) and had_salt(truck.record.log[truck.salt_added_at..]))
  claim result.brine_will_last
    == (has_enough_brine(truck, kmh) and had_brine(truck.record.log[truck.brine_added_at..]))

  // Whatever the trial run makes of it, the load isn't said to last if the road asks for more.
  spec least_cg = least_salt_cg(truck.route, truck.record, truck.position)
  claim if result.salt_will_last { 100 * truck.salt_left_g >= least_cg }
  claim if result.brine_will_last {
    promised.salt_g_per_brine_ml * 100 * truck.brine_left_ml >= least_cg
  }

  Needs { salt_needed_g, brine_needed_ml } = needs_to_finish(truck, kmh)
  Forecast {
    kmh,
    salt_needed_g,
    brine_needed_ml,
    salt_will_last: truck.salt_left_g >= salt_needed_g and not truck.has_salt_run_short,
    brine_will_last: truck.brine_left_ml >= brine_needed_ml and not truck.has_brine_run_short,
  }
}

// A Forecast's two amounts, from some meter to the end of the route.
data Needs { salt_needed_g: Int, brine_needed_ml: Int }

// Supposes that the truck keeps this speed, with a clear chute and no new burst. A meter where the
// belt would fall short counts for all that it needs, so driving too fast can't flatter the load.
// One that's already treated counts for nothing, though the belt runs on over it.
fn needs_to_finish(truck: Truck, kmh: Speed) -> Needs {
  claim 100 * result.salt_needed_g >= least_salt_cg(truck.route, truck.record, truck.position)
  claim result == still_needed(truck, kmh)

  var feed: Feed = truck.feed, salt_g = 0, brine_ml = 0
  for index, leg in truck.route.legs {
    invariant is_partway(truck, kmh, first_meter_left(truck, index), feed, salt_g, brine_ml)

    need_g = leg.stretch.need_g()
    for at in max(leg.start, truck.position)..leg.end {
      invariant is_partway(truck, kmh, at, feed, salt_g, brine_ml)

      setting = control.belt_setting(truck.route, index, at, truck.burst_end, kmh)
      feed = machine.next_feed(feed, setting, kmh)
      if truck.record.is_treated(at) { continue }

      used_g = max(machine.dose(feed, kmh), need_g)
      salt_g += used_g
      brine_ml += machine.brine_for(used_g)
    }
  }

  Needs { salt_needed_g: salt_g, brine_needed_ml: brine_ml }
}

// What the trial run uses from a meter to the end of the route, if the belt comes to it at `feed`.
spec fn trial_run(
  route: Route,
  record: Record,
  burst_end: Position,
  kmh: Speed,
  from: Int,
  feed: Feed,
) -> Needs {
  decreases route.length_m - from
  claim 0 <= result.salt_needed_g <= promised.salt_g_per_brine_ml * result.brine_needed_ml
  claim from < 0 or 100 * result.salt_needed_g >= least_salt_cg(route, record, from)

  // No meter takes more than a u16 holds, so the totals fit in a Needs.
  claim result.brine_needed_ml
    <= result.salt_needed_g
    <= u16.max_value() * max(route.length_m - from, 0)

  if not (0 <= from < route.length_m) { return Needs { salt_needed_g: 0, brine_needed_ml: 0 } }
  index = route.index_at(from)
  next = machine.next_feed(feed, control.belt_setting(route, index, from, burst_end, kmh), kmh)
  rest = trial_run(route, record, burst_end, kmh, from + 1, next)
  if record.is_treated(from) { return rest }

  used_g = max(machine.dose(next, kmh), route.legs[index].stretch.need_g())
  Needs {
    salt_needed_g: used_g + rest.salt_needed_g,
    brine_needed_ml: machine.brine_for(used_g) + rest.brine_needed_ml,
  }
}

spec fn still_needed(truck: Truck, kmh: Speed) -> Needs {
  trial_run(truck.route, truck.record, truck.burst_end, kmh, truck.position, truck.feed)
}

spec fn has_enough_salt(truck: Truck, kmh: Speed) -> Bool {
  truck.salt_left_g >= still_needed(truck, kmh).salt_needed_g
}

spec fn has_enough_brine(truck: Truck, kmh: Speed) -> Bool {
  truck.brine_left_ml >= still_needed(truck, kmh).brine_needed_ml
}

// A load that was enough for this speed still is, and didn't run short on the meters in between.
pub spec fn is_forecast_kept(earlier: Truck, later: Truck, kmh: Speed) -> Bool {
  (not has_enough_salt(earlier, kmh) or has_salt_lasted(earlier, later, kmh))
    and (not has_enough_brine(earlier, kmh) or has_brine_lasted(earlier, later, kmh))
}

spec fn has_salt_lasted(earlier: Truck, later: Truck, kmh: Speed) -> Bool {
  has_enough_salt(later, kmh) and had_salt(logged_between(earlier, later))
}

spec fn has_brine_lasted(earlier: Truck, later: Truck, kmh: Speed) -> Bool {
  has_enough_brine(later, kmh) and had_brine(logged_between(earlier, later))
}

// The least salt that could treat what's untreated from a meter on, in hundredths of a gram.
spec fn least_salt_cg(route: Route, record: Record, from: Int) -> Int {
  range_list(from, route.length_m).sum(at => least_for_meter_cg(route, record, at))
}

spec fn least_for_meter_cg(route: Route, record: Record, at: Int) -> Int {
  if not (0 <= at < route.length_m) or record.is_treated(at) { return 0 }
  stretch = route.legs[route.index_at(at)].stretch
  stretch.width_cm * stretch.salt_g_per_m2
}
