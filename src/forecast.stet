// Works out what the rest of the route will use, by a trial run of the belt. Adding up what the
// stretches ask for would promise too much, since a lagging belt also spreads salt ahead of a
// heavier stretch and after it.
import ./control
import ./machine { Feed, Speed }
import ./route { Leg }
import ./truck { Truck }

// A truck that's standing is expected to go on at this speed.
const usual_kmh: Speed = 40

pub data Needs { salt_g: Int, brine_ml: Int }

// The least salt that could treat these legs from a meter on, in hundredths of a gram.
pub spec fn least_salt_cg(legs: [Leg], from: Int) -> Int {
  legs.sum(leg => least_for_leg_cg(leg, from))
}

spec fn least_for_leg_cg(leg: Leg, from: Int) -> Int {
  meters_left(leg, from) * (leg.stretch.width_cm * leg.stretch.salt_g_per_m2)
}

spec fn meters_left(leg: Leg, from: Int) -> Int { max(leg.end - max(leg.start, from), 0) }

// Supposes that the truck keeps its speed, with a clear chute and no new burst. A meter where the
// belt would fall short counts for all that it needs, so driving too fast can't flatter the load.
pub fn needs_to_finish(truck: Truck) -> Needs {
  claim 100 * result.salt_g >= least_salt_cg(truck.route.legs, truck.record.meters.size)

  kmh = truck.kmh else usual_kmh
  driven_m = truck.record.driven_m()
  var feed: Feed = truck.feed, salt_g = 0, brine_ml = 0
  for index, leg in truck.route.legs {
    // The salt counted so far would cover the legs before this one.
    invariant 100 * salt_g >= least_salt_cg(truck.route.legs[..index], driven_m)

    need_g = leg.stretch.need_g()
    first = max(leg.start, driven_m)
    spec before_g = salt_g
    for meter in first..leg.end {
      invariant salt_g >= before_g + (meter - first) * need_g

      setting = control.belt_setting(truck.route, index, meter, truck.burst_end, kmh)
      feed = machine.next_feed(feed, setting, kmh)
      used_g = max(machine.dose(feed, kmh), need_g)
      salt_g += used_g
      brine_ml += machine.brine_for(used_g)
    }

    proof covers_leg(leg, driven_m, need_g, salt_g - before_g)
  }

  Needs { salt_g, brine_ml }
}

// Stated by itself, since the prover is slow to find this product in the middle of the loop.
proof fn covers_leg(leg: Leg, from: Int, need_g: Int, used_g: Int) {
  require 100 * need_g >= leg.stretch.width_cm * leg.stretch.salt_g_per_m2
  require used_g >= meters_left(leg, from) * need_g
  claim 100 * used_g >= least_for_leg_cg(leg, from)
}
