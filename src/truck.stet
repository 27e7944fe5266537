// The truck on its route: its state, and what always holds of it. Every change to the trip goes
// through this module, whose parts in truck/ have the orders.
part truck/driving, truck/orders, proofs/belt, proofs/first_pass

import ./control
import ./forecast { is_forecast_kept }
import ./judge { Delivery, Tolerance, has_right_cause, is_fairly_judged }
import ./machine { Blockage, Dose, Feed, Rpm, Speed }
import ./promised
import ./record { Entry, Pass, Record, is_no_better, max_passes }
import ./route { Distance, Leg, Position, Route, Stretch, Width, max_route_m }

const max_load = 1_000_000_000

// The grams in a hopper, or the milliliters in a tank.
pub type Load = Int where 0 <= it <= max_load

pub type Truck {
  pub readonly route: Route,
  pub readonly tolerance: Tolerance,
  pub readonly record: Record,
  pub readonly salt_loaded_g: Load,
  pub readonly salt_left_g: Load,
  pub readonly brine_loaded_ml: Load,
  pub readonly brine_left_ml: Load,
  pub readonly pass: Pass = 1,
  pub readonly position: Position = 0,
  pub readonly kmh: Speed? = none,  // none while the truck is standing
  pub readonly feed: Feed = 0,
  pub readonly rpm: Rpm = 0,
  pub readonly blockage: Blockage = 0,
  pub readonly burst_end: Position = 0,  // the first meter after the latest burst

  // Whether each has run short since some was last added, and the log's size when it was.
  pub readonly has_salt_run_short: Bool = false,
  pub readonly has_brine_run_short: Bool = false,
  pub readonly salt_added_at: ProofOnly<Size> = proof_only(0),
  pub readonly brine_added_at: ProofOnly<Size> = proof_only(0),
}
  claim @position <= @record.meters.size <= @route.length_m
  claim @pass > 1 or @position == @record.meters.size
  claim every entry in @record.log { entry.is_before(@pass, @position) }
  claim @record.log.size <= (@pass - 1) * max_route_m + @position

  // The salt on the road plus the salt in the hopper is the salt that was loaded.
  claim @record.log.sum(entry => entry.salt_g) + @salt_left_g == @salt_loaded_g
  claim @record.log.sum(entry => entry.brine_ml) + @brine_left_ml == @brine_loaded_ml

  claim @salt_added_at <= @record.log.size and @brine_added_at <= @record.log.size
  claim @has_salt_run_short == not had_salt(@record.log[@salt_added_at..])
  claim @has_brine_run_short == not had_brine(@record.log[@brine_added_at..])

  claim every entry in @record.log {
    every leg in @route.legs {
      if leg.start <= entry.at < leg.end { is_fairly_judged(entry, leg.stretch, @tolerance) }
    }
  }

  // This covers any method that's added later, too.
  claim every method { is_same_trip(old self, self) }

pub fn Truck.new(
  take route: Route,
  salt_g: Load,
  brine_ml: Load,
  tolerance: Tolerance = 0,
) -> Truck {
  claim result.route == route and result.record.log.is_empty() and result.record.meters.is_empty()
  claim result.salt_loaded_g == salt_g and result.brine_loaded_ml == brine_ml
  claim result.tolerance == tolerance
  claim result.salt_added_at == 0 and result.brine_added_at == 0

  // It starts its first pass at rest, with a clear chute and no burst.
  claim result.pass == 1 and result.position == 0
  claim result is Truck { kmh: none, feed: 0, rpm: 0, blockage: 0, burst_end: 0, .. }

  Truck {
    route,
    tolerance,
    record: Record.new(),
    salt_loaded_g: salt_g,
    salt_left_g: salt_g,
    brine_loaded_ml: brine_ml,
    brine_left_ml: brine_ml,
  }
}

pub fn Truck.left_m(self) -> Int {
  claim @position + result == @route.length_m

  @route.length_m - @position
}

pub fn Truck.burst_left_m(self) -> Int { max(@burst_end - @position, 0) }

// Why the truck can't do as it's told.
pub type Refusal = past_end | moving | too_much | not_behind | too_many_passes

// Whether `later` has the same route and tolerance, and all that `earlier` had recorded, with no
// verdict worse.
pub spec fn is_same_trip(earlier: Truck, later: Truck) -> Bool {
  later.route == earlier.route
    and later.tolerance == earlier.tolerance
    and later.record.log.starts_with(earlier.record.log)
    and later.record.meters.size >= earlier.record.meters.size
    and every at, best in earlier.record.meters { is_no_better(best, later.record.meters[at]) }
}

pub spec fn logged_between(earlier: Truck, later: Truck) -> [Entry] {
  later.record.log[min(earlier.record.log.size, later.record.log.size)..]
}

pub spec fn had_salt(entries: [Entry]) -> Bool {
  every entry in entries { entry.cause != :hopper_empty }
}

pub spec fn had_brine(entries: [Entry]) -> Bool {
  every entry in entries {
    promised.salt_g_per_brine_ml * entry.brine_ml >= entry.salt_g
  }
}
