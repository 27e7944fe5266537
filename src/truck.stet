// The truck on its route. Every change to the trip goes through this module.
part proofs/belt, proofs/truck

import ./control
import ./forecast { is_forecast_kept }
import ./judge { Delivery, Tolerance, has_right_cause, is_fairly_judged }
import ./machine { Blockage, Dose, Feed, Rpm, Speed }
import ./promised
import ./record { Meter, Pass, Record, is_no_better, max_passes }
import ./route { Distance, Leg, Position, Route, Stretch, Width, max_route_m }

const max_load = 1_000_000_000

// The grams in a hopper, or the milliliters in a tank.
pub type Load = Int where 0 <= it <= max_load

pub type Truck {
  pub readonly route: Route,
  pub readonly tolerance: Tolerance,
  pub readonly record: Record,
  pub readonly salt_loaded_g: Load,
  pub readonly salt_left_g: Load,
  pub readonly brine_loaded_ml: Load,
  pub readonly brine_left_ml: Load,
  pub readonly pass: Pass = 1,
  pub readonly position: Position = 0,
  pub readonly kmh: Speed? = none,  // none while the truck is standing
  pub readonly feed: Feed = 0,
  pub readonly rpm: Rpm = 0,
  pub readonly blockage: Blockage = 0,
  pub readonly burst_end: Position = 0,  // the first meter after the latest burst

  // Whether each has run short since some was last added, and the log's size when it was.
  pub readonly has_salt_run_short: Bool = false,
  pub readonly has_brine_run_short: Bool = false,
  pub readonly salt_added_at: ProofOnly<Size> = proof_only(0),
  pub readonly brine_added_at: ProofOnly<Size> = proof_only(0),
}
  claim @position <= @record.meters.size <= @route.length_m
  claim @pass > 1 or @position == @record.meters.size
  claim every meter in @record.log { meter.is_before(@pass, @position) }
  claim @record.log.size <= (@pass - 1) * max_route_m + @position

  // The salt on the road plus the salt in the hopper is the salt that was loaded.
  claim @record.log.sum(meter => meter.salt_g) + @salt_left_g == @salt_loaded_g
  claim @record.log.sum(meter => meter.brine_ml) + @brine_left_ml == @brine_loaded_ml

  claim @salt_added_at <= @record.log.size and @brine_added_at <= @record.log.size
  claim @has_salt_run_short == not had_salt(@record.log[@salt_added_at..])
  claim @has_brine_run_short == not had_brine(@record.log[@brine_added_at..])

  claim every meter in @record.log {
    every leg in @route.legs {
      if leg.start <= meter.at < leg.end { is_fairly_judged(meter, leg.stretch, @tolerance) }
    }
  }

  // This covers any method that's added later, too.
  claim every method { is_same_trip(old self, self) }

pub spec fn had_salt(meters: [Meter]) -> Bool {
  every meter in meters { meter.cause != :hopper_empty }
}

pub spec fn had_brine(meters: [Meter]) -> Bool {
  every meter in meters {
    promised.salt_g_per_brine_ml * meter.brine_ml >= meter.salt_g
  }
}

pub fn Truck.new(
  take route: Route,
  salt_g: Load,
  brine_ml: Load,
  tolerance: Tolerance = 0,
) -> Truck {
  claim result.route == route and result.record.log.is_empty() and result.record.meters.is_empty()
  claim result.salt_loaded_g == salt_g and result.brine_loaded_ml == brine_ml
  claim result.tolerance == tolerance
  claim result.salt_added_at == 0 and result.brine_added_at == 0

  // It starts its first pass at rest, with a clear chute and no burst.
  claim result.pass == 1 and result.position == 0
  claim result is Truck { kmh: none, feed: 0, rpm: 0, blockage: 0, burst_end: 0, .. }

  Truck {
    route,
    tolerance,
    record: Record.new(),
    salt_loaded_g: salt_g,
    salt_left_g: salt_g,
    brine_loaded_ml: brine_ml,
    brine_left_ml: brine_ml,
  }
}

pub fn Truck.left_m(self) -> Int {
  claim @position + result == @route.length_m

  @route.length_m - @position
}

// Why the truck can't do as it's told.
pub type Refusal = past_end | moving | too_much | not_behind | too_many_passes

pub fn Truck.drive(edit self, kmh: Speed, distance_m: Distance) fails Refusal {
  claim fails == (distance_m > (old self).left_m())
  claim if fails { identical(self, old self) }
  claim if succeeds { has_driven(old self, self, kmh, distance_m) }
  claim if succeeds { has_kept_to_flow(old self, self, kmh, distance_m) }
  claim if succeeds { has_kept_to_belt(old self, self, kmh) }
  claim is_forecast_kept(old self, self, kmh)

  if distance_m > @left_m() { fail :past_end }
  spec start = self
  for driven_m in 0..distance_m {
    // So far, it's just as a shorter drive would have left it.
    invariant if driven_m == 0 {
      identical(self, start)
    } else {
      has_driven(start, self, kmh, driven_m)
    }

    invariant is_forecast_kept(start, self, kmh)
    invariant has_kept_to_flow(start, self, kmh, driven_m)
    invariant has_kept_to_belt(start, self, kmh)

    @drive_meter(kmh)
  }
}

// The truck moves on by that distance, at the speed that was given. The blockage and the burst
// stand.
pub spec fn has_driven(earlier: Truck, later: Truck, kmh: Speed, distance_m: Int) -> Bool {
  is_same_trip(earlier, later)
    and is_same_load(earlier, later)
    and later.kmh == kmh
    and later.blockage == earlier.blockage
    and later.burst_end == earlier.burst_end
    and later.pass == earlier.pass
    and later.position == earlier.position + distance_m
    and later.record.meters.size == max(earlier.record.meters.size, later.position)
    and has_logged_drive(earlier, later, kmh)
}

// The log gains just the meters that were driven, and leaves out none that wasn't already treated.
spec fn has_logged_drive(earlier: Truck, later: Truck, kmh: Speed) -> Bool {
  log = later.record.log
  is_driven = every i in earlier.record.log.size..log.size {
    log[i].pass == later.pass
      and log[i].kmh == kmh
      and earlier.position <= log[i].at < later.position
  }

  is_driven and every at in earlier.position..later.position {
    earlier.record.is_treated(at) or is_logged(log, later.pass, at)
  }
}

spec fn is_logged(log: [Meter], pass: Int, at: Int) -> Bool {
  any meter in log { meter.pass == pass and meter.at == at }
}

pub spec fn logged_between(earlier: Truck, later: Truck) -> [Meter] {
  later.record.log[min(earlier.record.log.size, later.record.log.size)..]
}

// Whether `later` has the same route and tolerance, and all that `earlier` had recorded, with no
// verdict worse.
pub spec fn is_same_trip(earlier: Truck, later: Truck) -> Bool {
  later.route == earlier.route
    and later.tolerance == earlier.tolerance
    and later.record.log.starts_with(earlier.record.log)
    and later.record.meters.size >= earlier.record.meters.size
    and every at, best in earlier.record.meters { is_no_better(best, later.record.meters[at]) }
}

spec fn is_same_load(earlier: Truck, later: Truck) -> Bool {
  later.salt_loaded_g == earlier.salt_loaded_g
    and later.brine_loaded_ml == earlier.brine_loaded_ml
    and later.salt_added_at == earlier.salt_added_at
    and later.brine_added_at == earlier.brine_added_at
}

fn Truck.drive_meter(edit self, kmh: Speed) {
  require @left_m() > 0
  claim has_driven(old self, self, kmh, 1)
  claim if @pass == 1 { flow_of(self) == after_meter(flow_of(old self), @route, kmh) }
  claim is_forecast_kept(old self, self, kmh)
  claim has_kept_to_belt(old self, self, kmh)

  // A meter is judged by the weight and the width in its record, so those mustn't be more than the
  // machine could deliver.
  claim (@feed - old @feed).abs() <= machine.feed_change_per_meter(kmh)
  claim every meter in logged_between(old self, self) {
    machine.can_deliver(meter.salt_g, @feed, @blockage, kmh)
      and meter.width_cm <= @rpm - promised.slipstream_cm_per_kmh * kmh
  }

  spec stretch = (old @route).legs[(old @route).index_at(old @position)].stretch
  claim every meter in logged_between(old self, self) {
    has_right_cause(meter, stretch, @tolerance, old @salt_left_g, @blockage)
  }

  index = @route.index_at(@position)
  setting = control.belt_setting(@route, index, @position, @burst_end, kmh)
  feed = machine.next_feed(@feed, setting, kmh)
  throw = machine.throw_for(@route.legs[index].stretch.width_cm, kmh)

  // The gate is shut over a treated meter, but the belt and the spinner run on.
  if not @record.is_treated(@position) {
    meter = @entry_for(@route.legs[index].stretch, kmh, feed, throw.width_cm)
    spec before = @record
    @record.add(meter)

    // Recording this meter changes nothing on the road ahead.
    proof forecast.only_road_ahead_matters(
      @route,
      before,
      @record,
      @burst_end,
      kmh,
      @position + 1,
      feed,
    )

    @salt_left_g -= meter.salt_g
    @brine_left_ml -= meter.brine_ml
    if meter.cause == :hopper_empty { @has_salt_run_short = true }
    if meter.brine_ml < machine.brine_for(meter.salt_g) { @has_brine_run_short = true }
  }

  @position += 1
  @kmh = kmh
  @feed = feed
  @rpm = throw.rpm
}

// What to record of the meter that the truck has come to, with its belt and spinner running so.
fn Truck.entry_for(self, stretch: Stretch, kmh: Speed, feed: Feed, width_cm: Width) -> Meter {
  require width_cm <= stretch.width_cm
  claim (result.pass, result.at, result.kmh) == (@pass, @position, kmh)
  claim result.salt_g <= @salt_left_g and result.brine_ml <= @brine_left_ml
  claim machine.can_deliver(result.salt_g, feed, @blockage, kmh)
  claim is_fairly_judged(result, stretch, @tolerance)
  claim has_right_cause(result, stretch, @tolerance, @salt_left_g, @blockage)

  salt_g: Dose = min(machine.past_blockage(machine.dose(feed, kmh), @blockage), @salt_left_g)
  brine_ml: Dose = min(machine.brine_for(salt_g), @brine_left_ml)
  delivery = Delivery { salt_g, width_cm, kmh, hopper_g: @salt_left_g, blockage: @blockage }
  Meter {
    at: u32(@position),
    pass: u8(@pass),
    kmh: u8(kmh),
    salt_g: u16(salt_g),
    brine_ml: u16(brine_ml),
    width_cm: u16(width_cm),
    cause: judge.cause_of(delivery, stretch, @tolerance),
  }
}

// The hopper's gate shuts as the truck halts, so no salt is spilled. The belt has to start again
// from rest.
pub fn Truck.stop(edit self) {
  claim has_stopped(old self, self)

  @kmh = none
  @feed = 0
  @rpm = 0
}

pub spec fn has_stopped(earlier: Truck, later: Truck) -> Bool {
  identical(later, Truck { ..earlier, kmh: none, feed: 0, rpm: 0 })
}

// The controller doesn't speed up the belt to make up for a blockage, which would pack the chute.
pub fn Truck.set_blockage(edit self, blockage: Blockage) {
  claim has_set_blockage(old self, self, blockage)

  @blockage = blockage
}

pub spec fn has_set_blockage(earlier: Truck, later: Truck, blockage: Blockage) -> Bool {
  identical(later, Truck { ..earlier, blockage })
}

// Orders extra salt for the next meters, as far as the route goes. It never cuts a burst short.
pub fn Truck.burst(edit self, distance_m: Distance) {
  claim has_begun_burst(old self, self, distance_m)

  @burst_end = max(@burst_end, min(@position + distance_m, @route.length_m))
}

pub spec fn has_begun_burst(earlier: Truck, later: Truck, distance_m: Int) -> Bool {
  identical(later, Truck { ..earlier, burst_end: later.burst_end })
    and later.burst_left_m() == max(earlier.burst_left_m(), min(distance_m, earlier.left_m()))
}

pub fn Truck.burst_left_m(self) -> Int { max(@burst_end - @position, 0) }

// Begins the next pass, from a meter that's behind the truck.
pub fn Truck.go_back(edit self, meter: Position) fails Refusal {
  claim succeeds == can_go_back(old self, meter)
  claim if fails { identical(self, old self) }
  claim if succeeds { has_gone_back(old self, self, meter) }

  if meter >= @position { fail :not_behind }
  if @pass == max_passes { fail :too_many_passes }

  @stop()
  @burst_end = 0
  @pass += 1
  @position = meter
}

pub spec fn can_go_back(truck: Truck, meter: Position) -> Bool {
  meter < truck.position and truck.pass < promised.max_passes
}

pub spec fn has_gone_back(earlier: Truck, later: Truck, meter: Position) -> Bool {
  later.pass == earlier.pass + 1 and identical(later, Truck {
    ..earlier,
    pass: later.pass,
    position: meter,
    kmh: none,
    feed: 0,
    rpm: 0,
    burst_end: 0,
  })
}

pub fn Truck.refill(edit self, salt_g: Load, brine_ml: Load) fails Refusal {
  claim succeeds == can_refill(old self, salt_g, brine_ml)
  claim if fails { identical(self, old self) }
  claim if succeeds { has_refilled(old self, self, salt_g, brine_ml) }

  if @kmh is not none { fail :moving }
  if max(@salt_loaded_g + salt_g, @brine_loaded_ml + brine_ml) > max_load { fail :too_much }

  if salt_g > 0 {
    @salt_loaded_g += salt_g
    @salt_left_g += salt_g
    @has_salt_run_short = false
    @salt_added_at = proof_only(@record.log.size)
  }

  if brine_ml > 0 {
    @brine_loaded_ml += brine_ml
    @brine_left_ml += brine_ml
    @has_brine_run_short = false
    @brine_added_at = proof_only(@record.log.size)
  }
}

pub spec fn can_refill(truck: Truck, salt_g: Int, brine_ml: Int) -> Bool {
  truck.kmh is none
    and truck.salt_loaded_g + salt_g <= promised.max_load
    and truck.brine_loaded_ml + brine_ml <= promised.max_load
}

// Each amount is added to what's left and to what's been loaded, and nothing but the load changes.
pub spec fn has_refilled(earlier: Truck, later: Truck, salt_g: Int, brine_ml: Int) -> Bool {
  now = earlier.record.log.size
  later.salt_loaded_g == earlier.salt_loaded_g + salt_g
    and later.salt_left_g == earlier.salt_left_g + salt_g
    and later.salt_added_at == (if salt_g > 0 { now } else { earlier.salt_added_at })
    and later.brine_loaded_ml == earlier.brine_loaded_ml + brine_ml
    and later.brine_left_ml == earlier.brine_left_ml + brine_ml
    and later.brine_added_at == (if brine_ml > 0 { now } else { earlier.brine_added_at })
    and identical(later, Truck {
      ..earlier,
      salt_loaded_g: later.salt_loaded_g,
      salt_left_g: later.salt_left_g,
      salt_added_at: later.salt_added_at,
      has_salt_run_short: earlier.has_salt_run_short and salt_g == 0,
      brine_loaded_ml: later.brine_loaded_ml,
      brine_left_ml: later.brine_left_ml,
      brine_added_at: later.brine_added_at,
      has_brine_run_short: earlier.has_brine_run_short and brine_ml == 0,
    })
}
