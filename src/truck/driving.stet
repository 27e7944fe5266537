// Driving, a meter at a time: what falls on each, and what is recorded of it.
part of truck

pub fn Truck.drive(edit self, kmh: Speed, distance_m: Distance) fails Refusal {
  claim fails == (distance_m > (old self).left_m())
  claim if fails { identical(self, old self) }
  claim if succeeds { has_driven(old self, self, kmh, distance_m) }
  claim if succeeds {
    has_spread_whatever_the_tolerance(old self, self, kmh, distance_m)
  }

  claim if succeeds { has_treated_where_belt_was_ready(old self, self, kmh) }
  claim is_forecast_kept(old self, self, kmh)

  if distance_m > @left_m() { fail :past_end }
  spec start = self
  for driven_m in 0..distance_m {
    // So far, it's just as a shorter drive would have left it.
    invariant if driven_m == 0 {
      identical(self, start)
    } else {
      has_driven(start, self, kmh, driven_m)
    }

    invariant is_forecast_kept(start, self, kmh)
    invariant has_spread_whatever_the_tolerance(start, self, kmh, driven_m)
    invariant has_treated_where_belt_was_ready(start, self, kmh)

    @drive_meter(kmh)
  }
}

// The truck moves on by that distance, at the speed that was given. The blockage and the burst
// stand.
pub spec fn has_driven(earlier: Truck, later: Truck, kmh: Speed, distance_m: Int) -> Bool {
  is_same_trip(earlier, later)
    and is_same_load(earlier, later)
    and later.kmh == kmh
    and later.blockage == earlier.blockage
    and later.burst_end == earlier.burst_end
    and later.pass == earlier.pass
    and later.position == earlier.position + distance_m
    and later.record.meters.size == max(earlier.record.meters.size, later.position)
    and has_logged_drive(earlier, later, kmh)
}

// The log gains just the meters that were driven, and leaves out none that wasn't already treated.
spec fn has_logged_drive(earlier: Truck, later: Truck, kmh: Speed) -> Bool {
  log = later.record.log
  is_driven = every i in earlier.record.log.size..log.size {
    log[i].pass == later.pass
      and log[i].kmh == kmh
      and earlier.position <= log[i].at < later.position
  }

  is_driven and every at in earlier.position..later.position {
    earlier.record.is_treated(at) or is_logged(log, later.pass, at)
  }
}

spec fn is_logged(log: [Entry], pass: Int, at: Int) -> Bool {
  any entry in log { entry.pass == pass and entry.at == at }
}

spec fn is_same_load(earlier: Truck, later: Truck) -> Bool {
  later.salt_loaded_g == earlier.salt_loaded_g
    and later.brine_loaded_ml == earlier.brine_loaded_ml
    and later.salt_added_at == earlier.salt_added_at
    and later.brine_added_at == earlier.brine_added_at
}

fn Truck.drive_meter(edit self, kmh: Speed) {
  require @left_m() > 0
  claim has_driven(old self, self, kmh, 1)
  claim if @pass == 1 { flow_of(self) == after_meter(flow_of(old self), @route, kmh) }
  claim is_forecast_kept(old self, self, kmh)
  claim has_treated_where_belt_was_ready(old self, self, kmh)

  // A meter is judged by the weight and the width in its record, so those mustn't be more than the
  // machine could deliver.
  claim (@feed - old @feed).abs() <= machine.feed_change_per_meter(kmh)
  claim every entry in logged_between(old self, self) {
    machine.can_deliver(entry.salt_g, @feed, @blockage, kmh)
      and entry.width_cm <= @rpm - promised.slipstream_cm_per_kmh * kmh
  }

  spec stretch = (old @route).legs[(old @route).index_at(old @position)].stretch
  claim every entry in logged_between(old self, self) {
    has_right_cause(entry, stretch, @tolerance, old @salt_left_g, @blockage)
  }

  index = @route.index_at(@position)
  setting = control.belt_setting(@route, index, @position, @burst_end, kmh)
  feed = machine.next_feed(@feed, setting, kmh)
  throw = machine.throw_for(@route.legs[index].stretch.width_cm, kmh)

  // The gate is shut over a treated meter, but the belt and the spinner run on.
  if not @record.is_treated(@position) {
    entry = @entry_for(@route.legs[index].stretch, kmh, feed, throw.width_cm)
    spec before = @record
    @record.add(entry)

    // Recording this meter changes nothing on the road ahead.
    proof forecast.only_road_ahead_matters(
      @route,
      before,
      @record,
      @burst_end,
      kmh,
      @position + 1,
      feed,
    )

    @salt_left_g -= entry.salt_g
    @brine_left_ml -= entry.brine_ml
    if entry.cause == :hopper_empty { @has_salt_run_short = true }
    if entry.brine_ml < machine.brine_for(entry.salt_g) { @has_brine_run_short = true }
  }

  @position += 1
  @kmh = kmh
  @feed = feed
  @rpm = throw.rpm
}

// What to record of the meter that the truck has come to, with its belt and spinner running so.
fn Truck.entry_for(self, stretch: Stretch, kmh: Speed, feed: Feed, width_cm: Width) -> Entry {
  require width_cm <= stretch.width_cm
  claim (result.pass, result.at, result.kmh) == (@pass, @position, kmh)
  claim result.salt_g <= @salt_left_g and result.brine_ml <= @brine_left_ml
  claim machine.can_deliver(result.salt_g, feed, @blockage, kmh)
  claim is_fairly_judged(result, stretch, @tolerance)
  claim has_right_cause(result, stretch, @tolerance, @salt_left_g, @blockage)

  salt_g: Dose = min(machine.past_blockage(machine.dose(feed, kmh), @blockage), @salt_left_g)
  brine_ml: Dose = min(machine.brine_for(salt_g), @brine_left_ml)
  delivery = Delivery { salt_g, width_cm, kmh, hopper_g: @salt_left_g, blockage: @blockage }
  Entry {
    at: u32(@position),
    pass: u8(@pass),
    kmh: u8(kmh),
    salt_g: u16(salt_g),
    brine_ml: u16(brine_ml),
    width_cm: u16(width_cm),
    cause: judge.cause_of(delivery, stretch, @tolerance),
  }
}
