// The orders other than driving. After each is the spec of just what it changes.
part of truck

// The hopper's gate shuts as the truck halts, so no salt is spilled. The belt has to start again
// from rest.
pub fn Truck.stop(edit self) {
  claim has_stopped(old self, self)

  @kmh = none
  @feed = 0
  @rpm = 0
}

pub spec fn has_stopped(earlier: Truck, later: Truck) -> Bool {
  identical(later, Truck { ..earlier, kmh: none, feed: 0, rpm: 0 })
}

// The controller doesn't speed up the belt to make up for a blockage, which would pack the chute.
pub fn Truck.set_blockage(edit self, blockage: Blockage) {
  claim has_set_blockage(old self, self, blockage)

  @blockage = blockage
}

pub spec fn has_set_blockage(earlier: Truck, later: Truck, blockage: Blockage) -> Bool {
  identical(later, Truck { ..earlier, blockage })
}

// Orders extra salt for the next meters, as far as the route goes. It never cuts a burst short.
pub fn Truck.burst(edit self, distance_m: Distance) {
  claim has_begun_burst(old self, self, distance_m)

  @burst_end = max(@burst_end, min(@position + distance_m, @route.length_m))
}

pub spec fn has_begun_burst(earlier: Truck, later: Truck, distance_m: Int) -> Bool {
  identical(later, Truck { ..earlier, burst_end: later.burst_end })
    and later.burst_left_m() == max(earlier.burst_left_m(), min(distance_m, earlier.left_m()))
}

// Begins the next pass, from a meter that's behind the truck.
pub fn Truck.go_back(edit self, at: Position) fails Refusal {
  claim succeeds == can_go_back(old self, at)
  claim if fails { identical(self, old self) }
  claim if succeeds { has_gone_back(old self, self, at) }

  if at >= @position { fail :not_behind }
  if @pass == max_passes { fail :too_many_passes }

  @stop()
  @burst_end = 0
  @pass += 1
  @position = at
}

pub spec fn can_go_back(truck: Truck, at: Position) -> Bool {
  at < truck.position and truck.pass < promised.max_passes
}

pub spec fn has_gone_back(earlier: Truck, later: Truck, at: Position) -> Bool {
  later.pass == earlier.pass + 1 and identical(later, Truck {
    ..earlier,
    pass: later.pass,
    position: at,
    kmh: none,
    feed: 0,
    rpm: 0,
    burst_end: 0,
  })
}

pub fn Truck.refill(edit self, salt_g: Load, brine_ml: Load) fails Refusal {
  claim succeeds == can_refill(old self, salt_g, brine_ml)
  claim if fails { identical(self, old self) }
  claim if succeeds { has_refilled(old self, self, salt_g, brine_ml) }

  if @kmh is not none { fail :moving }
  if max(@salt_loaded_g + salt_g, @brine_loaded_ml + brine_ml) > max_load { fail :too_much }

  if salt_g > 0 {
    @salt_loaded_g += salt_g
    @salt_left_g += salt_g
    @has_salt_run_short = false
    @salt_added_at = proof_only(@record.log.size)
  }

  if brine_ml > 0 {
    @brine_loaded_ml += brine_ml
    @brine_left_ml += brine_ml
    @has_brine_run_short = false
    @brine_added_at = proof_only(@record.log.size)
  }
}

pub spec fn can_refill(truck: Truck, salt_g: Int, brine_ml: Int) -> Bool {
  truck.kmh is none
    and truck.salt_loaded_g + salt_g <= promised.max_load
    and truck.brine_loaded_ml + brine_ml <= promised.max_load
}

// Each amount is added to what's left and to what's been loaded, and nothing but the load changes.
pub spec fn has_refilled(earlier: Truck, later: Truck, salt_g: Int, brine_ml: Int) -> Bool {
  now = earlier.record.log.size
  later.salt_loaded_g == earlier.salt_loaded_g + salt_g
    and later.salt_left_g == earlier.salt_left_g + salt_g
    and later.salt_added_at == (if salt_g > 0 { now } else { earlier.salt_added_at })
    and later.brine_loaded_ml == earlier.brine_loaded_ml + brine_ml
    and later.brine_left_ml == earlier.brine_left_ml + brine_ml
    and later.brine_added_at == (if brine_ml > 0 { now } else { earlier.brine_added_at })
    and identical(later, Truck {
      ..earlier,
      salt_loaded_g: later.salt_loaded_g,
      salt_left_g: later.salt_left_g,
      salt_added_at: later.salt_added_at,
      has_salt_run_short: earlier.has_salt_run_short and salt_g == 0,
      brine_loaded_ml: later.brine_loaded_ml,
      brine_left_ml: later.brine_left_ml,
      brine_added_at: later.brine_added_at,
      has_brine_run_short: earlier.has_brine_run_short and brine_ml == 0,
    })
}
