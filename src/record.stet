// What happened to each meter that has been driven.
import json { Json }
import ./machine { Dose, Speed, max_dose }
import ./route { Position, Width, max_route_m }

pub type Verdict = treated | undertreated | skipped
pub Verdict is Json

// Why a meter wasn't treated.
pub type Cause = hopper_empty | blocked | too_fast_for_belt | belt_lagging | too_fast_for_spinner
pub Cause is Json

// `cause` is none if the meter was treated.
pub data Meter { kmh: Speed, salt_g: Dose, brine_ml: Dose, width_cm: Width, cause: Cause? }

pub fn Meter.verdict(self) -> Verdict {
  if @cause is none { :treated } else if @salt_g > 0 { :undertreated } else { :skipped }
}

// The totals for some meters.
pub data Tally {
  treated_m: Size = 0,
  undertreated_m: Size = 0,
  skipped_m: Size = 0,
  salt_g: Size = 0,
  brine_ml: Size = 0,
}

pub spec fn is_tally_of(tally: Tally, meters: [Meter]) -> Bool {
  tally.treated_m == meters.count(meter => meter.verdict() is :treated)
    and tally.undertreated_m == meters.count(meter => meter.verdict() is :undertreated)
    and tally.skipped_m == meters.count(meter => meter.verdict() is :skipped)
    and tally.treated_m + tally.undertreated_m + tally.skipped_m == meters.size
    and tally.salt_g == meters.sum(meter => meter.salt_g)
    and tally.brine_ml == meters.sum(meter => meter.brine_ml)
}

pub fn Tally.of(meters: [Meter]) -> Tally {
  require meters.size <= max_route_m
  claim is_tally_of(result, meters)

  var tally = Tally {}
  for meter in meters { tally.add(meter) }

  tally
}

fn Tally.add(edit self, meter: Meter) {
  proved require @treated_m + @undertreated_m + @skipped_m < max_route_m
  proved require @salt_g <= max_dose * max_route_m and @brine_ml <= max_dose * max_route_m

  match meter.verdict() {
    :treated => @treated_m += 1
    :undertreated => @undertreated_m += 1
    :skipped => @skipped_m += 1
  }

  @salt_g += meter.salt_g
  @brine_ml += meter.brine_ml
}

// A meter's number is its index, so none can be left out or recorded twice.
pub type Record { pub readonly meters: List<Meter> = [], pub readonly tally: Tally = Tally {} }
  claim @meters.size <= max_route_m
  claim is_tally_of(@tally, @meters)

pub fn Record.new() -> Record {
  claim result.meters.is_empty()

  Record {}
}

pub fn Record.driven_m(self) -> Position { @meters.size }

pub fn Record.add(edit self, meter: Meter) {
  require @meters.size < max_route_m
  claim @meters == old @meters + [meter]

  @meters.push(meter)
  @tally.add(meter)
}
