// Reports on where the road was treated, a page at a time so that a reply fits in a datagram.
import json { Json }
import ./machine { is_too_fast_for_belt }
import ./record { Meter, Tally }
import ./route { Leg, StretchNumber }
import ./truck { Truck }

const page_size = 20

// A stretch is judged once all of it has been driven.
pub type State = ahead | underway | treated | undertreated | skipped

pub data StretchReport {
  number: Int,
  name: Text,
  from_m: Int,
  to_m: Int,
  state: State,
  treated_m: Int,
  undertreated_m: Int,
  skipped_m: Int,
  salt_g: Int,
}

// `next` is where the next page starts, if there is one.
pub data Stretches is Json { from: Int, stretches: List<StretchReport>, next: Int? }

pub fn stretches(truck: Truck, from: StretchNumber) -> Stretches {
  claim every report in result.stretches {
    1 <= report.number <= truck.route.legs.size
      and (report.state is :treated) == is_all_treated(truck, truck.route.legs[report.number - 1])
  }

  last = min(from + page_size - 1, truck.route.legs.size)
  var reports = List<StretchReport>()
  for number in from..last + 1 { reports.push(report_on(truck, number)) }

  Stretches {
    from,
    stretches: reports,
    next: if last < truck.route.legs.size { last + 1 } else { none },
  }
}

// Whether every meter of a leg has been driven, slowly enough for the belt, and got the full weight
// across the full width.
spec fn is_all_treated(truck: Truck, leg: Leg) -> Bool {
  leg.end <= truck.record.meters.size and every at in leg.start..leg.end {
    meter = truck.record.meters[at]
    not is_too_fast_for_belt(leg.stretch, meter.kmh)
      and 100 * meter.salt_g >= leg.stretch.width_cm * leg.stretch.salt_g_per_m2
      and meter.width_cm == leg.stretch.width_cm
  }
}

fn report_on(truck: Truck, number: StretchNumber) -> StretchReport {
  require number <= truck.route.legs.size
  claim result.number == number
  claim (result.state is :treated) == is_all_treated(truck, truck.route.legs[number - 1])

  leg = truck.route.legs[number - 1]
  driven_m = truck.record.driven_m()
  meters = truck.record.meters[min(leg.start, driven_m)..min(leg.end, driven_m)]
  tally = Tally.of(meters)
  StretchReport {
    number,
    name: leg.stretch.name,
    from_m: leg.start,
    to_m: leg.end,
    state: state_of(meters, leg.stretch.length_m),
    treated_m: tally.treated_m,
    undertreated_m: tally.undertreated_m,
    skipped_m: tally.skipped_m,
    salt_g: tally.salt_g,
  }
}

fn state_of(driven: [Meter], length_m: Int) -> State {
  if driven.is_empty() { return :ahead }
  if driven.size < length_m { return :underway }
  if driven.all(meter => meter.verdict() is :treated) { return :treated }
  if driven.all(meter => meter.verdict() is :skipped) { :skipped } else { :undertreated }
}
