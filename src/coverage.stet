// Reports on where the road was treated, a page at a time so that a reply fits in a datagram.
part proofs/coverage

import json { Json }
import ./judge { counts_as_treated, is_fairly_judged }
import ./machine { Speed }
import ./record { Cause, Entry, Tally, Verdict, salt_spread_g }
import ./route { Leg, Distance, Position, StretchNumber }
import ./truck { Truck, belt_stays_on_course, feed_at, is_on_course, is_ready_for }

const page_size = 20

// A stretch is judged once all of it has been driven.
pub type State = ahead | underway | treated | undertreated | skipped

pub data StretchReport {
  number: Int,
  name: Text,
  from_m: Int,
  to_m: Int,
  state: State,
  treated_m: Int,
  undertreated_m: Int,
  skipped_m: Int,
  salt_g: Int,
  max_kmh: Int,
}

// `next` is where the next page starts, if there is one.
pub data Stretches is Json { from: Int, stretches: List<StretchReport>, next: Int? }

pub fn stretches(truck: Truck, from: StretchNumber) -> Stretches {
  claim result.from == from
  claim every i, report in result.stretches {
    report.number == from + i and is_true_report(report, truck)
  }

  // A page is full unless the route ends first, and the next one starts where it stops.
  claim result.stretches.size == (truck.route.legs.size - from + 1).clamp(0, page_size)
  claim if result.next is some(next) {
    next == from + result.stretches.size and from < next <= truck.route.legs.size
  } else {
    from + result.stretches.size > truck.route.legs.size
  }

  last = min(from + page_size - 1, truck.route.legs.size)
  var reports = List<StretchReport>()
  for number in from..last + 1 { reports.push(report_on(truck, number)) }

  Stretches {
    from,
    stretches: reports,
    next: if last < truck.route.legs.size { last + 1 } else { none },
  }
}

spec fn is_true_report(report: StretchReport, truck: Truck) -> Bool {
  leg = truck.route.legs.get(report.number - 1) else return false
  reached_m = truck.record.meters.size
  driven = truck.record.meters[min(leg.start, reached_m)..min(leg.end, reached_m)]
  report.name == leg.stretch.name
    and (report.from_m, report.to_m) == (leg.start, leg.end)
    and report.treated_m == driven.count(entry => entry.verdict() is :treated)
    and report.undertreated_m == driven.count(entry => entry.verdict() is :undertreated)
    and report.skipped_m == driven.count(entry => entry.verdict() is :skipped)
    and report.salt_g == salt_spread_g(truck.record.log, leg.start, leg.end)
    and report.max_kmh == machine.max_kmh(leg.stretch)
    and is_true_state(report.state, truck, leg)
}

// This leaves `undertreated` for every other stretch that has been driven to its end.
spec fn is_true_state(state: State, truck: Truck, leg: Leg) -> Bool {
  (state is :ahead) == (truck.record.meters.size <= leg.start)
    and (state is :underway) == (leg.start < truck.record.meters.size < leg.end)
    and (state is :treated) == is_all_treated(truck, leg)
    and (state is :skipped) == is_all_bare(truck, leg)
}

// Whether every meter of a leg has been driven, and got no salt.
spec fn is_all_bare(truck: Truck, leg: Leg) -> Bool {
  leg.end <= truck.record.meters.size
    and every at in leg.start..leg.end { truck.record.meters[at].salt_g == 0 }
}

// Whether every meter of a leg has been driven, slowly enough for the belt, and got enough salt
// across the full width.
spec fn is_all_treated(truck: Truck, leg: Leg) -> Bool {
  leg.end <= truck.record.meters.size and every at in leg.start..leg.end {
    counts_as_treated(truck.record.meters[at], leg.stretch, truck.tolerance)
  }
}

fn report_on(truck: Truck, number: StretchNumber) -> StretchReport {
  require number <= truck.route.legs.size
  claim result.number == number and is_true_report(result, truck)

  leg = truck.route.legs[number - 1]
  reached_m = truck.record.reached_m()
  (start, end) = (min(leg.start, reached_m), min(leg.end, reached_m))
  meters = truck.record.meters[start..end]
  tally = Tally.of(meters)

  // Each meter's best pass is in the log, so it was fairly judged.
  prove every at in start..end {
    is_fairly_judged(truck.record.meters[at], leg.stretch, truck.tolerance)
  }

  StretchReport {
    number,
    name: leg.stretch.name,
    from_m: leg.start,
    to_m: leg.end,
    state: state_of(meters, leg.stretch.length_m),
    treated_m: tally.treated_m,
    undertreated_m: tally.undertreated_m,
    skipped_m: tally.skipped_m,
    salt_g: truck.record.salt_between_g(start, end),
    max_kmh: machine.max_kmh(leg.stretch),
  }
}

fn state_of(driven: [Entry], length_m: Int) -> State {
  if driven.is_empty() { return :ahead }
  if driven.size < length_m { return :underway }
  if driven.all(entry => entry.verdict() is :treated) { return :treated }
  if driven.all(entry => entry.verdict() is :skipped) { :skipped } else { :undertreated }
}

// A run of meters in one stretch that went untreated in the same way.
pub data Gap {
  from_m: Position,
  to_m: Position,
  back_to_m: Position,  // where to begin a pass that's to treat it
  stretch: Int,
  name: Text,
  verdict: Verdict,
  cause: Cause,
}

pub data Gaps is Json { from: Int, gaps: List<Gap>, next: Int? }

pub fn gaps(truck: Truck, from: Position) -> Gaps {
  // Each gap is true to the record, and no two overlap.
  claim every gap in result.gaps { from <= gap.from_m and is_true_gap(gap, truck) }
  claim every i in 1..result.gaps.size { result.gaps[i - 1].to_m <= result.gaps[i].from_m }

  // No untreated meter is left out, and paging gets somewhere.
  claim is_complete(
    result.gaps,
    truck.record.meters,
    from,
    result.next else truck.record.meters.size,
  )
  claim if result.next is some(next) {
    result.gaps.size == page_size and from < result.gaps[page_size - 1].to_m <= next
  }

  claim result.from == from and result.gaps.size <= page_size

  var found = List<Gap>(), at = from
  while at < truck.record.reached_m() {
    // The gaps found so far are exactly the untreated meters before `at`.
    invariant is_complete(found, truck.record.meters, from, at)

    // Each is true, and lies behind `at`, so the next one can't overlap it.
    invariant every gap in found {
      from <= gap.from_m and gap.to_m <= at and is_true_gap(gap, truck)
    }

    cause = truck.record.meters[at].cause else {
      at += 1
      continue
    }

    if found.size == page_size { return Gaps { from, gaps: found, next: at } }
    gap = gap_from(truck, at, cause)
    at = gap.to_m
    found.push(gap)
  }

  Gaps { from, gaps: found, next: none }
}

// A gap lies in the stretch that it names, and goes on for as long as the record is the same.
spec fn is_true_gap(gap: Gap, truck: Truck) -> Bool {
  leg = truck.route.legs.get(gap.stretch - 1) else return false
  meters = truck.record.meters
  limit = min(leg.end, meters.size)
  gap.name == leg.stretch.name
    and leg.start <= gap.from_m < gap.to_m <= limit
    and gap.back_to_m == max(gap.from_m - machine.run_up_m(leg.stretch), 0)
    and (gap.to_m == limit or not is_described(meters[gap.to_m], gap))
    and every at in gap.from_m..gap.to_m { is_described(meters[at], gap) }
}

spec fn is_described(entry: Entry, gap: Gap) -> Bool {
  entry.verdict() == gap.verdict and entry.cause == gap.cause
}

spec fn is_complete(listed: [Gap], meters: [Entry], from: Int, to: Int) -> Bool {
  every at in max(from, 0)..min(to, meters.size) {
    meters[at].verdict() is :treated or any gap in listed { gap.from_m <= at < gap.to_m }
  }
}

fn gap_from(truck: Truck, from_m: Position, cause: Cause) -> Gap {
  require from_m < truck.record.meters.size and truck.record.meters[from_m].cause == cause
  claim result.from_m == from_m and is_true_gap(result, truck)

  meters = truck.record.meters
  verdict = meters[from_m].verdict()
  index = truck.route.index_at(from_m)
  leg = truck.route.legs[index]
  limit = min(leg.end, meters.size)
  var to_m: Position = from_m + 1
  while to_m < limit and meters[to_m].cause == cause and meters[to_m].verdict() == verdict {
    to_m += 1
  }

  back_to_m = max(from_m - machine.run_up_m(leg.stretch), 0)
  Gap { from_m, to_m, back_to_m, stretch: index + 1, name: leg.stretch.name, verdict, cause }
}
