// What each pass did to each meter, and what that comes to.
import json { Json }
import ./route { Position, max_route_m }

pub const max_passes = 10
const max_log_size = max_passes * max_route_m

pub type Pass = Int where 1 <= it <= max_passes

pub type Verdict = treated | undertreated | skipped
pub Verdict is Json

// A higher rank is a better verdict.
table rank(verdict: Verdict) -> Int {
  :treated      => 2
  :undertreated => 1
  :skipped      => 0
}

// Why a meter wasn't treated.
pub type Cause =
  | hopper_empty
  | blocked
  | too_fast_for_belt
  | belt_lagging
  | too_fast_for_spinner
  | too_wide_for_spinner

pub Cause is Json

// What one pass did to the meter that begins at `at`. `cause` is none if it treated it. The fields
// are narrow since a trip can log ten million of these.
pub data Entry {
  at: u32,
  pass: u8,
  kmh: u8,
  salt_g: u16,
  brine_ml: u16,
  width_cm: u16,
  cause: Cause?,
}

pub fn Entry.verdict(self) -> Verdict {
  if @cause is none { :treated } else if @salt_g > 0 { :undertreated } else { :skipped }
}

// Whether this was recorded before a pass came to a meter.
pub spec fn Entry.is_before(self, pass: Int, at: Int) -> Bool {
  @pass < pass or (@pass == pass and @at < at)
}

// How many meters have each verdict.
pub data Tally { treated_m: Size = 0, undertreated_m: Size = 0, skipped_m: Size = 0 }

pub spec fn is_tally_of(tally: Tally, entries: [Entry]) -> Bool {
  tally.treated_m == entries.count(entry => entry.verdict() is :treated)
    and tally.undertreated_m == entries.count(entry => entry.verdict() is :undertreated)
    and tally.skipped_m == entries.count(entry => entry.verdict() is :skipped)
    and tally.treated_m + tally.undertreated_m + tally.skipped_m == entries.size
}

pub fn Tally.of(entries: [Entry]) -> Tally {
  require entries.size <= max_route_m
  claim is_tally_of(result, entries)

  var tally = Tally {}
  for entry in entries { tally.add(entry.verdict()) }

  tally
}

fn Tally.add(edit self, verdict: Verdict) {
  proved require @treated_m + @undertreated_m + @skipped_m < max_route_m

  match verdict {
    :treated => @treated_m += 1
    :undertreated => @undertreated_m += 1
    :skipped => @skipped_m += 1
  }
}

// No more than a full log can hold, so that a whole route of these can be added up.
type LoggedGrams = Int where 0 <= it <= max_log_size * 65_535

// The log has all that was recorded, oldest first, and the other fields follow from it.
pub type Record {
  pub readonly log: List<Entry> = [],
  pub readonly meters: List<Entry> = [],  // each meter's best entry, for all the road reached
  pub readonly tally: Tally = Tally {},
  pub readonly salt_g: Size = 0,
  pub readonly brine_ml: Size = 0,
  salt_by_meter_g: List<LoggedGrams> = [],
}
  claim @log.size <= max_log_size and @meters.size <= max_route_m

  // A pass records a meter at most once, and nothing is recorded of it once it's been treated.
  claim every j, later in @log {
    every earlier in @log[..j] {
      earlier.is_before(later.pass, later.at)
        and not (earlier.at == later.at and earlier.verdict() is :treated)
    }
  }

  claim every at, best in @meters { best.at == at and @log.has(best) }
  claim every entry in @log {
    entry.at < @meters.size and is_no_better(entry, @meters[entry.at])
  }
  claim is_tally_of(@tally, @meters)

  claim @salt_g == @log.sum(entry => entry.salt_g)
  claim @brine_ml == @log.sum(entry => entry.brine_ml)
  claim @salt_by_meter_g.size == @meters.size
  claim every at, salt_g in @salt_by_meter_g { salt_g == salt_spread_g(@log, at, at + 1) }

// Treated beats undertreated, which beats skipped. Between equals, the later pass stands.
pub spec fn is_no_better(entry: Entry, best: Entry) -> Bool {
  if entry.verdict() == best.verdict() { return entry.pass <= best.pass }
  best.verdict() is :treated or entry.verdict() is :skipped
}

// The salt that all passes have put on the meters from `from` up to, but not including, `to`.
pub spec fn salt_spread_g(log: [Entry], from: Int, to: Int) -> Int {
  log.sum(entry => if from <= entry.at < to { entry.salt_g } else { 0 })
}

pub fn Record.new() -> Record {
  claim result.log.is_empty() and result.meters.is_empty()

  Record {}
}

// How far along the route any pass has come.
pub fn Record.reached_m(self) -> Position { @meters.size }

pub fn Record.is_treated(self, at: Position) -> Bool {
  claim result == any entry in @log { entry.at == at and entry.cause is none }

  at < @meters.size and @meters[at].verdict() is :treated
}

pub fn Record.salt_between_g(self, from: Position, to: Position) -> Int {
  require from <= to <= @meters.size
  claim result == salt_spread_g(@log, from, to)

  @salt_by_meter_g[from..to].sum(salt_g => Int(salt_g))
}

pub fn Record.add(edit self, entry: Entry) {
  require @log.size < max_log_size and entry.at < max_route_m
  require entry.at <= @meters.size and not @is_treated(entry.at)
  proved require every earlier in @log { earlier.is_before(entry.pass, entry.at) }
  claim @log == old @log + [entry]

  @log.push(entry)
  @salt_g += entry.salt_g
  @brine_ml += entry.brine_ml
  if entry.at == @meters.size {
    @meters.push(entry)
    @salt_by_meter_g.push(entry.salt_g)
    @tally.add(entry.verdict())
    return
  }

  @salt_by_meter_g[entry.at] += entry.salt_g
  standing = @meters[entry.at].verdict()
  if rank(entry.verdict()) >= rank(standing) {
    @meters[entry.at] = entry
    if standing is :skipped { @tally.skipped_m -= 1 } else { @tally.undertreated_m -= 1 }
    @tally.add(entry.verdict())
  }
}
