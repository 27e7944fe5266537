// Compares the server's answers with a slow, plain spreader that shares none of its code.
import json
import random
import ./coverage { Gap, State, StretchReport }
import ./dispatcher { Done, Objection, Reason, Refused, Reply }
import ./forecast { Forecast }
import ./history { History, PassReport }
import ./record { Cause, Verdict }
import ./route { Stretch }
import ./status { Status }
import ./trips { Trip }
import ./truck { Refusal }

type Length = Int where 1 <= it <= 40
type Kmh = Int where 1 <= it <= 200
type Percent = Int where 0 <= it <= 100
type Spot = Int where 0 <= it <= 300
type Allowance = Int where 0 <= it <= 20
type Supply = Int where 0 <= it <= 40_000

table Road | width_cm: Int | g_per_m2: Int {
  lane     | 333           | 7
  trunk    | 730           | 20
  pass     | 1_000         | 40
  junction | 1_300         | 10
  square   | 1_397         | 5
}

type Caller = ann | bob | cai

type Action =
  | drive(Kmh, Length)
  | stop
  | burst(Length)
  | block(Percent)
  | refill(Supply, Supply)
  | back(Spot)

type Slip = Int where -2 <= it <= 1

// `again` is the network's copy of an earlier datagram, and `slipped` is an order whose number may
// be off.
type Step = next(Caller, Action) | slipped(Caller, Slip, Action) | again(u8)

data Order { caller: Caller, number: Int, action: Action }

// One meter of the route, the number of its stretch, and what has happened to it.
data Place { road: Road, stretch: Int, marks: List<Mark> = [] }

// What one pass did to one meter.
data Mark { pass: Int, kmh: Int, salt_g: Int, brine_ml: Int, verdict: Verdict, cause: Cause? }

data Model {
  places: List<Place>,
  salt_g: Int,
  brine_ml: Int,
  tolerance: Int,
  pass: Int = 1,
  at: Int = 0,
  kmh: Int = 0,
  feed: Int = 0,
  rpm: Int = 0,
  blocked: Int = 0,
  burst_m: Int = 0,
  since_salt: List<Mark> = [],  // what has happened since salt was last added
  since_brine: List<Mark> = [],
  log: List<(Order, Reply)> = [],  // every order that used up its number
}

fn Road.need_g(self) -> Int { (@width_cm * @g_per_m2).ceil_div(100) }

fn Road.max_kmh(self) -> Int {
  for kmh in reverse 1..201 {
    if @need_g() * kmh * 1_000 <= 4_000 * 3_600 and @width_cm <= 1_400 - 4 * kmh { return kmh }
  }

  0
}

fn Place.best(self) -> Mark? {
  for verdict in [Verdict.treated, :undertreated, :skipped] {
    if @marks.last_where(mark => mark.verdict == verdict) is some(mark) { return mark }
  }

  none
}

fn Place.is_treated(self) -> Bool { @marks.any(mark => mark.verdict == :treated) }

fn best_marks(places: [Place]) -> List<Mark> { places.filter_map(place => place.best()) }

fn all_marks(places: [Place]) -> List<Mark> { places.flat_map(place => copy place.marks) }

fn name_of(stretch: Int) -> Text { "B{4_000 + stretch}" }

// The belt's setting for each meter that's left, worked out backward from the end of the route.
fn Model.settings(self, kmh: Int) -> List<Int> {
  var settings = List<Int>(), setting = 0
  for distance, place in reverse @places[@at..] {
    aim_g = place.road.need_g() * if distance < @burst_m { 2 } else { 1 }
    setting = max(min((aim_g * kmh * 1_000).ceil_div(3_600), 4_000), setting - 3_600 / kmh)
    settings.push(setting)
  }

  settings.reversed()
}

fn Model.drive(edit self, kmh: Int, meters: Int) {
  for setting in @settings(kmh).first_items(meters) { @drive_meter(kmh, setting) }
}

fn Model.drive_meter(edit self, kmh: Int, setting: Int) {
  road = @places[@at].road
  change = 3_600 / kmh
  @kmh = kmh
  @feed += (setting - @feed).clamp(-change, change)
  @rpm = min(road.width_cm + 4 * kmh, 1_400)
  if not @places[@at].is_treated() { @spread(road, kmh) }
  @at += 1
  @burst_m = max(@burst_m - 1, 0)
}

fn Model.spread(edit self, road: Road, kmh: Int) {
  salt_g = min(@feed * 3_600 / (kmh * 1_000) * (100 - @blocked) / 100, @salt_g)
  brine_ml = min(salt_g.ceil_div(3), @brine_ml)
  is_short = road.need_g() - salt_g > road.need_g() * @tolerance / 100
  is_too_fast = road.need_g() * kmh * 1_000 > 4_000 * 3_600
  faults: List<(Bool, Cause)> = [
    (not is_short and road.width_cm > 1_396, :too_wide_for_spinner),
    (not is_short and road.width_cm > 1_400 - 4 * kmh, :too_fast_for_spinner),
    (is_short and @salt_g < road.need_g(), :hopper_empty),
    (is_short and @blocked > 0, :blocked),
    (is_too_fast, :too_fast_for_belt),
    (is_short, :belt_lagging),
  ]
  cause = faults.first_where(fault => fault.0).map(fault => fault.1)
  verdict: Verdict = if salt_g == 0 {
    :skipped
  } else if cause is none {
    :treated
  } else {
    :undertreated
  }

  mark = Mark { pass: @pass, kmh, salt_g, brine_ml, verdict, cause }
  @places[@at].marks.push(mark)
  @since_salt.push(mark)
  @since_brine.push(mark)
  @salt_g -= salt_g
  @brine_ml -= brine_ml
}

fn Model.refill(edit self, salt_g: Int, brine_ml: Int) {
  @salt_g += salt_g
  @brine_ml += brine_ml
  if salt_g > 0 { @since_salt.clear() }
  if brine_ml > 0 { @since_brine.clear() }
}

fn Model.left_m(self) -> Int { @places.size - @at }

fn Model.next_number(self, caller: Caller) -> Int {
  1 + @log.count(entry => entry.0.caller == caller)
}

fn Model.obey(edit self, order: Order) -> Reply {
  latest = @log.last_where(entry => entry.0.caller == order.caller)
  if latest is some((earlier, reply)) and earlier.number == order.number {
    return if earlier == order { reply } else { @refusal(order, :number_reused) }
  }

  if order.number != @next_number(order.caller) { return @refusal(order, :out_of_order) }
  (caller, number) = (order.caller.name, order.number)
  reply: Reply = if @attempt(order.action) is some(refusal) {
    :refused(Refused { caller, number, reason: :truck(refusal), next_number: number + 1 })
  } else {
    :done(Done { caller, number, status: @status() })
  }

  @log.push((order, reply))
  reply
}

// Returns why the truck can't do it, or none if it has.
fn Model.attempt(edit self, action: Action) -> Refusal? {
  match action {
    :drive(_, meters) if meters > @left_m() => return :past_end
    :drive(kmh, meters) => @drive(kmh, meters)
    :stop => self = Model { ..self, kmh: 0, feed: 0, rpm: 0 }
    :burst(meters) => @burst_m = max(@burst_m, min(meters, @left_m()))
    :block(percent) => @blocked = percent
    :refill(_, _) if @kmh > 0 => return :moving
    :refill(salt_g, brine_ml) => @refill(salt_g, brine_ml)
    :back(at) if at >= @at => return :not_behind
    :back(_) if @pass == 10 => return :too_many_passes
    :back(at) => self = Model { ..self, pass: @pass + 1, at, kmh: 0, feed: 0, rpm: 0, burst_m: 0 }
  }

  none
}

fn Model.refusal(self, order: Order, objection: Objection) -> Reply {
  reason = Reason.dispatcher(objection)
  next_number = @next_number(order.caller)
  :refused(Refused { caller: order.caller.name, number: order.number, reason, next_number })
}

// The grams for each meter that's left to spread, found by sending a second truck on with plenty of
// salt.
fn Model.doses(self, kmh: Int) -> List<Int> {
  var scout = Model { ..self, salt_g: 1_000_000_000, blocked: 0 }
  scout.drive(kmh, @left_m())
  scout.places[@at..].filter_map(place => {
    mark = try place.marks.last_where(mark => mark.pass == @pass)
    max(mark.salt_g, place.road.need_g())
  })
}

fn Model.forecast(self, kmh: Int) -> Forecast {
  doses = @doses(kmh)
  salt_needed_g = doses.sum()
  brine_needed_ml = doses.sum(grams => grams.ceil_div(3))
  Forecast {
    kmh,
    salt_needed_g,
    brine_needed_ml,
    salt_will_last: salt_needed_g <= @salt_g
      and @since_salt.all(mark => mark.cause != :hopper_empty),
    brine_will_last: brine_needed_ml <= @brine_ml
      and @since_brine.all(mark => mark.brine_ml == mark.salt_g.ceil_div(3)),
  }
}

fn count_of(marks: [Mark], verdict: Verdict) -> Int { marks.count(mark => mark.verdict == verdict) }

fn Model.status(self) -> Status {
  marks = best_marks(@places)
  salt_spread_g = all_marks(@places).sum(mark => mark.salt_g)
  brine_sprayed_ml = all_marks(@places).sum(mark => mark.brine_ml)
  Forecast { salt_needed_g, brine_needed_ml, salt_will_last, brine_will_last, .. } =
    @forecast(if @kmh == 0 { 40 } else { @kmh })
  Status {
    route_m: @places.size,
    tolerance_percent: @tolerance,
    pass: @pass,
    position_m: @at,
    driven_m: marks.size,
    treated_m: count_of(marks, :treated),
    undertreated_m: count_of(marks, :undertreated),
    skipped_m: count_of(marks, :skipped),
    kmh: @kmh,
    belt_g_per_s: @feed,
    spinner_rpm: @rpm,
    blocked_percent: @blocked,
    burst_left_m: @burst_m,
    salt_loaded_g: salt_spread_g + @salt_g,
    salt_spread_g,
    salt_left_g: @salt_g,
    brine_loaded_ml: brine_sprayed_ml + @brine_ml,
    brine_sprayed_ml,
    brine_left_ml: @brine_ml,
    salt_needed_g,
    brine_needed_ml,
    salt_will_last,
    brine_will_last,
  }
}

fn Model.stretches(self) -> List<StretchReport> {
  var reports = List<StretchReport>(), from_m = 0
  for places in @places.chunks_by(place => place.stretch) {
    to_m = from_m + places.size
    marks = best_marks(places)
    state: State = if count_of(marks, :treated) == places.size {
      :treated
    } else if count_of(marks, :skipped) == places.size {
      :skipped
    } else if marks.size == places.size {
      :undertreated
    } else if marks.size > 0 {
      :underway
    } else {
      :ahead
    }

    reports.push(StretchReport {
      number: places[0].stretch,
      name: name_of(places[0].stretch),
      from_m,
      to_m,
      state,
      treated_m: count_of(marks, :treated),
      undertreated_m: count_of(marks, :undertreated),
      skipped_m: count_of(marks, :skipped),
      salt_g: all_marks(places).sum(mark => mark.salt_g),
      max_kmh: places[0].road.max_kmh(),
    })

    from_m = to_m
  }

  reports
}

fn Model.gaps(self) -> List<Gap> {
  var gaps = List<Gap>()
  for at, mark in best_marks(@places) {
    cause = mark.cause else continue
    stretch = @places[at].stretch
    var gap = Gap {
      from_m: at,
      to_m: at + 1,
      back_to_m: 0,
      stretch,
      name: name_of(stretch),
      verdict: mark.verdict,
      cause,
    }

    if gaps.last() is some(last) and last == Gap { ..gap, from_m: last.from_m, to_m: at } {
      gap.from_m = last.from_m
      _ = gaps.pop()
    }

    gaps.push(gap)
  }

  gaps.map(gap => Gap { ..gap, back_to_m: @back_to(gap.from_m) })
}

// Sets off from each meter in turn, nearest first, until the belt is fast enough at the gap.
fn Model.back_to(self, from_m: Int) -> Int {
  road = @places[from_m].road
  kmh = road.max_kmh()
  if kmh == 0 { return from_m }

  settings = Model { ..self, at: 0, burst_m: 0 }.settings(kmh)
  change = 3_600 / kmh
  for start in reverse 0..from_m + 1 {
    var feed = 0
    for setting in settings[start..from_m + 1] { feed += (setting - feed).clamp(-change, change) }
    if feed * 3_600 / (kmh * 1_000) >= road.need_g() { return start }
  }

  0
}

fn Model.history(self, at: Int) -> History {
  place = @places.get(at) else return History { meter: at, passes: [] }
  passes = place.marks.map(mark => {
    Mark { pass, kmh, salt_g, verdict, cause, .. } = mark
    PassReport { pass, kmh, salt_g, verdict, cause }
  })

  History { meter: at, passes }
}

fn Order.line(self) -> Text {
  action: Text = match @action {
    :drive(kmh, meters) => "drive {kmh} {meters}"
    :stop => "stop"
    :burst(meters) => "burst {meters}"
    :block(0) => "clear"
    :block(percent) => "block {percent}"
    :refill(salt_g, brine_ml) => "refill {salt_g} {brine_ml}"
    :back(at) => "back {at}"
  }

  "{@caller.name} {@number} {action}"
}

// Returns the model as the steps leave it.
fn compare(
  plan: [(Road, Length)],
  steps: [Step],
  salt_g: Int,
  brine_ml: Int,
  tolerance: Int = 0,
) -> Model {
  var stretches = List<Stretch>(), model = Model { places: [], salt_g, brine_ml, tolerance }
  for (road, length_m) in plan {
    number = stretches.size + 1
    (width_cm, salt_g_per_m2) = (road.width_cm, road.g_per_m2)
    stretches.push(Stretch { name: name_of(number), length_m, width_cm, salt_g_per_m2 })
    model.places.grow_by(length_m, Place { road, stretch: number })
  }

  var trip = Trip.new(stretches, salt_g, brine_ml, tolerance)
  var sent = List<Order>()
  for step in steps {
    order = match step {
      :next(caller, action) => Order { caller, number: model.next_number(caller), action }
      :slipped(caller, slip, action) => {
        Order { caller, number: max(model.next_number(caller) + slip, 1), action }
      }
      :again(_) if sent.is_empty() => continue
      :again(age) => sent[sent.size - 1 - age % sent.size]
    }

    sent.push(order)
    expect trip.ask(order.line()) == json.encode(model.obey(order))
    expect trip.status() == model.status()

    kmh = 1 + sent.size * 37 % 200  // This comes to every speed in turn.
    expect trip.forecast(kmh) == model.forecast(kmh)
  }

  expect trip.stretches() == model.stretches()
  expect trip.gaps() == model.gaps()
  for at in 0..=best_marks(model.places).size { expect trip.history(at) == model.history(at) }

  model
}

test "the server agrees with a plain spreader, whoever calls and whatever is repeated" (
  plan: List<(Road, Length)>,
  steps: List<Step>,
  salt_g: Supply,
  brine_ml: Supply,
  tolerance: Allowance,
) {
  _ = compare([(Road.trunk, Length(40))] + plan, steps, salt_g, brine_ml, each(0, tolerance))
}

// Generated trips are seldom long enough to fill a page.
test "they agree on a long night, with several pages and every cause and state" {
  var rng = random.new(4)
  plan = List.filled_by(70, _ => (Road.all[rng.below(5)], Length(1 + rng.below(20))))
  steps = List.filled_by(160, _ => {
    caller = Caller.all[rng.below(3)]
    action: Action = match rng.below(9) {
      0 => :stop
      1 => :burst(1 + rng.below(40))
      2 | 3 => :block([0, 0, 0, 30, 100][rng.below(5)])
      else => :drive([10, 20, 30, 60, 120][rng.below(5)], 1 + rng.below(20))
    }

    match rng.below(6) {
      0 => Step.again(u8(rng.below(8)))
      1 => :slipped(caller, rng.below(4) - 2, action)
      else => :next(caller, action)
    }
  })

  model = compare(plan, steps, 80_000, 20_000)
  expect model.gaps().size > 40
  expect Cause.all.all(cause => model.gaps().any(gap => gap.cause == cause))
  expect State.all.all(state => model.stretches().any(report => report.state == state))
}

fn compare_night_of_passes(edit rng: random.Rng, tolerance: Int) -> Model {
  plan = List.filled_by(30, _ => (Road.all[rng.below(4)], Length(1 + rng.below(20))))
  steps = List.filled_by(160, _ => {
    action: Action = match rng.below(14) {
      0 => :stop
      1 => :burst(1 + rng.below(40))
      2 | 3 => :block([0, 0, 0, 30, 100][rng.below(5)])
      4 | 5 => :back(rng.below(200))
      6 | 7 | 8 => :refill(6_000 * rng.below(3), 2_000 * rng.below(3))
      else => :drive([10, 20, 30, 60, 120][rng.below(5)], 1 + rng.below(40))
    }

    if rng.below(8) == 0 {
      Step.again(u8(rng.below(3)))
    } else {
      :next(Caller.all[rng.below(3)], action)
    }
  })

  compare(plan, steps, 12_000, 3_000, tolerance)
}

// Generated trips seldom go back more than once or twice.
test "they agree on nights of ten passes and several loads, where passes do better and worse" {
  tolerance = each(0, 20)
  var rng = random.new(1)
  models = List.filled_by(5, _ => compare_night_of_passes(edit rng, tolerance))
  expect models.all(model => model.pass == 10 and model.status().salt_loaded_g > 12_000)

  places = models.flat_map(model => copy model.places)
  expect places.any(place => place.marks.size > 1 and place.is_treated())
  expect places.any(place => place.best() != place.marks.last())

  is_any_tolerated = places.any(place => {
    place.marks.any(mark => mark.verdict == :treated and mark.salt_g < place.road.need_g())
  })

  expect is_any_tolerated == (tolerance > 0)
}
