// Answers callers, and carries out each of their orders once. A caller that hears nothing sends the
// same order again, and the network may repeat or reorder datagrams by itself.
part dispatcher/rules, proofs/dispatcher

import json { Json }
import ./coverage { Gaps, Stretches }
import ./forecast { Forecast, is_forecast_kept }
import ./history { History }
import ./judge { Tolerance }
import ./machine { Speed }
import ./promised
import ./request { Action, Caller, Order, OrderNumber }
import ./route { Route }
import ./status { Status }
import ./truck {
  Load, Refusal, Truck, can_go_back, can_refill, flow_of, has_begun_burst, has_driven,
  has_gone_back, has_refilled, has_set_blockage, has_spread_whatever_the_tolerance, has_stopped,
  has_treated_where_belt_was_ready, is_same_trip,
}

// A caller is never forgotten, since a late copy of its first order would then be carried out
// again.
const max_callers = 100_000

pub type Reply =
  | done(Done)
  | refused(Refused)
  | invalid(Problem)
  | status(Status)
  | forecast(Forecast)
  | stretches(Stretches)
  | gaps(Gaps)
  | meter(History)

pub Reply is Json { tag = :member("type") }

// Why an order was refused. Only the truck's refusal uses up the order's number.
pub type Reason = dispatcher(Objection) | truck(Refusal)
pub type Objection = out_of_order | number_reused | too_many_callers

// A reply has just the name of the objection or the refusal.
pub Reason is StandIn {
  fn stand_in(self) -> Text {
    match self {
      :dispatcher(objection) => objection.name
      :truck(refusal) => refusal.name
    }
  }

  fn from_stand_in(take name: Text) -> Reason? {
    if Objection.from_name(name) is some(objection) { return :dispatcher(objection) }
    :truck(try Refusal.from_name(name))
  }
}

pub data Done { caller: Text, number: Int, status: Status }
pub data Refused { caller: Text, number: Int, reason: Reason, next_number: Int }
pub data Problem { message: Text }

// What came of an order in its turn: the status just after it, or why the truck refused it.
type Outcome = done(Status) | refused(Refusal)

// A caller's latest order, kept so that a copy of it can get the same reply.
data Receipt { number: OrderNumber, action: Action, outcome: Outcome }

pub type Dispatcher { pub readonly truck: Truck, receipts: Map<Text, Receipt> = Map() }
  claim @receipts.size <= max_callers

pub fn Dispatcher.new(take truck: Truck) -> Dispatcher {
  claim identical(result.truck, truck) and result.receipts.is_empty()
  claim every caller: Text { result.next_number(caller) == 1 }

  Dispatcher { truck }
}

// Returns none for a datagram that gets no reply.
pub fn Dispatcher.answer(edit self, datagram: [u8]) -> Reply? {
  claim terminates
  claim is_same_trip(old @truck, @truck)
  claim if result is not some(:done(_)) { identical(@truck, old @truck) }
  claim if request.parse(datagram) returns some(:order(order)) {
    result is some(reply) and is_rightly_answered(order, reply, old self, self)
  } else {
    identical(self, old self) and result is not some(:done(_))
  }

  // Each query, and each order that's carried out, is answered from the truck as it is now.
  claim if request.parse(datagram) returns some(:order(order))
      and is_in_turn_and_possible(order, old self) {
    result is some(:done(reply)) and reply.status == Status.of(@truck)
  }

  claim if request.parse(datagram) returns some(:status) { result == :status(Status.of(@truck)) }
  claim if request.parse(datagram) returns some(:forecast(kmh)) {
    result == :forecast(Forecast.of(@truck, kmh))
  }

  claim if request.parse(datagram) returns some(:stretches(from)) {
    result == :stretches(coverage.stretches(@truck, from))
  }

  claim if request.parse(datagram) returns some(:gaps(from)) {
    result == :gaps(coverage.gaps(@truck, from))
  }

  claim if request.parse(datagram) returns some(:meter(at)) {
    result == :meter(History.of(@truck.record, at))
  }

  parsed = request.parse(datagram) catch e { return :invalid(Problem { message: e.message }) }
  match try parsed {
    :order(order) => @answer_order(order)
    :status => :status(Status.of(@truck))
    :forecast(kmh) => :forecast(Forecast.of(@truck, kmh))
    :stretches(from) => :stretches(coverage.stretches(@truck, from))
    :gaps(from) => :gaps(coverage.gaps(@truck, from))
    :meter(at) => :meter(History.of(@truck.record, at))
  }
}

// A copy of a caller's latest order is answered from its receipt. The caller's next order goes to
// the truck, and gets a receipt whether or not the truck can do it. Any other order is refused.
fn Dispatcher.answer_order(edit self, order: Order) -> Reply {
  claim is_same_trip(old @truck, @truck)
  claim is_rightly_answered(order, result, old self, self)
  claim if is_in_turn_and_possible(order, old self) {
    result is :done(reply) and reply.status == Status.of(@truck)
  }

  if @receipts.get(order.caller) is some(receipt) and receipt.number == order.number {
    if receipt.action != order.action { return @refuse(order, :dispatcher(:number_reused)) }
    return @reply_for(order, receipt.outcome)
  }

  if order.number != @next_number(order.caller) {
    return @refuse(order, :dispatcher(:out_of_order))
  }

  if @receipts.size >= max_callers and not @receipts.has(order.caller) {
    return @refuse(order, :dispatcher(:too_many_callers))
  }

  outcome = attempt(edit @truck, order.action)
  @receipts[order.caller] = Receipt { number: order.number, action: order.action, outcome }
  @reply_for(order, outcome)
}

fn attempt(edit truck: Truck, action: Action) -> Outcome {
  carry_out(edit truck, action) catch e { return :refused(e) }
  :done(Status.of(truck))
}

fn carry_out(edit truck: Truck, action: Action) fails Refusal {
  claim is_same_trip(old truck, truck)
  claim if fails { identical(truck, old truck) }
  claim succeeds == is_possible(action, old truck)
  claim if succeeds { is_carried_out(action, old truck, truck) }

  match action {
    :drive(kmh, distance_m) => truck.drive(kmh, distance_m)
    :stop => truck.stop()
    :burst(distance_m) => truck.burst(distance_m)
    :set_blockage(blockage) => truck.set_blockage(blockage)
    :refill(salt_g, brine_ml) => truck.refill(salt_g, brine_ml)
    :back(at) => truck.go_back(at)
  }
}

fn Dispatcher.reply_for(self, order: Order, outcome: Outcome) -> Reply {
  match outcome {
    :done(status) => :done(Done { caller: order.caller, number: order.number, status })
    :refused(refusal) => @refuse(order, :truck(refusal))
  }
}

fn Dispatcher.refuse(self, order: Order, reason: Reason) -> Reply {
  next_number = @next_number(order.caller)
  :refused(Refused { caller: order.caller, number: order.number, reason, next_number })
}

fn Dispatcher.next_number(self, caller: Str) -> Int {
  if @receipts.get(caller) is some(receipt) { receipt.number + 1 } else { 1 }
}
