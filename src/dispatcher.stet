// Answers callers, and carries out each of their orders once. A caller that hears nothing sends the
// same order again, and the network may repeat or reorder datagrams by itself.
part proofs/dispatcher

import json { Json }
import ./coverage { Gaps, Stretches }
import ./forecast { Forecast, is_forecast_kept }
import ./history { History }
import ./judge { Tolerance }
import ./machine { Speed }
import ./promised
import ./request { Action, Caller, Order, OrderNumber }
import ./route { Route }
import ./status { Status }
import ./truck {
  Load, Refusal, Truck, can_go_back, can_refill, has_begun_burst, has_driven, has_gone_back,
  has_refilled, has_set_blockage, has_stopped, flow_of, has_kept_to_belt, has_kept_to_flow,
  is_same_trip,
}

// A caller is never forgotten, since a late copy of its first order would then be carried out
// again.
const max_callers = 100_000

pub type Reply =
  | done(Done)
  | refused(Refused)
  | invalid(Problem)
  | status(Status)
  | forecast(Forecast)
  | stretches(Stretches)
  | gaps(Gaps)
  | meter(History)

pub Reply is Json { tag = :member("type") }

// Why an order was refused. Only the truck's refusal uses up the order's number.
pub type Reason = dispatcher(Objection) | truck(Refusal)
pub type Objection = out_of_order | number_reused | too_many_callers

// A reply has just the name of the objection or the refusal.
pub Reason is Shown {
  fn text(self) -> Text {
    match self {
      :dispatcher(objection) => objection.name
      :truck(refusal) => refusal.name
    }
  }
}

pub Reason is FromText {
  fn read(text: Str) -> Reason? {
    if Objection.from_name(text) is some(objection) { return :dispatcher(objection) }
    :truck(try Refusal.from_name(text))
  }
}

pub data Done { caller: Text, number: Int, status: Status }
pub data Refused { caller: Text, number: Int, reason: Reason, next_number: Int }
pub data Problem { message: Text }

// What came of an order in its turn: the status just after it, or why the truck refused it.
type Outcome = done(Status) | refused(Refusal)

// A caller's latest order.
data Receipt { number: OrderNumber, action: Action, outcome: Outcome }

pub type Dispatcher { pub readonly truck: Truck, receipts: Map<Text, Receipt> = Map() }
  claim @receipts.size <= max_callers

pub fn Dispatcher.new(take truck: Truck) -> Dispatcher {
  claim identical(result.truck, truck) and result.receipts.is_empty()
  claim every caller: Text { result.next_number(caller) == 1 }

  Dispatcher { truck }
}

// Returns none for a datagram that gets no reply.
pub fn Dispatcher.answer(edit self, datagram: [u8]) -> Reply? {
  claim terminates
  claim is_same_trip(old @truck, @truck)
  claim if result is not some(:done(_)) { identical(@truck, old @truck) }
  claim if request.parse(datagram) returns some(:order(order)) {
    result is some(reply) and is_obeyed(order, reply, old self, self)
  } else {
    identical(self, old self) and result is not some(:done(_))
  }

  // Each query, and each order that's carried out, is answered from the truck as it is now.
  claim if request.parse(datagram) returns some(:order(order)) and is_due(order, old self) {
    result is some(:done(reply)) and reply.status == Status.of(@truck)
  }

  claim if request.parse(datagram) returns some(:status) { result == :status(Status.of(@truck)) }
  claim if request.parse(datagram) returns some(:forecast(kmh)) {
    result == :forecast(Forecast.of(@truck, kmh))
  }

  claim if request.parse(datagram) returns some(:stretches(from)) {
    result == :stretches(coverage.stretches(@truck, from))
  }

  claim if request.parse(datagram) returns some(:gaps(from)) {
    result == :gaps(coverage.gaps(@truck, from))
  }

  claim if request.parse(datagram) returns some(:meter(at)) {
    result == :meter(History.of(@truck.record, at))
  }

  parsed = request.parse(datagram) catch e { return :invalid(Problem { message: e.message }) }
  match try parsed {
    :order(order) => @obey(order)
    :status => :status(Status.of(@truck))
    :forecast(kmh) => :forecast(Forecast.of(@truck, kmh))
    :stretches(from) => :stretches(coverage.stretches(@truck, from))
    :gaps(from) => :gaps(coverage.gaps(@truck, from))
    :meter(at) => :meter(History.of(@truck.record, at))
  }
}

fn Dispatcher.next_number(self, caller: Str) -> Int {
  if @receipts.get(caller) is some(receipt) { receipt.number + 1 } else { 1 }
}

// A caller's next order is carried out if the truck can do it, and refused if not. Either way, that
// uses up its number for good. No other order changes anything: a repeat of the latest gets the
// reply that it got before, and the rest are refused.
spec fn is_obeyed(order: Order, reply: Reply, earlier: Dispatcher, later: Dispatcher) -> Bool {
  if is_in_turn(order, earlier) {
    is_settled(order.action, reply, earlier.truck, later.truck)
      and is_latest(order, later)
      and later.next_number(order.caller) == order.number + 1
      and later.receipts.size >= earlier.receipts.size
      and is_acknowledged(order, reply, later)
      and every other: Text {
        other == order.caller or later.receipts.get(other) == earlier.receipts.get(other)
      }
  } else if is_latest(order, earlier) {
    identical(later, earlier) and is_acknowledged(order, reply, earlier)
  } else {
    identical(later, earlier)
      and reply is :refused(refused)
      and (refused.caller, refused.number) == (order.caller, order.number)
      and refused.next_number == earlier.next_number(order.caller)
  }
}

// Whether this is a caller's next order, and there's room for the caller.
spec fn is_in_turn(order: Order, dispatcher: Dispatcher) -> Bool {
  order.number == dispatcher.next_number(order.caller)
    and (order.number > 1 or dispatcher.receipts.size < max_callers)
}

spec fn is_due(order: Order, dispatcher: Dispatcher) -> Bool {
  is_in_turn(order, dispatcher) and is_possible(order.action, dispatcher.truck)
}

spec fn is_settled(action: Action, reply: Reply, earlier: Truck, later: Truck) -> Bool {
  if is_possible(action, earlier) {
    reply is :done(_) and is_carried_out(action, earlier, later)
  } else {
    reply is :refused(_) and identical(later, earlier)
  }
}

spec fn is_latest(order: Order, dispatcher: Dispatcher) -> Bool {
  dispatcher.receipts.get(order.caller) is some(receipt)
    and receipt.number == order.number
    and receipt.action == order.action
}

spec fn is_acknowledged(order: Order, reply: Reply, dispatcher: Dispatcher) -> Bool {
  receipt = dispatcher.receipts.get(order.caller) else return false
  (caller, number) = (order.caller, order.number)
  match receipt.outcome {
    :done(status) => reply == :done(Done { caller, number, status })
    :refused(refusal) => {
      reason = Reason.truck(refusal)
      reply == :refused(Refused { caller, number, reason, next_number: number + 1 })
    }
  }
}

fn Dispatcher.obey(edit self, order: Order) -> Reply {
  claim is_same_trip(old @truck, @truck)
  claim is_obeyed(order, result, old self, self)
  claim if is_due(order, old self) { result is :done(reply) and reply.status == Status.of(@truck) }

  if @receipts.get(order.caller) is some(receipt) and receipt.number == order.number {
    if receipt.action != order.action { return @refuse(order, :dispatcher(:number_reused)) }
    return @acknowledge(order, receipt.outcome)
  }

  if order.number != @next_number(order.caller) {
    return @refuse(order, :dispatcher(:out_of_order))
  }

  if @receipts.size >= max_callers and not @receipts.has(order.caller) {
    return @refuse(order, :dispatcher(:too_many_callers))
  }

  outcome = attempt(edit @truck, order.action)
  @receipts[order.caller] = Receipt { number: order.number, action: order.action, outcome }
  @acknowledge(order, outcome)
}

fn attempt(edit truck: Truck, action: Action) -> Outcome {
  carry_out(edit truck, action) catch e { return :refused(e) }
  :done(Status.of(truck))
}

spec fn is_possible(action: Action, truck: Truck) -> Bool {
  match action {
    :drive(_, distance_m) => distance_m <= truck.left_m()
    :refill(salt_g, brine_ml) => can_refill(truck, salt_g, brine_ml)
    :back(meter) => can_go_back(truck, meter)
    :stop | :burst(_) | :set_blockage(_) => true
  }
}

// Whether the truck did just what was ordered, once.
spec fn is_carried_out(action: Action, earlier: Truck, later: Truck) -> Bool {
  match action {
    :drive(kmh, distance_m) => {
      has_driven(earlier, later, kmh, distance_m)
        and is_forecast_kept(earlier, later, kmh)
        and has_kept_to_flow(earlier, later, kmh, distance_m)
        and has_kept_to_belt(earlier, later, kmh)
    }
    :stop => has_stopped(earlier, later)
    :burst(distance_m) => has_begun_burst(earlier, later, distance_m)
    :set_blockage(blockage) => has_set_blockage(earlier, later, blockage)
    :refill(salt_g, brine_ml) => has_refilled(earlier, later, salt_g, brine_ml)
    :back(meter) => has_gone_back(earlier, later, meter)
  }
}

fn carry_out(edit truck: Truck, action: Action) fails Refusal {
  claim is_same_trip(old truck, truck)
  claim if fails { identical(truck, old truck) }
  claim succeeds == is_possible(action, old truck)
  claim if succeeds { is_carried_out(action, old truck, truck) }

  match action {
    :drive(kmh, distance_m) => truck.drive(kmh, distance_m)
    :stop => truck.stop()
    :burst(distance_m) => truck.burst(distance_m)
    :set_blockage(blockage) => truck.set_blockage(blockage)
    :refill(salt_g, brine_ml) => truck.refill(salt_g, brine_ml)
    :back(meter) => truck.go_back(meter)
  }
}

fn Dispatcher.acknowledge(self, order: Order, outcome: Outcome) -> Reply {
  match outcome {
    :done(status) => :done(Done { caller: order.caller, number: order.number, status })
    :refused(refusal) => @refuse(order, :truck(refusal))
  }
}

fn Dispatcher.refuse(self, order: Order, reason: Reason) -> Reply {
  next_number = @next_number(order.caller)
  :refused(Refused { caller: order.caller, number: order.number, reason, next_number })
}
