// Answers callers, and carries out each of their orders once. A caller that hears nothing sends the
// same order again, and the network may repeat or reorder datagrams by itself.
import json { Json }
import ./coverage { Gaps, Stretches }
import ./request { Action, Caller, Order, OrderNumber }
import ./status { Status }
import ./truck {
  PastEnd, Truck, has_begun_burst, has_driven, has_set_blockage, has_stopped, is_same_trip,
}

// A caller is never forgotten, since a late copy of its first order would then be carried out
// again.
const max_callers = 100_000

pub type Reply =
  | done(Done)
  | refused(Refused)
  | invalid(Problem)
  | status(Status)
  | stretches(Stretches)
  | gaps(Gaps)

pub Reply is Json { tag = :member("type") }

pub type Reason = out_of_order | number_reused | past_end | too_many_callers

pub data Done { caller: Text, number: Int, status: Status }
pub data Refused { caller: Text, number: Int, reason: Reason, next_number: Int }
pub data Problem { message: Text }

// A caller's latest order, and the status just after it.
data Receipt { number: OrderNumber, action: Action, status: Status }

pub type Dispatcher { pub readonly truck: Truck, receipts: Map<Text, Receipt> = Map() }
  claim @receipts.size <= max_callers

pub fn Dispatcher.new(take truck: Truck) -> Dispatcher { Dispatcher { truck } }

// Returns none for a datagram that gets no reply.
pub fn Dispatcher.answer(edit self, datagram: [u8]) -> Reply? {
  claim is_same_trip(old @truck, @truck)
  claim if result is not some(:done(_)) { identical(self, old self) }

  parsed = request.parse(datagram) catch e { return :invalid(Problem { message: e.message }) }
  match try parsed {
    :order(order) => @obey(order)
    :status => :status(Status.of(@truck))
    :stretches(from) => :stretches(coverage.stretches(@truck, from))
    :gaps(from) => :gaps(coverage.gaps(@truck, from))
  }
}

fn Dispatcher.next_number(self, caller: Str) -> Int {
  if @receipts.get(caller) is some(receipt) { receipt.number + 1 } else { 1 }
}

fn Dispatcher.obey(edit self, order: Order) -> Reply {
  claim is_same_trip(old @truck, @truck)

  // Only a caller's next order changes anything, and that uses up its number for good.
  claim if result is :done(_) and order.number == (old self).next_number(order.caller) {
    @next_number(order.caller) == order.number + 1
      and is_carried_out(order.action, old @truck, @truck)
  } else {
    identical(self, old self)
  }

  // A caller's next order is carried out, if there's road for it and room for the caller.
  claim if order.number == (old self).next_number(order.caller)
      and distance_of(order.action) <= (old @truck).left_m()
      and (order.number > 1 or old @receipts.size < max_callers) {
    result is :done(_)
  }

  claim every other: Text {
    if other != order.caller { @next_number(other) == (old self).next_number(other) }
  }

  if @receipts.get(order.caller) is some(receipt) and receipt.number == order.number {
    if receipt.action != order.action { return @refuse(order, :number_reused) }
    return done(order, receipt.status)
  }

  if order.number != @next_number(order.caller) { return @refuse(order, :out_of_order) }
  if @receipts.size >= max_callers and not @receipts.has(order.caller) {
    return @refuse(order, :too_many_callers)
  }

  carry_out(edit @truck, order.action) catch PastEnd {} { return @refuse(order, :past_end) }
  status = Status.of(@truck)
  @receipts[order.caller] = Receipt { number: order.number, action: order.action, status }
  done(order, status)
}

spec fn distance_of(action: Action) -> Int {
  if action is :drive(_, distance_m) { distance_m } else { 0 }
}

// Whether the truck did just what was ordered, once.
spec fn is_carried_out(action: Action, earlier: Truck, later: Truck) -> Bool {
  match action {
    :drive(kmh, distance_m) => has_driven(earlier, later, kmh, distance_m)
    :stop => has_stopped(earlier, later)
    :burst(distance_m) => has_begun_burst(earlier, later, distance_m)
    :set_blockage(blockage) => has_set_blockage(earlier, later, blockage)
  }
}

fn carry_out(edit truck: Truck, action: Action) fails PastEnd {
  claim is_same_trip(old truck, truck)
  claim if fails { identical(truck, old truck) }
  claim fails == (distance_of(action) > (old truck).left_m())
  claim if succeeds { is_carried_out(action, old truck, truck) }

  match action {
    :drive(kmh, distance_m) => truck.drive(kmh, distance_m)
    :stop => truck.stop()
    :burst(distance_m) => truck.burst(distance_m)
    :set_blockage(blockage) => truck.set_blockage(blockage)
  }
}

fn done(order: Order, status: Status) -> Reply {
  :done(Done { caller: order.caller, number: order.number, status })
}

fn Dispatcher.refuse(self, order: Order, reason: Reason) -> Reply {
  next_number = @next_number(order.caller)
  :refused(Refused { caller: order.caller, number: order.number, reason, next_number })
}
