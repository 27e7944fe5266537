// The specs that the dispatcher's claims use, from the rule for a whole order down to its details.
part of dispatcher

// A caller's next order is carried out if the truck can do it, and refused if not. Either way, that
// uses up its number for good. No other order changes anything: a repeat of the latest gets the
// reply that it got before, and the rest are refused.
spec fn is_rightly_answered(
  order: Order,
  reply: Reply,
  earlier: Dispatcher,
  later: Dispatcher,
) -> Bool {
  if is_in_turn(order, earlier) {
    is_done_or_refused(order.action, reply, earlier.truck, later.truck)
      and is_latest(order, later)
      and later.next_number(order.caller) == order.number + 1
      and later.receipts.size >= earlier.receipts.size
      and matches_receipt(order, reply, later)
      and every other: Text {
        other == order.caller or later.receipts.get(other) == earlier.receipts.get(other)
      }
  } else if is_latest(order, earlier) {
    identical(later, earlier) and matches_receipt(order, reply, earlier)
  } else {
    identical(later, earlier)
      and reply is :refused(refused)
      and (refused.caller, refused.number) == (order.caller, order.number)
      and refused.next_number == earlier.next_number(order.caller)
  }
}

// Whether this is a caller's next order, and there's room for the caller.
spec fn is_in_turn(order: Order, dispatcher: Dispatcher) -> Bool {
  order.number == dispatcher.next_number(order.caller)
    and (order.number > 1 or dispatcher.receipts.size < max_callers)
}

spec fn is_in_turn_and_possible(order: Order, dispatcher: Dispatcher) -> Bool {
  is_in_turn(order, dispatcher) and is_possible(order.action, dispatcher.truck)
}

// Whether this is the order that used up its caller's latest number.
spec fn is_latest(order: Order, dispatcher: Dispatcher) -> Bool {
  dispatcher.receipts.get(order.caller) is some(receipt)
    and receipt.number == order.number
    and receipt.action == order.action
}

// Whether a reply gives the outcome that's kept for the order's caller.
spec fn matches_receipt(order: Order, reply: Reply, dispatcher: Dispatcher) -> Bool {
  receipt = dispatcher.receipts.get(order.caller) else return false
  (caller, number) = (order.caller, order.number)
  match receipt.outcome {
    :done(status) => reply == :done(Done { caller, number, status })
    :refused(refusal) => {
      reason = Reason.truck(refusal)
      reply == :refused(Refused { caller, number, reason, next_number: number + 1 })
    }
  }
}

spec fn is_done_or_refused(action: Action, reply: Reply, earlier: Truck, later: Truck) -> Bool {
  if is_possible(action, earlier) {
    reply is :done(_) and is_carried_out(action, earlier, later)
  } else {
    reply is :refused(_) and identical(later, earlier)
  }
}

spec fn is_possible(action: Action, truck: Truck) -> Bool {
  match action {
    :drive(_, distance_m) => distance_m <= truck.left_m()
    :refill(salt_g, brine_ml) => can_refill(truck, salt_g, brine_ml)
    :back(at) => can_go_back(truck, at)
    :stop | :burst(_) | :set_blockage(_) => true
  }
}

// Whether the truck did just what was ordered, once.
spec fn is_carried_out(action: Action, earlier: Truck, later: Truck) -> Bool {
  match action {
    :drive(kmh, distance_m) => {
      has_driven(earlier, later, kmh, distance_m)
        and is_forecast_kept(earlier, later, kmh)
        and has_spread_whatever_the_tolerance(earlier, later, kmh, distance_m)
        and has_treated_where_belt_was_ready(earlier, later, kmh)
    }
    :stop => has_stopped(earlier, later)
    :burst(distance_m) => has_begun_burst(earlier, later, distance_m)
    :set_blockage(blockage) => has_set_blockage(earlier, later, blockage)
    :refill(salt_g, brine_ml) => has_refilled(earlier, later, salt_g, brine_ml)
    :back(at) => has_gone_back(earlier, later, at)
  }
}
