// What the claims of `answer` add up to, over any run of datagrams. The server doesn't call this.
part of dispatcher

// Once an order is done, a copy of it changes nothing, whatever has arrived in between. If the copy
// is answered as done, it's with the first reply.
pub fn is_done_once(
  take dispatcher: Dispatcher,
  datagram: [u8],
  between: [List<u8>],
) -> ProofOnly<Bool> {
  claim result

  var server = dispatcher
  parsed = request.parse(datagram) catch _ { return proof_only(true) }
  some(:order(order)) = parsed else return proof_only(true)
  some(first) = server.answer(datagram) else return proof_only(false)
  if first is not :done(_) { return proof_only(true) }

  for other in between {
    invariant server.next_number(order.caller) > order.number + 1
      or (is_latest(order, server) and matches_receipt(order, first, server))

    _ = server.answer(other)
  }

  spec before = server
  again = server.answer(datagram)
  proof_only(identical(server, before) and (again == first or again is some(:refused(_))))
}

// Once an order is refused, a copy of it is refused too and changes nothing, whatever has arrived
// in between. Only an order that came before its turn may yet be carried out.
pub fn is_refusal_final(
  take dispatcher: Dispatcher,
  datagram: [u8],
  between: [List<u8>],
) -> ProofOnly<Bool> {
  claim result

  var server = dispatcher
  parsed = request.parse(datagram) catch _ { return proof_only(true) }
  some(:order(order)) = parsed else return proof_only(true)
  if order.number > server.next_number(order.caller) { return proof_only(true) }
  if server.answer(datagram) is not some(:refused(_)) { return proof_only(true) }

  for other in between {
    invariant is_ruled_out(order, server)

    _ = server.answer(other)
  }

  spec before = server
  again = server.answer(datagram)
  proof_only(identical(server, before) and again is some(:refused(_)))
}

// Whether an order's number has been used, and not to carry it out, or there's no room for its
// caller.
spec fn is_ruled_out(order: Order, dispatcher: Dispatcher) -> Bool {
  receipt =
    dispatcher.receipts.get(order.caller) else return dispatcher.receipts.size >= max_callers

  order.number < receipt.number
    or (order.number == receipt.number
      and (order.action != receipt.action or receipt.outcome is :refused(_)))
}

// Told that the salt will last, a truck that goes on at that speed, with no new burst and without
// going back, finds its hopper empty on no meter from its last refill of salt on, however it's
// stopped, blocked or refilled. Told that the brine will, it wets all the salt from its last refill
// of brine on. It's told by a forecast for `asked_kmh`, or by a status if that's none.
pub fn does_load_last(
  take dispatcher: Dispatcher,
  asked_kmh: Speed?,
  datagrams: [List<u8>],
) -> ProofOnly<Bool> {
  claim result

  var server = dispatcher
  (kmh, salt_will_last, brine_will_last) = if asked_kmh is some(asked) {
    told = Forecast.of(server.truck, asked)
    (asked, told.salt_will_last, told.brine_will_last)
  } else {
    told = Status.of(server.truck)
    (
      Speed.of(told.kmh) else promised.standing_forecast_kmh,
      told.salt_will_last,
      told.brine_will_last,
    )
  }

  spec start = server.truck
  for datagram in datagrams {
    invariant is_same_trip(start, server.truck) and is_forecast_kept(start, server.truck, kmh)

    if is_unforeseen(datagram, kmh) { break }
    spec before = server.truck
    proof forecast.slower_start_needs_no_more(
      before.route,
      before.record,
      before.burst_end,
      kmh,
      before.position,
      0,
      before.feed,
    )
    _ = server.answer(datagram)
  }

  spec driven = server.truck.record.log
  proof_only(
    (not salt_will_last or truck.had_salt(driven[start.salt_added_at..]))
      and (not brine_will_last or truck.had_brine(driven[start.brine_added_at..]))
  )
}

// Whether a datagram orders a burst, a drive at another speed, or the truck to go back.
fn is_unforeseen(datagram: [u8], kmh: Speed) -> Bool {
  parsed = request.parse(datagram) catch _ { return false }
  some(:order(order)) = parsed else return false
  match order.action {
    :drive(ordered_kmh, _) => ordered_kmh != kmh
    :burst(_) | :back(_) => true
    :stop | :set_blockage(_) | :refill(_, _) => false
  }
}

// Two trucks that differ only in their tolerance, and are given the same orders, put the same salt
// and brine on each meter until they go back.
pub fn is_first_pass_the_same(
  route: Route,
  salt_g: Load,
  brine_ml: Load,
  tolerances: (Tolerance, Tolerance),
  actions: [Action],
) -> ProofOnly<Bool> {
  claim result

  var one = Truck.new(route, salt_g, brine_ml, tolerances.0)
  var other = Truck.new(route, salt_g, brine_ml, tolerances.1)
  for action in actions {
    invariant is_in_step(one, other)

    if action is :back(at) and at < one.position { break }
    carry_out(edit one, action) catch _ {}
    carry_out(edit other, action) catch _ {}
  }

  proof_only(flow_of(one) == flow_of(other))
}

spec fn is_in_step(one: Truck, other: Truck) -> Bool {
  flow_of(one) == flow_of(other)
    and (one.pass, other.pass) == (1, 1)
    and one.route == other.route
    and one.kmh == other.kmh
    and one.salt_loaded_g == other.salt_loaded_g
    and one.brine_loaded_ml == other.brine_loaded_ml
}
