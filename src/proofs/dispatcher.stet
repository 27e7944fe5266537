// What the claims of `answer` add up to, over any run of datagrams. The server doesn't call this.
part of dispatcher

// Once an order is done, a copy of it changes nothing, whatever has arrived in between. If the copy
// is answered as done, it's with the first reply.
pub fn is_done_once(
  take dispatcher: Dispatcher,
  datagram: [u8],
  between: [List<u8>],
) -> ProofOnly<Bool> {
  claim result

  var server = dispatcher
  parsed = request.parse(datagram) catch _ { return proof_only(true) }
  some(:order(order)) = parsed else return proof_only(true)
  some(first) = server.answer(datagram) else return proof_only(false)
  if first is not :done(_) { return proof_only(true) }

  for other in between {
    invariant server.next_number(order.caller) > order.number + 1
      or (is_latest(order, server) and is_acknowledged(order, first, server))

    _ = server.answer(other)
  }

  spec before = server
  again = server.answer(datagram)
  proof_only(identical(server, before) and (again == first or again is some(:refused(_))))
}
