import ./route { Route }
import ./samples { road }

fn dispatcher() -> Dispatcher {
  Dispatcher.new(Truck.new(Route.new([road(1_000)]), 500_000, 0))
}

test "a repeated order gets its first reply, and isn't carried out again" {
  var server = dispatcher()
  first = server.answer("ann 1 drive 36 100")
  expect server.answer("bob 1 drive 36 50") is some(:done(_))
  expect server.answer("ann 1 drive 36 100") == first
  expect server.truck.record.driven_m() == 150
}

test "an order that comes late, early or changed is refused, and told the next number" {
  var server = dispatcher()
  for number in 1..=2 { _ = server.answer("ann {number} drive 36 10") }

  (number, reason) =
    each((1, Reason.out_of_order), (2, Reason.number_reused), (4, Reason.out_of_order))
  expect server.answer("ann {number} drive 36 11")
    == :refused(Refused { caller: "ann", number, reason, next_number: 3 })
  expect server.truck.record.driven_m() == 20
}

test "a refused order leaves its number free" {
  var server = dispatcher()
  expect server.answer("ann 1 drive 36 1001") is some(:refused(Refused { reason: :past_end, .. }))
  expect server.answer("ann 1 drive 36 1000") is some(:done(_))
}

test "when there's no room for another caller, those who are known can go on" {
  var server = dispatcher()
  _ = server.answer("ann 1 drive 36 1000")
  receipt = copy server.receipts.get("ann") else panic("ann's order was carried out")
  for i in 2..max_callers { server.receipts["caller{i}"] = receipt }

  expect server.answer("bob 1 stop") is some(:done(_))
  expect server.answer("cai 1 stop") is some(:refused(Refused { reason: :too_many_callers, .. }))
  expect server.answer("ann 2 stop") is some(:done(_))
}
