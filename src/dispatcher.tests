import ./samples { lane, road, truck_on }

fn dispatcher() -> Dispatcher { Dispatcher.new(truck_on([road(1_000)], 500_000, 0)) }

fn lane_dispatcher() -> Dispatcher { Dispatcher.new(truck_on([lane], 100_000, 50_000)) }

fn refusal(caller: Str, number: Int, reason: Reason, next_number: Int) -> Reply {
  :refused(Refused { caller, number, reason, next_number })
}

test "a repeated order gets its first reply, and isn't carried out again" {
  var server = dispatcher()
  first = server.answer("ann 1 drive 36 100")
  expect server.answer("bob 1 drive 36 50") is some(:done(_))
  expect server.answer("ann 1 drive 36 100") == first
  expect server.truck.record.reached_m() == 150
}

test "an order that comes late, early or changed is refused, and told the next number" {
  var server = dispatcher()
  for number in 1..=2 { _ = server.answer("ann {number} drive 36 10") }

  (number, objection) =
    each((1, Objection.out_of_order), (2, Objection.number_reused), (4, Objection.out_of_order))
  expect server.answer("ann {number} drive 36 11")
    == refusal("ann", number, :dispatcher(objection), 3)
  expect server.truck.record.reached_m() == 20
}

test "an order that came early uses up no number, and is carried out in its turn" {
  var server = dispatcher()
  expect server.answer("ann 2 drive 36 10") == refusal("ann", 2, :dispatcher(:out_of_order), 1)
  expect server.answer("ann 1 stop") is some(:done(_))
  expect server.answer("ann 2 drive 36 10") is some(:done(_))
}

test "a drive that was refused isn't carried out when a copy comes after the truck has gone back" {
  var server = lane_dispatcher()
  _ = server.answer("ann 1 drive 5 90")
  first = server.answer("bob 1 drive 50 20") else panic("there was no reply")
  _ = server.answer("ann 2 back 0")
  again = server.answer("bob 1 drive 50 20")
  expect server.truck.position == 0
  expect again == first
  expect json.encode(first)
    == `{"type":"refused","caller":"bob","number":1,"reason":"past_end","next_number":2}`

  expect server.answer("bob 1 drive 50 10") == refusal("bob", 1, :dispatcher(:number_reused), 2)
  expect server.answer("bob 2 drive 50 20") is some(:done(_))
  expect server.answer("bob 1 drive 50 20") == refusal("bob", 1, :dispatcher(:out_of_order), 3)
  expect server.truck.position == 20
}

test "a refill that was refused adds nothing when a copy comes after the truck has stopped" {
  var server = lane_dispatcher()
  _ = server.answer("ann 1 drive 5 10")
  first = server.answer("ann 2 refill 1000 0")
  _ = server.answer("bob 1 stop")
  again = server.answer("ann 2 refill 1000 0")
  expect server.truck.salt_loaded_g == 100_000
  expect first == refusal("ann", 2, :truck(:moving), 3) and again == first

  expect server.answer("ann 4 stop") == refusal("ann", 4, :dispatcher(:out_of_order), 3)
  expect server.answer("ann 3 refill 1000 0") is some(:done(_))
  expect server.truck.salt_loaded_g == 101_000
  expect server.answer("ann 4 stop") is some(:done(_))
}

test "when there's no room for another caller, those who are known can go on" {
  var server = dispatcher()
  _ = server.answer("ann 1 drive 36 1000")
  receipt = copy server.receipts.get("ann") else panic("ann's order was carried out")
  for i in 2..max_callers { server.receipts["caller{i}"] = receipt }

  // The last caller counts whether the truck does its order or refuses it.
  (action, is_done) = each(("stop", true), ("drive 36 1", false))
  expect (server.answer("bob 1 {action}") is some(:done(_))) == is_done
  expect server.answer("cai 1 stop") == refusal("cai", 1, :dispatcher(:too_many_callers), 1)
  expect server.answer("{each("ann", "bob")} 2 stop") is some(:done(_))
}

test "an order that means the same in other words counts as a copy" {
  var server = lane_dispatcher()
  first = server.answer("ann 1 clear")
  expect first is some(:done(_)) and server.answer("ann 1 block 0") == first
  expect server.answer("ann 1 block 1") == refusal("ann", 1, :dispatcher(:number_reused), 2)
}

test "a refill that's too much uses up its number, so a smaller one needs the next" {
  var server = lane_dispatcher()
  for _ in 0..2 {
    expect server.answer("ann 1 refill 1000000000 0") == refusal("ann", 1, :truck(:too_much), 2)
  }

  expect server.answer("ann 1 refill 1 0") == refusal("ann", 1, :dispatcher(:number_reused), 2)
  expect server.answer("ann 2 refill 1 0")
    is some(:done(Done { status: Status { salt_loaded_g: 100_001, .. }, .. }))
}

test "a reason is written as one word, whoever refused the order" {
  reasons = Objection.all.map(objection => Reason.dispatcher(objection))
    + Refusal.all.map(refused => Reason.truck(refused))
  written = json.encode(reasons)
  expect written
    == `["out_of_order","number_reused","too_many_callers",`
      + `"past_end","moving","too_much","not_behind","too_many_passes"]`
  expect json.decode<List<Reason>>(written) == reasons
}
