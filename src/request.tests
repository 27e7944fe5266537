fn action_of(line: Str) -> Action? {
  :order(order) = try parse("ann 1 {line}") else return none
  order.action
}

expect parse("status") == :status
expect parse("status \r\n") == :status
expect parse("forecast 1") == :forecast(1)
expect parse("forecast 200") == :forecast(200)
expect parse("stretches") == :stretches(1)
expect parse("stretches 21") == :stretches(21)
expect parse("gaps") == :gaps(0)
expect parse("gaps 40") == :gaps(40)
expect parse("meter 0") == :meter(0)
expect parse("meter 1000000") == :meter(1_000_000)
expect parse("meter 1 stop") == :order(Order { caller: "meter", number: 1, action: :stop })
expect parse("siân  7 stop\n") == :order(Order { caller: "siân", number: 7, action: :stop })
expect action_of("drive 1 1") == :drive(1, 1)
expect action_of("drive 200 1000000") == :drive(200, 1_000_000)
expect action_of("burst 50") == :burst(50)
expect action_of("block 100") == :set_blockage(100)
expect action_of("clear") == :set_blockage(0)
expect action_of("refill 0 1000000000") == :refill(0, 1_000_000_000)
expect action_of("back 0") == :back(0)
expect action_of("back 1000000") == :back(1_000_000)

test "a request that can't be read is told what's wrong" {
  expect parse("Status") fails :request
  expect parse("meter") fails :request
  expect parse("ann 1") fails :request
  expect parse("{"a".repeat(65)} 1 stop") fails :caller
  expect parse("ann {each("0", "x", "1000000000001")} stop") fails :order_number
  expect action_of(each("fly", "drive 40", "drive 40 1 1", "stop now")) fails :action
}

test "a number has to be whole and in range" {
  bad = each("0", "-1", "+1", "1.5", "1000001", "99999999999999999999")
  expect action_of("drive {bad} 1") fails :speed
  expect action_of("drive 1 {bad}") fails :distance
  expect action_of("burst {bad}") fails :distance
  expect action_of("drive 201 1") fails :speed
  expect parse("forecast {bad}") fails :speed
  expect action_of("block 101") fails :blockage
  expect parse("stretches {bad}") fails :stretch_number
  expect parse("gaps 1000001") fails :position
  expect parse("meter {each("-1", "1000001")}") fails :position
}

test "a refill needs both of its amounts, in range" {
  bad = each("-1", "1.5", "1000000001", "99999999999999999999")
  expect action_of("refill {bad} 0") fails :salt
  expect action_of("refill 0 {bad}") fails :brine
  expect action_of("refill 5") fails :action
}

test "going back needs a meter, in range" {
  expect action_of("back {each("-1", "1.5", "1000001")}") fails :position
  expect action_of(each("back", "back 1 1")) fails :action
}

test "what isn't meant for this server is ignored" {
  expect parse("") is none
  expect parse(`{"type":"invalid"}`) is none
  expect parse([0, 1, 0, 0]) is none
  expect parse(['a', 0xff]) is none
}
