import ./samples { road }

// At 36 km/h a meter takes a tenth of a second.
expect dose(1_400, 36) == 140
expect dose(1_409, 36) == 140
expect dose(max_feed, 1) == 14_400

expect feed_for(140, 36) == 1_400
expect feed_for(140, 72) == 2_800
expect feed_for(140, 40) == 1_556
expect feed_for(140, 110) == max_feed

test "the belt takes four seconds to reach its limit, and four to run down" {
  (start, setting) = each((0, max_feed), (max_feed, 0))
  var feed: Feed = start
  for _ in 0..39 { feed = next_feed(feed, setting, 36) }
  expect feed != setting
  expect next_feed(feed, setting, 36) == setting
}

test "the spinner turns faster as the truck does, until it can't hold the width" {
  expect throw_for(1_200, 10) == Throw { rpm: 1_240, width_cm: 1_200 }
  expect throw_for(1_200, 50) == Throw { rpm: 1_400, width_cm: 1_200 }
  expect throw_for(1_200, 51) == Throw { rpm: 1_400, width_cm: 1_196 }
}

test "a stretch's top speed is set by the truck, the belt or the spinner" {
  expect max_kmh(road(1, 100, 1)) == 200
  expect max_kmh(road(1, 1_000, 40)) == 36
  expect max_kmh(road(1, 730, 15)) == 130  // 109.5 g counts as 110.
  expect max_kmh(road(1, 1_200, 5)) == 50
  expect max_kmh(road(1, 1_396, 1_000)) == 1
  expect max_kmh(road(1, each(1_397, 1_400, 5_000), each(1, 1_000))) == 0
}

test "a run-up is for the stretch's top speed, and there's none if it has no such speed" {
  expect run_up_m(road(1, 1_000, 40)) == 39  // 4,000 g/s, gained at 100 g/s a meter
  expect run_up_m(road(1, 600, 10)) == 185   // 3,334 g/s, gained at 18 g/s a meter
  expect run_up_m(road(1, 1_396, 10)) == 0
  expect run_up_m(road(1, 1_396, 1_000)) == 1
  expect run_up_m(road(1, 1_397, 1_000)) == 0
}
