// Trips of several passes and loads, as one caller sees them.
import json
import ./coverage { StretchReport }
import ./dispatcher { Refused, Reply }
import ./forecast { Forecast }
import ./samples { hill, lane, sample_route }
import ./status { Status }
import ./trips { Trip, outline }

test "a second pass treats just the meters that the first missed" {
  var trip = Trip.new([lane], 10_000, 5_000)
  expect trip.after("drive 36 100").salt_spread_g == 5_850
  expect outline(trip.gaps()) == [(0, 5, :undertreated, :belt_lagging)]
  expect trip.after("back 0")
    is Status { pass: 2, position_m: 0, driven_m: 100, kmh: 0, salt_needed_g: 300, .. }

  expect trip.after("drive 5 100").treated_m == 100
  expect trip.gaps().is_empty()
  expect trip.stretches() is [StretchReport { state: :treated, salt_g: 6_150, max_kmh: 200, .. }]
  expect trip.ask("meter 0")
    == `{"type":"meter","meter":0,"passes":[`
      + `{"pass":1,"kmh":36,"salt_g":10,"verdict":"undertreated","cause":"belt_lagging"},`
      + `{"pass":2,"kmh":5,"salt_g":60,"verdict":"treated"}]}`
  expect trip.passes(50) == [(1, 60)]
  expect trip.ask("meter 100") == `{"type":"meter","meter":100,"passes":[]}`
}

test "a truck that ran out is refilled once, goes back, and carries on into new road" {
  var trip = Trip.new([lane], 2_850, 5_000)
  _ = trip.after("drive 36 80")
  expect outline(trip.gaps()).last() == (50, 80, :skipped, :hopper_empty)
  expect trip.order("refill 4000 0") is :refused(Refused { reason: :truck(:moving), .. })
  expect not trip.after("stop, refill 0 10").salt_will_last

  refilled = trip.after("refill 4000 0")
  expect refilled is Status { salt_will_last: true, salt_loaded_g: 6_850, .. }
  expect json.decode<Reply>(trip.ask("ann 5 refill 4000 0")) is :done(_)
  expect trip.status() == refilled

  expect trip.after("back 40").salt_needed_g == 3_000
  expect trip.after("drive 36 60")
    is Status { driven_m: 100, treated_m: 95, skipped_m: 0, salt_left_g: 1_000, .. }
  expect outline(trip.gaps()) == [(0, 5, :undertreated, :belt_lagging)]
}

test "two passes that are too fast don't add up, and a later one can't spoil a treatment" {
  var trip = Trip.new([hill], 200_000, 100_000)
  expect trip.stretches()[0].max_kmh == 36
  _ = trip.after("drive 50 100, back 0, drive 50 100")
  expect trip.passes(99) == [(1, 288), (2, 288)]
  expect outline(trip.gaps()) == [(0, 100, :undertreated, :too_fast_for_belt)]

  for kmh in [5, 200] {
    _ = trip.after("back 0, drive {kmh} 100")
    expect trip.stretches() is [StretchReport { state: :treated, salt_g: 81_832, .. }]
  }
}

test "a gap has the best verdict of any pass, and the latest cause of that verdict" {
  var trip = Trip.new([lane], 20_000, 9_000)
  expect trip.after("block 50, drive 5 10, back 0, block 100, drive 5 10").skipped_m == 0
  expect outline(trip.gaps()) == [(0, 10, :undertreated, :blocked)]
  expect trip.after("back 0").blocked_percent == 100
  expect trip.after("clear, drive 36 10").salt_spread_g == 750
  expect outline(trip.gaps()) == [(0, 5, :undertreated, :belt_lagging)]
}

test "bursts and drives count from the truck, and a burst doesn't open the gate" {
  var trip = Trip.new([lane], 20_000, 9_000)
  expect trip.after("drive 5 20, burst 50, back 10").burst_left_m == 0
  expect trip.after("burst 20, drive 5 20")
    is Status { position_m: 30, driven_m: 30, salt_spread_g: 2_400, .. }
  expect trip.passes(15) == [(1, 60)]
  expect trip.passes(25) == [(2, 120)]
  expect trip.order("drive 5 71") is :refused(Refused { reason: :truck(:past_end), .. })
}

test "brine that ran short is made good only by brine, and isn't sprayed on treated meters" {
  var trip = Trip.new([lane], 10_000, 100)
  expect not trip.after("drive 5 10, stop, refill 1 0").brine_will_last
  expect trip.after("refill 0 5000") is Status { brine_will_last: true, brine_loaded_ml: 5_100, .. }
  expect trip.after("back 0, drive 5 100")
    is Status { brine_will_last: true, salt_spread_g: 6_000, brine_sprayed_ml: 1_900, .. }
}

test "refills and passes have their limits" {
  var trip = Trip.new([lane], 10_000, 5_000)
  expect trip.order("back 0") is :refused(Refused { reason: :truck(:not_behind), .. })
  expect trip.order("refill 999990001 5") is :refused(Refused { reason: :truck(:too_much), .. })
  expect trip.after("refill 999990000 0")
    is Status { salt_loaded_g: 1_000_000_000, brine_loaded_ml: 5_000, .. }

  for action in ["refill 5", "back -1"] { expect trip.order(action) is :invalid(_) }
  expect json.decode<Reply>(trip.ask("meter 1000001")) is :invalid(_)

  for pass in 2..=10 { expect trip.after("drive 5 1, back 0").pass == pass }
  _ = trip.after("drive 5 1")
  expect trip.order("back 1") is :refused(Refused { reason: :truck(:not_behind), .. })
  expect trip.order("back 0") is :refused(Refused { reason: :truck(:too_many_passes), .. })
}

test "a second load finishes the sample route" {
  var trip = Trip.new(sample_route(), 3_000_000, 1_500_000)
  expect trip.stretches().map(report => report.max_kmh) == [200, 98, 36, 49, 130]
  expect trip.after("drive 34 20000").skipped_m == 8_058
  expect trip.after("back 11800") is Status { salt_needed_g: 1_119_712, salt_will_last: false, .. }
  expect trip.after("refill 1200000 0").salt_will_last
  expect trip.after("drive 34 8200")
    is Status { treated_m: 19_995, skipped_m: 0, salt_left_g: 80_621, .. }
}

test "a truck at the route's end has no road to burst on or load for, but has to stop to refill" {
  var trip = Trip.new([lane])
  _ = trip.after("drive 5 100")
  expect trip.order("refill 1 1") is :refused(Refused { reason: :truck(:moving), .. })
  expect trip.after("burst 10").burst_left_m == 0
  expect trip.forecast(200) is Forecast { salt_needed_g: 0, brine_needed_ml: 0, .. }
  expect trip.after("stop, refill 1 1").salt_loaded_g == 100_001
}
