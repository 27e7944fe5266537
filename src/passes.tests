// Whole trips with refills, several passes and tolerances, as one caller sees them.
import json
import ./coverage { StretchReport }
import ./dispatcher { Refused, Reply }
import ./record { Cause }
import ./samples { hill, lane, road, sample_route }
import ./status { Status }
import ./trips { Trip, outline }

test "a second pass treats just the meters that the first missed" {
  var trip = Trip.new([lane], 10_000, 5_000)
  expect trip.after("drive 36 100").salt_spread_g == 5_850
  expect outline(trip.gaps()) == [(0, 5, :undertreated, :belt_lagging)]
  expect trip.after("back 0")
    is Status { pass: 2, position_m: 0, driven_m: 100, kmh: 0, salt_needed_g: 300, .. }

  expect trip.after("drive 5 100").treated_m == 100
  expect trip.gaps().is_empty()
  expect trip.stretches() is [StretchReport { state: :treated, salt_g: 6_150, max_kmh: 200, .. }]
  expect trip.ask("meter 0")
    == `{"type":"meter","meter":0,"passes":[`
      + `{"pass":1,"kmh":36,"salt_g":10,"verdict":"undertreated","cause":"belt_lagging"},`
      + `{"pass":2,"kmh":5,"salt_g":60,"verdict":"treated"}]}`
  expect trip.passes(50) == [(1, 60)]
  expect trip.ask("meter 100") == `{"type":"meter","meter":100,"passes":[]}`
}

test "a truck that ran out is refilled once, goes back, and carries on into new road" {
  var trip = Trip.new([lane], 2_850, 5_000)
  _ = trip.after("drive 36 80")
  expect outline(trip.gaps()).last() == (50, 80, :skipped, :hopper_empty)
  expect trip.order("refill 4000 0") is :refused(Refused { reason: :moving, .. })
  expect not trip.after("stop, refill 0 10").salt_will_last

  refilled = trip.after("refill 4000 0")
  expect refilled is Status { salt_will_last: true, salt_loaded_g: 6_850, .. }
  expect json.decode<Reply>(trip.ask("ann 5 refill 4000 0")) is :done(_)
  expect trip.status() == refilled

  expect trip.after("back 40").salt_needed_g == 3_000
  expect trip.after("drive 36 60")
    is Status { driven_m: 100, treated_m: 95, skipped_m: 0, salt_left_g: 1_000, .. }
  expect outline(trip.gaps()) == [(0, 5, :undertreated, :belt_lagging)]
}

test "two passes that are too fast don't add up, and a later one can't spoil a treatment" {
  var trip = Trip.new([hill], 200_000, 100_000)
  expect trip.stretches()[0].max_kmh == 36
  _ = trip.after("drive 50 100, back 0, drive 50 100")
  expect trip.passes(99) == [(1, 288), (2, 288)]
  expect outline(trip.gaps()) == [(0, 100, :undertreated, :too_fast_for_belt)]

  for kmh in [5, 200] {
    _ = trip.after("back 0, drive {kmh} 100")
    expect trip.stretches() is [StretchReport { state: :treated, salt_g: 81_832, .. }]
  }
}

test "a gap has the best verdict of any pass, and the latest cause of that verdict" {
  var trip = Trip.new([lane], 20_000, 9_000)
  expect trip.after("block 50, drive 5 10, back 0, block 100, drive 5 10").skipped_m == 0
  expect outline(trip.gaps()) == [(0, 10, :undertreated, :blocked)]
  expect trip.after("back 0").blocked_percent == 100
  expect trip.after("clear, drive 36 10").salt_spread_g == 750
  expect outline(trip.gaps()) == [(0, 5, :undertreated, :belt_lagging)]
}

test "bursts and drives count from the truck, and a burst doesn't open the gate" {
  var trip = Trip.new([lane], 20_000, 9_000)
  expect trip.after("drive 5 20, burst 50, back 10").burst_left_m == 0
  expect trip.after("burst 20, drive 5 20")
    is Status { position_m: 30, driven_m: 30, salt_spread_g: 2_400, .. }
  expect trip.passes(15) == [(1, 60)]
  expect trip.passes(25) == [(2, 120)]
  expect trip.order("drive 5 71") is :refused(Refused { reason: :past_end, .. })
}

test "brine that ran short is made good only by brine, and isn't sprayed on treated meters" {
  var trip = Trip.new([lane], 10_000, 100)
  expect not trip.after("drive 5 10, stop, refill 1 0").brine_will_last
  expect trip.after("refill 0 5000") is Status { brine_will_last: true, brine_loaded_ml: 5_100, .. }
  expect trip.after("back 0, drive 5 100")
    is Status { brine_will_last: true, salt_spread_g: 6_000, brine_sprayed_ml: 1_900, .. }
}

test "refills and passes have their limits" {
  var trip = Trip.new([lane], 10_000, 5_000)
  expect trip.order("back 0") is :refused(Refused { reason: :not_behind, .. })
  expect trip.order("refill 999990001 5") is :refused(Refused { reason: :too_much, .. })
  expect trip.after("refill 999990000 0")
    is Status { salt_loaded_g: 1_000_000_000, brine_loaded_ml: 5_000, .. }

  for action in ["refill 5", "back -1"] { expect trip.order(action) is :invalid(_) }
  expect json.decode<Reply>(trip.ask("meter 1000001")) is :invalid(_)

  for pass in 2..=10 { expect trip.after("drive 5 1, back 0").pass == pass }
  _ = trip.after("drive 5 1")
  expect trip.order("back 1") is :refused(Refused { reason: :not_behind, .. })
  expect trip.order("back 0") is :refused(Refused { reason: :too_many_passes, .. })
}

test "a second load finishes the sample route" {
  var trip = Trip.new(sample_route(), 3_000_000, 1_500_000)
  expect trip.stretches().map(report => report.max_kmh) == [200, 98, 36, 49, 130]
  expect trip.after("drive 34 20000").skipped_m == 8_058
  expect trip.after("back 11800") is Status { salt_needed_g: 1_119_712, salt_will_last: false, .. }
  expect trip.after("refill 1200000 0").salt_will_last
  expect trip.after("drive 34 8200")
    is Status { treated_m: 19_995, skipped_m: 0, salt_left_g: 80_621, .. }
}

test "a meter that's treated within the tolerance is in no gap, and a later pass leaves it alone" {
  var trip = Trip.new([lane], tolerance: 20)
  expect trip.after("drive 36 100")
    is Status { salt_spread_g: 5_850, tolerance_percent: 20, treated_m: 96, .. }
  expect outline(trip.gaps()) == [(0, 4, :undertreated, :belt_lagging)]
  expect trip.after("back 0").salt_needed_g == 240

  _ = trip.after("drive 5 100")
  expect trip.stretches() is [StretchReport { state: :treated, salt_g: 6_090, .. }]
  expect trip.ask("meter 4")
    == `{"type":"meter","meter":4,"passes":[{"pass":1,"kmh":36,"salt_g":50,"verdict":"treated"}]}`
}

test "with no tolerance given, a meter needs its full weight" {
  var trip = Trip.new([lane])
  expect trip.after("drive 36 100") is Status { salt_spread_g: 5_850, tolerance_percent: 0, .. }
  expect outline(trip.gaps()) == [(0, 5, :undertreated, :belt_lagging)]
}

test "a tolerance forgives a small rise in speed, and changes neither the salt nor max_kmh" {
  trunk = road(100, 730, 20)
  var tolerant = Trip.new([trunk], tolerance: 10), strict = Trip.new([trunk], tolerance: 0)
  expect tolerant.after("drive 43 50, drive 47 50").salt_spread_g == 13_120
  expect tolerant.passes(50) == [(1, 139)]
  expect outline(tolerant.gaps()) == [(0, 18, :undertreated, :belt_lagging)]
  expect tolerant.stretches()[0].max_kmh == 98

  expect strict.after("drive 43 50, drive 47 50").salt_spread_g == 13_120
  expect outline(strict.gaps())
    == [(0, 21, :undertreated, :belt_lagging), (50, 52, :undertreated, :belt_lagging)]
}

test "at 10%, 54 g of 60 g is enough, and the forecast still asks for the full weight" {
  var trip = Trip.new([lane], tolerance: 10)
  expect trip.after("block 10, drive 5 10, block 11, drive 5 10")
    is Status { treated_m: 10, salt_needed_g: 4_800, .. }
  expect trip.passes(0) == [(1, 54)] and trip.passes(10) == [(1, 53)]
  expect outline(trip.gaps()) == [(10, 20, :undertreated, :blocked)]
}

// 21 g is over nine tenths of this road's 23.31 g, but not of its 24 whole grams.
test "the tolerance is taken from the whole grams that a meter needs" {
  var trip = Trip.new([road(100, 333, 7)], tolerance: 10)
  expect trip.after("block 8, drive 5 10, block 12, drive 5 10").treated_m == 10
  expect trip.passes(0) == [(1, 22)] and trip.passes(10) == [(1, 21)]
  expect outline(trip.gaps()) == [(10, 20, :undertreated, :blocked)]
}

test "there's no tolerance on width" {
  (tolerance, cause) = each((10, Cause.too_fast_for_spinner), (0, Cause.blocked))
  var trip = Trip.new([road(100, 1_300, 1)], tolerance: tolerance)
  _ = trip.after("block 5, drive 30 10")
  for meter in 0..10 { expect trip.passes(meter) == [(1, 12)] }
  expect outline(trip.gaps()) == [(0, 10, :undertreated, cause)]
}

test "in a burst, the tolerance is taken from the route's weight" {
  var trip = Trip.new([lane], tolerance: 10)
  expect trip.after("burst 10, block 55, drive 5 10").treated_m == 10
  for meter in 0..10 { expect trip.passes(meter) == [(1, 54)] }
}

test "a stretch that's driven too fast for the belt isn't treated, though it got enough salt" {
  var trip = Trip.new([road(100, 1_000, 40)], tolerance: 20)
  expect trip.after("drive 37 100").treated_m == 0
  expect trip.passes(99) == [(1, 389)]
  expect outline(trip.gaps()) == [(0, 100, :undertreated, :too_fast_for_belt)]
  expect trip.stretches() is [StretchReport { state: :undertreated, max_kmh: 36, .. }]
}

test "salt that's short of the tolerance on each pass doesn't add up to enough" {
  var trip = Trip.new([lane], tolerance: 10)
  expect trip.after("block 11, drive 5 10, back 0, drive 5 10").treated_m == 0
  expect trip.passes(0) == [(1, 53), (2, 53)]
}

test "a gap says where to go back to, and a meter later is too late" {
  var trip = Trip.new(sample_route(), 5_000_000, 1_500_000)
  _ = trip.after("drive 50 6800, drive 35 500")
  expect trip.gaps().map(gap => (gap.from_m, gap.to_m)) == [(0, 11), (6_600, 6_800)]
  expect trip.gaps().map(gap => gap.back_to_m) == [0, 6_561]
  expect trip.ask("gaps 6700").contains(`"from_m":6700,"to_m":6800,"back_to_m":6661,`)

  is_late = each(false, true)
  _ = trip.after(if is_late { "back 6562, drive 36 238" } else { "back 6561, drive 36 239" })
  expect trip.gaps().map(gap => (gap.from_m, gap.to_m))
    == if is_late { [(0, 11), (6_600, 6_601)] } else { [(0, 11)] }

  _ = trip.after("back 0, drive 5 11")
  expect trip.gaps().all(gap => gap.from_m == 6_600)
}

test "a blockage isn't blamed for a meter that got enough salt, too fast for the belt" {
  tolerance = each(0, 10)
  var trip = Trip.new(sample_route(), 5_000_000, 1_500_000, tolerance)
  _ = trip.after("drive 36 7000, block 1, drive 37 10, block 8, drive 37 10")
  expect trip.passes(7_005) == [(1, 385)] and trip.passes(7_015) == [(1, 357)]

  gaps = outline(trip.gaps().filter(gap => gap.from_m >= 7_000))
  if tolerance == 0 {
    expect gaps == [(7_000, 7_020, :undertreated, :blocked)]
  } else {
    expect gaps == [
      (7_000, 7_010, :undertreated, :too_fast_for_belt),
      (7_010, 7_020, :undertreated, :blocked),
    ]
    expect trip.gaps(from: 7_000).map(gap => gap.back_to_m) == [6_961, 6_971]
  }
}

test "speed isn't blamed for a road that the spinner can't cover at any speed" {
  var trip = Trip.new([road(10, 1_396, 10), road(10, 1_397, 10)])
  _ = trip.after("drive 1 5, drive 2 5, drive 1 10")
  expect trip.gaps().map(gap => "{gap.from_m} to {gap.to_m}, {gap.cause}")
    == ["5 to 10, too_fast_for_spinner", "10 to 20, too_wide_for_spinner"]
  expect trip.gaps().map(gap => gap.back_to_m) == [5, 10]
  expect trip.ask("meter 15")
    == `{"type":"meter","meter":15,"passes":[`
      + `{"pass":1,"kmh":1,"salt_g":140,"verdict":"undertreated","cause":"too_wide_for_spinner"}]}`
}
