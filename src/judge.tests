// Which cause a meter that isn't treated is given.
import ./coverage { StretchReport }
import ./samples { causes, doses, hill, road, sample_route, truck_on }
import ./trips { Trip, outline }

test "the belt's limit is exact" {
  var truck = truck_on([road(1_000, 1_000, 40)])
  truck.drive(36, 100)
  expect causes(truck, from: 39) == [none]

  truck.drive(37, 100)
  expect causes(truck, from: 100) == [:too_fast_for_belt]
}

test "the right weight on too narrow a strip is undertreated" {
  var truck = truck_on([road(1_000, 1_200, 5)])
  truck.drive(50, 100)
  truck.drive(51, 100)
  expect causes(truck) == [:belt_lagging, none, :too_fast_for_spinner]
  expect truck.record.meters[199].verdict() == :undertreated
}

test "a road that's too wide is blamed at any speed, but only on a meter that got enough salt" {
  var truck = truck_on([road(300, 1_500, 1)])
  kmh = each(1, 200)
  truck.drive(kmh, 299)
  truck.set_blockage(50)
  truck.drive(kmh, 1)
  expect causes(truck, from: 298) == [:too_wide_for_spinner, :blocked]
}

test "a meter that's too fast for the belt blames the chute or hopper only if it lacks enough salt" {
  tolerance = each(0, 10)
  var truck = truck_on([hill], salt_g: 12_372, tolerance: tolerance)
  truck.drive(37, 50)
  truck.set_blockage(1)
  truck.drive(37, 2)
  expect doses(truck, from: 49) == [389, 385, 380]
  expect truck.has_salt_run_short == (tolerance == 0)
  if tolerance == 0 {
    expect causes(truck, from: 49) == [:too_fast_for_belt, :blocked, :hopper_empty]
  } else {
    expect causes(truck, from: 49) == [:too_fast_for_belt]
  }
}

test "enough salt on too narrow a strip is the spinner's fault, even beyond the belt's limit" {
  tolerance = each(0, 10)
  var truck = truck_on([road(100, 1_300, 30)], tolerance: tolerance)
  truck.drive(38, 100)
  expect doses(truck).last() == 378
  expect causes(truck, from: 99)
    == [if tolerance == 0 { :too_fast_for_belt } else { :too_fast_for_spinner }]
}

test "the hopper's last grams can be enough, and if they aren't, it's empty" {
  last_g = each(125, 126)
  var truck = truck_on([road(2)], salt_g: 140 + last_g, tolerance: 10)
  truck.drive(9, 2)
  expect causes(truck, from: 1) == [if last_g == 126 { none } else { :hopper_empty }]
  expect truck.has_salt_run_short == (last_g == 125)
}

test "a meter without enough blames a hopper that holds less than its full weight" {
  var truck = truck_on([road(1)], salt_g: 139, tolerance: 10)
  truck.drive(36, 1)
  expect causes(truck) == [:hopper_empty]
}

test "a blockage isn't blamed for a meter that got enough salt, too fast for the belt" {
  tolerance = each(0, 10)
  var trip = Trip.new(sample_route(), 5_000_000, 1_500_000, tolerance)
  _ = trip.after("drive 36 7000, block 1, drive 37 10, block 8, drive 37 10")
  expect trip.passes(7_005) == [(1, 385)] and trip.passes(7_015) == [(1, 357)]

  gaps = outline(trip.gaps().filter(gap => gap.from_m >= 7_000))
  if tolerance == 0 {
    expect gaps == [(7_000, 7_020, :undertreated, :blocked)]
  } else {
    expect gaps == [
      (7_000, 7_010, :undertreated, :too_fast_for_belt),
      (7_010, 7_020, :undertreated, :blocked),
    ]
    expect trip.gaps(from: 7_000).map(gap => gap.back_to_m) == [6_961, 6_971]
  }
}

test "speed isn't blamed for a road that the spinner can't cover at any speed" {
  var trip = Trip.new([road(10, 1_396, 10), road(10, 1_397, 10)])
  _ = trip.after("drive 1 5, drive 2 5, drive 1 10")
  expect trip.gaps().map(gap => "{gap.from_m} to {gap.to_m}, {gap.cause}")
    == ["5 to 10, too_fast_for_spinner", "10 to 20, too_wide_for_spinner"]
  expect trip.gaps().map(gap => gap.back_to_m) == [5, 10]
  expect trip.ask("meter 15")
    == `{"type":"meter","meter":15,"passes":[`
      + `{"pass":1,"kmh":1,"salt_g":140,"verdict":"undertreated","cause":"too_wide_for_spinner"}]}`
}

test "a meter without enough salt keeps its cause, however wide its stretch" {
  var trip = Trip.new([road(100, 1_500, 40)])
  _ = trip.after("drive 50 50, drive 5 50")
  expect outline(trip.gaps())
    == [(0, 50, :undertreated, :too_fast_for_belt), (50, 100, :undertreated, :too_wide_for_spinner)]
  expect trip.gaps().map(gap => gap.back_to_m) == [0, 50]
  expect trip.passes(49) == [(1, 259)] and trip.passes(99) == [(1, 600)]
  expect trip.stretches() is [StretchReport { state: :undertreated, max_kmh: 0, .. }]
}
