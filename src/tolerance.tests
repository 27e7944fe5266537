// What a tolerance forgives, and what it doesn't.
import ./coverage { StretchReport }
import ./judge { Tolerance }
import ./machine { Blockage, Speed }
import ./record { Cause, Entry, Tally }
import ./samples { Lane, LaneLength, causes, doses, hill, lane, road, roads_of, truck_on }
import ./status { Status }
import ./trips { Trip, outline }

test "with no tolerance given, a meter needs its full weight" {
  var trip = Trip.new([lane])
  expect trip.after("drive 36 100") is Status { salt_spread_g: 5_850, tolerance_percent: 0, .. }
  expect outline(trip.gaps()) == [(0, 5, :undertreated, :belt_lagging)]
}

test "exactly the tolerated weight is enough, and a gram less isn't" {
  tolerance = each(0..=20)
  var truck = truck_on([road(2, 500, 20)], tolerance: tolerance)
  for blockage in [tolerance, tolerance + 1] {
    truck.set_blockage(blockage)
    truck.drive(5, 1)
  }

  expect doses(truck) == [100 - tolerance, 99 - tolerance]
  expect causes(truck) == [none, :blocked]
}

test "at 10%, 54 g of 60 g is enough, and the forecast still asks for the full weight" {
  var trip = Trip.new([lane], tolerance: 10)
  expect trip.after("block 10, drive 5 10, block 11, drive 5 10")
    is Status { treated_m: 10, salt_needed_g: 4_800, .. }
  expect trip.passes(0) == [(1, 54)] and trip.passes(10) == [(1, 53)]
  expect outline(trip.gaps()) == [(10, 20, :undertreated, :blocked)]
}

// 21 g is over nine tenths of this road's 23.31 g, but not of its 24 whole grams.
test "the tolerance is taken from the whole grams that a meter needs" {
  var trip = Trip.new([road(100, 333, 7)], tolerance: 10)
  expect trip.after("block 8, drive 5 10, block 12, drive 5 10").treated_m == 10
  expect trip.passes(0) == [(1, 22)] and trip.passes(10) == [(1, 21)]
  expect outline(trip.gaps()) == [(10, 20, :undertreated, :blocked)]
}

test "in a burst, the tolerance is taken from the route's weight" {
  var trip = Trip.new([lane], tolerance: 10)
  expect trip.after("burst 10, block 55, drive 5 10").treated_m == 10
  for at in 0..10 { expect trip.passes(at) == [(1, 54)] }
}

test "a tolerance forgives a small rise in speed, and changes neither the salt nor max_kmh" {
  trunk = road(100, 730, 20)
  var tolerant = Trip.new([trunk], tolerance: 10), strict = Trip.new([trunk], tolerance: 0)
  expect tolerant.after("drive 43 50, drive 47 50").salt_spread_g == 13_120
  expect tolerant.passes(50) == [(1, 139)]
  expect outline(tolerant.gaps()) == [(0, 18, :undertreated, :belt_lagging)]
  expect tolerant.stretches()[0].max_kmh == 98

  expect strict.after("drive 43 50, drive 47 50").salt_spread_g == 13_120
  expect outline(strict.gaps())
    == [(0, 21, :undertreated, :belt_lagging), (50, 52, :undertreated, :belt_lagging)]
}

test "a meter that's treated within the tolerance is in no gap, and a later pass leaves it alone" {
  var trip = Trip.new([lane], tolerance: 20)
  expect trip.after("drive 36 100")
    is Status { salt_spread_g: 5_850, tolerance_percent: 20, treated_m: 96, .. }
  expect outline(trip.gaps()) == [(0, 4, :undertreated, :belt_lagging)]
  expect trip.after("back 0").salt_needed_g == 240

  _ = trip.after("drive 5 100")
  expect trip.stretches() is [StretchReport { state: :treated, salt_g: 6_090, .. }]
  expect trip.ask("meter 4")
    == `{"type":"meter","meter":4,"passes":[{"pass":1,"kmh":36,"salt_g":50,"verdict":"treated"}]}`
}

test "salt that's short of the tolerance on each pass doesn't add up to enough" {
  var trip = Trip.new([lane], tolerance: 10)
  expect trip.after("block 11, drive 5 10, back 0, drive 5 10").treated_m == 0
  expect trip.passes(0) == [(1, 53), (2, 53)]
}

test "no tolerance makes up for no salt, however little a meter needs" {
  var truck = truck_on([road(2, 1, 1)], salt_g: 1, tolerance: 20)
  truck.drive(5, 2)
  expect truck.record.tally == Tally { treated_m: 1, skipped_m: 1 }
}

test "there's no tolerance on width" {
  (tolerance, cause) = each((10, Cause.too_fast_for_spinner), (0, Cause.blocked))
  var trip = Trip.new([road(100, 1_300, 1)], tolerance: tolerance)
  _ = trip.after("block 5, drive 30 10")
  for at in 0..10 { expect trip.passes(at) == [(1, 12)] }
  expect outline(trip.gaps()) == [(0, 10, :undertreated, cause)]
}

// The second road needs 109.5 g, which the belt could carry at 131 km/h, but not its whole 110 g.
test "no tolerance treats a meter that's driven too fast for the belt" {
  (stretch, top_kmh, salt_g) = each((road(300, 1_000, 40), 36, 389), (road(300, 730, 15), 130, 109))
  var truck = truck_on([stretch], tolerance: each(0, 10, 20))
  truck.drive(top_kmh, 200)
  expect causes(truck, from: 199) == [none]

  truck.drive(top_kmh + 1, 100)
  expect doses(truck).last() == salt_g
  expect causes(truck, from: 200) == [:too_fast_for_belt]
}

test "a stretch that's driven too fast for the belt isn't treated, though it got enough salt" {
  var trip = Trip.new([hill], tolerance: 20)
  expect trip.after("drive 37 100").treated_m == 0
  expect trip.passes(99) == [(1, 389)]
  expect outline(trip.gaps()) == [(0, 100, :undertreated, :too_fast_for_belt)]
  expect trip.stretches() is [StretchReport { state: :undertreated, max_kmh: 36, .. }]
}

test "a first pass spreads the same whatever the tolerance, which only ever treats more" (
  lanes: List<Lane>,
  drives: List<(Speed, LaneLength, Blockage?)>,
  salt_g: u16,
  brine_ml: u16,
  tolerance: Tolerance,
) {
  stretches = [road(60)] + roads_of(lanes)
  [strict, tolerant] = [0, tolerance].map(percent => {
    var truck = truck_on(stretches, salt_g, brine_ml, percent)
    for (kmh, meters, blockage) in drives {
      truck.set_blockage(blockage else 0)
      if meters <= truck.left_m() { truck.drive(kmh, meters) }
    }

    truck.record
  }) else panic("there are two trucks")

  expect tolerant.log.size == strict.log.size
  for at, entry in strict.log {
    expect Entry { ..tolerant.log[at], cause: entry.cause } == entry
    expect tolerant.is_treated(at) or not strict.is_treated(at)
  }
}
