import ./record { Tally }
import ./samples { Lane, LaneLength, SafeSpeed, plenty, road, roads_of, truck_on }

fn Truck.doses(self, from: Int = 0) -> List<Int> {
  @record.meters[from..].map(meter => Int(meter.salt_g))
}

fn Truck.causes(self, from: Int = 0) -> List<Cause?> {
  var causes = @record.meters[from..].map(meter => meter.cause)
  causes.dedup()
  causes
}

// At 36 km/h, the belt gains 10 g a meter with each meter.
test "the first meters are undertreated while the belt gets going" {
  var truck = truck_on([road(100)])
  truck.drive(36, 100)
  expect truck.doses()[..3] == [10, 20, 30]
  expect truck.causes() == [:belt_lagging, none]
  expect truck.record.tally == Tally { treated_m: 87, undertreated_m: 13 }
  expect (truck.record.salt_g, truck.record.brine_ml, truck.salt_left_g) == (13_090, 0, 986_910)
}

test "the belt follows a gentle change of speed, and lags behind a sharp one" {
  var truck = truck_on([road(1_000)])
  truck.drive(36, 100)
  for kmh in 37..=50 { truck.drive(kmh, 1) }
  expect truck.causes(from: 100) == [none]

  truck.drive(90, 100)
  expect truck.causes(from: 114) == [:belt_lagging, none]
}

test "sharp braking wastes salt" {
  var truck = truck_on([road(1_000)])
  truck.drive(72, 100)
  truck.drive(36, 100)
  expect truck.doses(from: 100)[..3] == [270, 260, 250]
  expect truck.causes(from: 100) == [none]
}

test "the belt's limit is exact" {
  var truck = truck_on([road(1_000, 1_000, 40)])
  truck.drive(36, 100)
  expect truck.causes(from: 39) == [none]

  truck.drive(37, 100)
  expect truck.causes(from: 100) == [:too_fast_for_belt]
}

test "the right weight on too narrow a strip is undertreated" {
  var truck = truck_on([road(1_000, 1_200, 5)])
  truck.drive(50, 100)
  truck.drive(51, 100)
  expect truck.causes() == [:belt_lagging, none, :too_fast_for_spinner]
  expect truck.record.meters[199].verdict() == :undertreated
}

test "a road that's too wide is blamed at any speed, but only on a meter that got enough salt" {
  var truck = truck_on([road(300, 1_500, 1)])
  kmh = each(1, 200)
  truck.drive(kmh, 299)
  truck.set_blockage(50)
  truck.drive(kmh, 1)
  expect truck.causes(from: 298) == [:too_wide_for_spinner, :blocked]
}

test "the hopper gives its last gram, and the rest is skipped" {
  var truck = truck_on([road(5)], salt_g: 281)
  truck.drive(9, 5)
  expect truck.doses() == [140, 140, 1, 0, 0]
  expect truck.causes() == [none, :hopper_empty]
  expect truck.record.tally == Tally { treated_m: 2, undertreated_m: 1, skipped_m: 2 }
  expect (truck.record.salt_g, truck.record.brine_ml) == (281, 0)
}

test "after a stop, the belt starts from rest" {
  var truck = truck_on([road(1_000)])
  truck.drive(36, 100)
  truck.stop()
  truck.drive(36, 2)
  expect truck.doses(from: 100) == [10, 20]
}

test "the truck can't drive past the end of its route" {
  var truck = truck_on([road(10)])
  expect truck.drive(36, 11) fails :past_end
  truck.drive(36, 10)
  expect truck.drive(36, 1) fails :past_end
  expect truck.record.driven_m() == 10
}

test "a blockage holds salt back in the hopper until it's cleared" {
  var truck = truck_on([road(1_000)])
  truck.drive(36, 100)
  before_g = truck.salt_left_g
  for blockage in [1, 50, 100, 0] {
    truck.set_blockage(blockage)
    truck.drive(36, 1)
  }

  expect truck.doses(from: 100) == [138, 70, 0, 140]
  expect truck.causes(from: 100) == [:blocked, none]
  expect truck.record.tally.skipped_m == 1
  expect truck.salt_left_g == before_g - 348
}

test "a burst doubles the salt, as fast as the belt can follow" {
  var truck = truck_on([road(1_000)])
  truck.drive(9, 100)
  truck.burst(3)
  truck.drive(9, 5)
  expect truck.doses(from: 100) == [280, 280, 280, 140, 140]

  truck.drive(36, 95)
  truck.burst(3)
  truck.drive(36, 7)
  expect truck.doses(from: 200) == [150, 160, 170, 160, 150, 140, 140]
}

test "a burst that's more than the belt can carry still treats the road" {
  var truck = truck_on([road(1_000)])
  truck.drive(72, 100)
  truck.burst(100)
  truck.drive(72, 100)
  expect truck.doses().last() == 200
  expect truck.causes(from: 100) == [none]
}

test "bursts overlap, and end with the route" {
  var truck = truck_on([road(1_000)])
  truck.burst(100)
  truck.drive(36, 40)
  truck.burst(10)
  expect truck.burst_left_m() == 60

  truck.burst(5_000)
  expect truck.burst_left_m() == 960
}

test "the belt speeds up just in time for a heavier stretch, even past a short one" {
  var truck = truck_on([road(100), road(1, 700, 10), road(100, 900, 20)])
  truck.drive(36, 103)
  expect truck.doses(from: 96) == [140, 140, 150, 160, 170, 180, 180]
}

test "at a steady, safe speed, all is treated once the belt has started" (
  lanes: List<Lane>,
  kmh: SafeSpeed,
) {
  stretches = roads_of(lanes)
  var truck = truck_on([road(60)] + stretches, salt_g: plenty)
  truck.drive(kmh, truck.left_m())
  expect truck.causes(from: 59) == [none]
}

test "brine goes out with the salt, and when it's gone the salt is spread dry" {
  var truck = truck_on([road(5)], brine_ml: 100)
  truck.set_blockage(100)
  truck.drive(9, 1)
  truck.set_blockage(0)
  truck.drive(9, 4)
  expect truck.record.meters.map(meter => Int(meter.brine_ml)) == [0, 47, 47, 6, 0]
  expect truck.brine_left_ml == 0
  expect truck.causes(from: 1) == [none]
}

test "a refill needs a standing truck, and room in both totals" {
  var truck = truck_on([road(5)], salt_g: 1_000, brine_ml: 500)
  truck.drive(9, 5)
  expect truck.refill(each(0, max_load), 0) fails :moving

  truck.stop()
  expect truck.refill(max_load - 999, 1) fails :too_much
  expect truck.refill(1, max_load - 499) fails :too_much
  truck.refill(max_load - 1_000, max_load - 500)
  expect (truck.salt_loaded_g, truck.salt_left_g) == (max_load, max_load - 700)
  expect (truck.brine_loaded_ml, truck.brine_left_ml) == (max_load, max_load - 235)
}

test "going back halts the truck and ends its burst, but leaves the blockage and the record" {
  var truck = truck_on([road(100)])
  truck.drive(36, 50)
  truck.burst(20)
  truck.set_blockage(30)
  before = copy truck.record
  truck.go_back(10)
  expect truck is Truck { pass: 2, position: 10, kmh: none, feed: 0, rpm: 0, blockage: 30, .. }
  expect (truck.burst_left_m(), truck.left_m()) == (0, 90)
  expect truck.record == before
}

test "the truck goes back only to a meter that's behind it, and for ten passes in all" {
  var truck = truck_on([road(100)])
  truck.drive(9, 50)
  for meter in reverse 41..50 {
    expect truck.go_back(meter + 1) fails :not_behind
    truck.go_back(meter)
  }

  expect truck.go_back(41) fails :not_behind
  expect truck.go_back(40) fails :too_many_passes
}

test "the belt gets going over treated meters, with the gate shut, and is ready for a gap" {
  var truck = truck_on([road(100)], brine_ml: 10_000)
  for blockage in [0, 100, 0] {
    truck.set_blockage(blockage)
    truck.drive(9, 20)
  }

  truck.go_back(0)
  truck.drive(36, 70)
  again = truck.record.log[60..]
  expect again.map(meter => Int(meter.at))
    == List.filled_by(30, i => if i < 20 { 20 + i } else { 40 + i })
  expect truck.record.tally == Tally { treated_m: 70 }
  expect (truck.record.salt_g, truck.record.brine_ml) == (70 * 140, 70 * 47)
}

test "an empty truck doesn't run short over treated meters, even in a burst" {
  var truck = truck_on([road(10)], salt_g: 1_400, brine_ml: 470)
  truck.drive(9, 10)
  truck.go_back(0)
  truck.burst(10)
  truck.drive(9, 10)
  expect truck.record.log.size == 10 and truck.feed == 700
  expect not truck.has_salt_run_short and not truck.has_brine_run_short
}

test "exactly the tolerated weight is enough, and a gram less isn't" {
  tolerance = each(0..=20)
  var truck = truck_on([road(2, 500, 20)], tolerance: tolerance)
  for blockage in [tolerance, tolerance + 1] {
    truck.set_blockage(blockage)
    truck.drive(5, 1)
  }

  expect truck.doses() == [100 - tolerance, 99 - tolerance]
  expect truck.causes() == [none, :blocked]
}

test "no tolerance makes up for no salt, however little a meter needs" {
  var truck = truck_on([road(2, 1, 1)], salt_g: 1, tolerance: 20)
  truck.drive(5, 2)
  expect truck.record.tally == Tally { treated_m: 1, skipped_m: 1 }
}

// The second road needs 109.5 g, which the belt could carry at 131 km/h, but not its whole 110 g.
test "no tolerance treats a meter that's driven too fast for the belt" {
  (stretch, top_kmh, salt_g) = each((road(300, 1_000, 40), 36, 389), (road(300, 730, 15), 130, 109))
  var truck = truck_on([stretch], tolerance: each(0, 10, 20))
  truck.drive(top_kmh, 200)
  expect truck.causes(from: 199) == [none]

  truck.drive(top_kmh + 1, 100)
  expect truck.doses().last() == salt_g
  expect truck.causes(from: 200) == [:too_fast_for_belt]
}

test "such a meter is blamed on the chute or the hopper only if it lacks enough salt" {
  tolerance = each(0, 10)
  var truck = truck_on([road(100, 1_000, 40)], salt_g: 12_372, tolerance: tolerance)
  truck.drive(37, 50)
  truck.set_blockage(1)
  truck.drive(37, 2)
  expect truck.doses(from: 49) == [389, 385, 380]
  expect truck.has_salt_run_short == (tolerance == 0)
  if tolerance == 0 {
    expect truck.causes(from: 49) == [:too_fast_for_belt, :blocked, :hopper_empty]
  } else {
    expect truck.causes(from: 49) == [:too_fast_for_belt]
  }
}

test "enough salt on too narrow a strip is the spinner's fault, even beyond the belt's limit" {
  tolerance = each(0, 10)
  var truck = truck_on([road(100, 1_300, 30)], tolerance: tolerance)
  truck.drive(38, 100)
  expect truck.doses().last() == 378
  expect truck.causes(from: 99)
    == [if tolerance == 0 { :too_fast_for_belt } else { :too_fast_for_spinner }]
}

test "the hopper's last grams can be enough, and if they aren't, it's empty" {
  last_g = each(125, 126)
  var truck = truck_on([road(2)], salt_g: 140 + last_g, tolerance: 10)
  truck.drive(9, 2)
  expect truck.causes(from: 1) == [if last_g == 126 { none } else { :hopper_empty }]
  expect truck.has_salt_run_short == (last_g == 125)
}

test "a meter without enough blames a hopper that holds less than its full weight" {
  var truck = truck_on([road(1)], salt_g: 139, tolerance: 10)
  truck.drive(36, 1)
  expect truck.causes() == [:hopper_empty]
}

test "a first pass spreads the same whatever the tolerance, which only ever treats more" (
  lanes: List<Lane>,
  drives: List<(Speed, LaneLength, Blockage?)>,
  salt_g: u16,
  brine_ml: u16,
  tolerance: Tolerance,
) {
  stretches = [road(60)] + roads_of(lanes)
  [strict, tolerant] = [0, tolerance].map(percent => {
    var truck = truck_on(stretches, salt_g, brine_ml, percent)
    for (kmh, meters, blockage) in drives {
      truck.set_blockage(blockage else 0)
      if meters <= truck.left_m() { truck.drive(kmh, meters) }
    }

    truck.record
  }) else panic("there are two trucks")

  expect tolerant.log.size == strict.log.size
  for at, meter in strict.log {
    expect Meter { ..tolerant.log[at], cause: meter.cause } == meter
    expect tolerant.is_treated(at) or not strict.is_treated(at)
  }
}
