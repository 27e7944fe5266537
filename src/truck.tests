import ./record { Tally }
import ./samples { Lane, SafeSpeed, causes, doses, plenty, road, roads_of, truck_on }

// At 36 km/h, the belt gains 10 g a meter with each meter.
test "the first meters are undertreated while the belt gets going" {
  var truck = truck_on([road(100)])
  truck.drive(36, 100)
  expect doses(truck)[..3] == [10, 20, 30]
  expect causes(truck) == [:belt_lagging, none]
  expect truck.record.tally == Tally { treated_m: 87, undertreated_m: 13 }
  expect (truck.record.salt_g, truck.record.brine_ml, truck.salt_left_g) == (13_090, 0, 986_910)
}

test "the belt follows a gentle change of speed, and lags behind a sharp one" {
  var truck = truck_on([road(1_000)])
  truck.drive(36, 100)
  for kmh in 37..=50 { truck.drive(kmh, 1) }
  expect causes(truck, from: 100) == [none]

  truck.drive(90, 100)
  expect causes(truck, from: 114) == [:belt_lagging, none]
}

test "sharp braking wastes salt" {
  var truck = truck_on([road(1_000)])
  truck.drive(72, 100)
  truck.drive(36, 100)
  expect doses(truck, from: 100)[..3] == [270, 260, 250]
  expect causes(truck, from: 100) == [none]
}

test "the hopper gives its last gram, and the rest is skipped" {
  var truck = truck_on([road(5)], salt_g: 281)
  truck.drive(9, 5)
  expect doses(truck) == [140, 140, 1, 0, 0]
  expect causes(truck) == [none, :hopper_empty]
  expect truck.record.tally == Tally { treated_m: 2, undertreated_m: 1, skipped_m: 2 }
  expect (truck.record.salt_g, truck.record.brine_ml) == (281, 0)
}

test "after a stop, the belt starts from rest" {
  var truck = truck_on([road(1_000)])
  truck.drive(36, 100)
  truck.stop()
  truck.drive(36, 2)
  expect doses(truck, from: 100) == [10, 20]
}

test "the truck can't drive past the end of its route" {
  var truck = truck_on([road(10)])
  expect truck.drive(36, 11) fails :past_end
  truck.drive(36, 10)
  expect truck.drive(36, 1) fails :past_end
  expect truck.record.reached_m() == 10
}

test "a blockage holds salt back in the hopper until it's cleared" {
  var truck = truck_on([road(1_000)])
  truck.drive(36, 100)
  before_g = truck.salt_left_g
  for blockage in [1, 50, 100, 0] {
    truck.set_blockage(blockage)
    truck.drive(36, 1)
  }

  expect doses(truck, from: 100) == [138, 70, 0, 140]
  expect causes(truck, from: 100) == [:blocked, none]
  expect truck.record.tally.skipped_m == 1
  expect truck.salt_left_g == before_g - 348
}

test "a burst doubles the salt, as fast as the belt can follow" {
  var truck = truck_on([road(1_000)])
  truck.drive(9, 100)
  truck.burst(3)
  truck.drive(9, 5)
  expect doses(truck, from: 100) == [280, 280, 280, 140, 140]

  truck.drive(36, 95)
  truck.burst(3)
  truck.drive(36, 7)
  expect doses(truck, from: 200) == [150, 160, 170, 160, 150, 140, 140]
}

test "a burst that's more than the belt can carry still treats the road" {
  var truck = truck_on([road(1_000)])
  truck.drive(72, 100)
  truck.burst(100)
  truck.drive(72, 100)
  expect doses(truck).last() == 200
  expect causes(truck, from: 100) == [none]
}

test "bursts overlap, and end with the route" {
  var truck = truck_on([road(1_000)])
  truck.burst(100)
  truck.drive(36, 40)
  truck.burst(10)
  expect truck.burst_left_m() == 60

  truck.burst(5_000)
  expect truck.burst_left_m() == 960
}

test "the belt speeds up just in time for a heavier stretch, even past a short one" {
  var truck = truck_on([road(100), road(1, 700, 10), road(100, 900, 20)])
  truck.drive(36, 103)
  expect doses(truck, from: 96) == [140, 140, 150, 160, 170, 180, 180]
}

test "at a steady, safe speed, all is treated once the belt has started" (
  lanes: List<Lane>,
  kmh: SafeSpeed,
) {
  stretches = roads_of(lanes)
  var truck = truck_on([road(60)] + stretches, salt_g: plenty)
  truck.drive(kmh, truck.left_m())
  expect causes(truck, from: 59) == [none]
}

test "brine goes out with the salt, and when it's gone the salt is spread dry" {
  var truck = truck_on([road(5)], brine_ml: 100)
  truck.set_blockage(100)
  truck.drive(9, 1)
  truck.set_blockage(0)
  truck.drive(9, 4)
  expect truck.record.meters.map(entry => Int(entry.brine_ml)) == [0, 47, 47, 6, 0]
  expect truck.brine_left_ml == 0
  expect causes(truck, from: 1) == [none]
}

test "a refill needs a standing truck, and room in both totals" {
  var truck = truck_on([road(5)], salt_g: 1_000, brine_ml: 500)
  truck.drive(9, 5)
  expect truck.refill(each(0, max_load), 0) fails :moving

  truck.stop()
  expect truck.refill(max_load - 999, 1) fails :too_much
  expect truck.refill(1, max_load - 499) fails :too_much
  truck.refill(max_load - 1_000, max_load - 500)
  expect (truck.salt_loaded_g, truck.salt_left_g) == (max_load, max_load - 700)
  expect (truck.brine_loaded_ml, truck.brine_left_ml) == (max_load, max_load - 235)
}

test "going back halts the truck and ends its burst, but leaves the blockage and the record" {
  var truck = truck_on([road(100)])
  truck.drive(36, 50)
  truck.burst(20)
  truck.set_blockage(30)
  before = copy truck.record
  truck.go_back(10)
  expect truck is Truck { pass: 2, position: 10, kmh: none, feed: 0, rpm: 0, blockage: 30, .. }
  expect (truck.burst_left_m(), truck.left_m()) == (0, 90)
  expect truck.record == before
}

test "the truck goes back only to a meter that's behind it, and for ten passes in all" {
  var truck = truck_on([road(100)])
  truck.drive(9, 50)
  for at in reverse 41..50 {
    expect truck.go_back(at + 1) fails :not_behind
    truck.go_back(at)
  }

  expect truck.go_back(41) fails :not_behind
  expect truck.go_back(40) fails :too_many_passes
}

test "the belt gets going over treated meters, with the gate shut, and is ready for a gap" {
  var truck = truck_on([road(100)], brine_ml: 10_000)
  for blockage in [0, 100, 0] {
    truck.set_blockage(blockage)
    truck.drive(9, 20)
  }

  truck.go_back(0)
  truck.drive(36, 70)
  again = truck.record.log[60..]
  expect again.map(entry => Int(entry.at))
    == List.filled_by(30, i => if i < 20 { 20 + i } else { 40 + i })
  expect truck.record.tally == Tally { treated_m: 70 }
  expect (truck.record.salt_g, truck.record.brine_ml) == (70 * 140, 70 * 47)
}

test "an empty truck doesn't run short over treated meters, even in a burst" {
  var truck = truck_on([road(10)], salt_g: 1_400, brine_ml: 470)
  truck.drive(9, 10)
  truck.go_back(0)
  truck.burst(10)
  truck.drive(9, 10)
  expect truck.record.log.size == 10 and truck.feed == 700
  expect not truck.has_salt_run_short and not truck.has_brine_run_short
}
