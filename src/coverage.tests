import ./dispatcher { Refused }
import ./judge { Tolerance }
import ./samples { Lane, LaneLength, plenty, road, roads_of, sample_route, truck_on }
import ./trips { Trip }

test "a stretch is treated only if all of it is, and skipped only if all of it is" {
  var truck = truck_on(List.filled(6, road(10)))
  truck.drive(9, 19)
  truck.set_blockage(100)
  truck.drive(9, 20)
  truck.set_blockage(0)
  truck.drive(9, 10)

  reports = stretches(truck, 1).stretches
  expect reports.map(report => report.state)
    == [:treated, :undertreated, :skipped, :undertreated, :underway, :ahead]
  expect reports.map(report => (report.treated_m, report.skipped_m))
    == [(10, 0), (9, 1), (0, 10), (1, 9), (9, 0), (0, 0)]
}

test "one meter that's too fast for the belt spoils a stretch, even in a burst" {
  var truck = truck_on([road(200), road(100)])  // The belt needs 114 m to get going.
  truck.burst(300)
  truck.drive(102, 299)
  (kmh, state) = each((102, State.treated), (103, State.undertreated))
  truck.drive(kmh, 1)
  expect stretches(truck, 2).stretches.map(report => report.state) == [state]
}

test "stretches come in pages" {
  truck = truck_on(List.filled(40, road(1)))
  first = stretches(truck, 1)
  expect first.stretches.size == 20 and first.next == 21
  second = stretches(truck, 21)
  expect second.stretches[0].number == 21 and second.stretches.size == 20 and second.next is none
  expect stretches(truck, 41) == Stretches { from: 41, stretches: [], next: none }
}

test "a gap ends where its verdict, its cause or its stretch does" {
  var truck = truck_on([road(100), road(100)])
  truck.drive(36, 90)
  truck.set_blockage(50)
  truck.drive(36, 20)
  truck.set_blockage(100)
  truck.drive(36, 5)
  truck.set_blockage(0)
  truck.drive(50, 1)
  truck.drive(150, 4)

  expect gaps(truck, 0).gaps.map(gap => (gap.from_m, gap.to_m, gap.stretch, gap.verdict, gap.cause))
    == [
      (0, 13, 1, :undertreated, :belt_lagging),
      (90, 100, 1, :undertreated, :blocked),
      (100, 110, 2, :undertreated, :blocked),
      (110, 115, 2, :skipped, :blocked),
      (115, 116, 2, :undertreated, :belt_lagging),
      (116, 120, 2, :undertreated, :too_fast_for_belt),
    ]
  expect gaps(truck, 95).gaps[0].from_m == 95
  expect gaps(truck, each(120, 1_000_000)).gaps.is_empty()
}

test "gaps come in pages" {
  var truck = truck_on([road(100)])
  for at in 0..80 {
    truck.set_blockage(if at % 2 == 0 { 100 } else { 0 })
    truck.drive(9, 1)
  }

  first = gaps(truck, 0)
  expect first.gaps.size == 20 and first.next == 40
  second = gaps(truck, 40)
  expect second.gaps.size == 20 and second.next is none
}

test "a gap says where to go back to, and a meter later is too late" {
  var trip = Trip.new(sample_route(), 5_000_000, 1_500_000)
  _ = trip.after("drive 50 6800, drive 35 500")
  expect trip.gaps().map(gap => (gap.from_m, gap.to_m)) == [(0, 11), (6_600, 6_800)]
  expect trip.gaps().map(gap => gap.back_to_m) == [0, 6_561]
  expect trip.ask("gaps 6700").contains(`"from_m":6700,"to_m":6800,"back_to_m":6661,`)

  is_late = each(false, true)
  _ = trip.after(if is_late { "back 6562, drive 36 238" } else { "back 6561, drive 36 239" })
  expect trip.gaps().map(gap => (gap.from_m, gap.to_m))
    == if is_late { [(0, 11), (6_600, 6_601)] } else { [(0, 11)] }

  _ = trip.after("back 0, drive 5 11")
  expect trip.gaps().all(gap => gap.from_m == 6_600)
}

type Rate = Int where 1 <= it <= 100
type Reach = Int where 1 <= it <= 1_396

// The lanes before the last stretch may be lighter or heavier than it, and are all skipped too.
test "going back to where a gap says treats all of it, and a meter later wouldn't" (
  lanes: List<Lane>,
  last: (LaneLength, Reach, Rate),
  inset_m: LaneLength,
  asked_kmh: Speed,
  tolerance: Tolerance,
) {
  stretch = road(last.0, last.1, last.2)
  var trip = Trip.new([road(250)] + roads_of(lanes) + [stretch], plenty, 0, tolerance)
  route_m = trip.status().route_m
  _ = trip.after("block 100, drive 50 {route_m}, clear")

  from_m = route_m - min(inset_m, stretch.length_m)
  back_to_m = trip.gaps(from_m)[0].back_to_m
  max_kmh = machine.max_kmh(stretch)
  expect 0 < back_to_m <= from_m

  mended = driven_again(trip.server.truck, back_to_m, each(max_kmh, min(asked_kmh, max_kmh)))
  expect mended.record.meters[from_m..].all(entry => {
    entry.verdict() is :treated and entry.salt_g >= stretch.need_g()
  })

  if back_to_m < from_m {
    late = driven_again(trip.server.truck, back_to_m + 1, max_kmh)
    expect late.record.meters[from_m].salt_g < stretch.need_g()
  }
}

fn driven_again(take truck: Truck, from_m: Position, kmh: Speed) -> Truck {
  var again = truck
  again.go_back(from_m)
  again.drive(kmh, again.left_m())
  again
}

test "a gap's back_to_m stays where it is when the truck has gone back beyond it" {
  var trip = Trip.new(sample_route(), 5_000_000, 1_500_000)
  expect trip.after("drive 50 6800, back 100").salt_spread_g == 920_201
  expect trip.gaps().last() is some(Gap { from_m: 6_600, to_m: 6_800, back_to_m: 6_561, .. })
  expect trip.order("back 6561")
    is :refused(Refused { reason: :truck(:not_behind), next_number: 4, .. })

  expect trip.after("drive 36 6700").salt_spread_g == 1_000_201
  expect trip.gaps() is [Gap { from_m: 0, to_m: 11, .. }]
}
