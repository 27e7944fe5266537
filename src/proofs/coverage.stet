// What a gap's `back_to_m` is good for. The server doesn't call this.
part of coverage

// A truck that goes back to a `back_to_m` above 0, and drives on at one speed within the gap's
// `max_kmh`, with a clear chute and salt to spare, treats as much of the gap as it drives.
pub fn does_going_back_treat_gap(
  take truck: Truck,
  gap: Gap,
  kmh: Speed,
  distances_m: [Distance],
) -> ProofOnly<Bool> {
  proved require is_true_gap(gap, truck) and gap.back_to_m > 0
  proved require kmh <= machine.max_kmh(truck.route.legs[gap.stretch - 1].stretch)
  proved require truck.blockage == 0
  claim result

  spec route = truck.route
  spec leg = route.legs[gap.stretch - 1]
  var again = truck
  again.go_back(gap.back_to_m) catch _ { return proof_only(true) }
  for distance_m in distances_m {
    invariant again.position >= leg.end
      or is_on_course(again.feed, again.position, kmh, leg, gap.from_m)
    invariant is_treated_so_far(gap, again)

    spec before = again
    again.drive(kmh, distance_m) catch _ { continue }
    prove every at in before.position..leg.end {
      is_on_course(feed_at(before, kmh, at), at + 1, kmh, leg, gap.from_m)
        and (at < gap.from_m or is_ready_for(before, kmh, at))
    } by {
      belt_stays_on_course(before, kmh, gap.stretch - 1, gap.from_m, at)
    }
  }

  proof_only(is_treated_so_far(gap, again))
}

spec fn is_treated_so_far(gap: Gap, truck: Truck) -> Bool {
  truck.salt_left_g == 0
    or every at in gap.from_m..min(gap.to_m, truck.position) { truck.record.is_treated(at) }
}
