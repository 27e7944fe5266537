// How fast the belt runs during a drive, and which meters that treats.
part of truck

// The belt's feed over a meter that's ahead, if the truck drives there at this speed.
pub spec fn feed_at(truck: Truck, kmh: Speed, at: Int) -> Feed {
  decreases at + 1

  if not (truck.position <= at < truck.route.length_m) { return truck.feed }
  setting = control.belt_setting(truck.route, truck.route.index_at(at), at, truck.burst_end, kmh)
  machine.next_feed(feed_at(truck, kmh, at - 1), setting, kmh)
}

// A drive runs the belt as `feed_at` says. With a clear chute and salt to spare, it treats each
// meter that the belt is ready for.
pub spec fn has_treated_where_belt_was_ready(earlier: Truck, later: Truck, kmh: Speed) -> Bool {
  later.feed == feed_at(earlier, kmh, later.position - 1)
    and later.salt_left_g <= earlier.salt_left_g
    and (earlier.blockage > 0
      or later.salt_left_g == 0
      or every at in earlier.position..later.position {
        later.record.is_treated(at) or not is_ready_for(earlier, kmh, at)
      })
}

pub spec fn is_ready_for(truck: Truck, kmh: Speed, at: Int) -> Bool {
  if not (0 <= at < truck.route.length_m) { return false }
  stretch = truck.route.legs[truck.route.index_at(at)].stretch
  kmh <= machine.max_kmh(stretch) and machine.dose(feed_at(truck, kmh, at), kmh) >= stretch.need_g()
}

// Whether a belt that comes to a meter at `feed` can be up to a leg's weight by `from_m`, or at
// once if it's past there.
pub spec fn is_on_course(feed: Feed, at: Int, kmh: Speed, leg: Leg, from_m: Int) -> Bool {
  feed + (max(from_m - at, 0) + 1) * machine.feed_change_per_meter(kmh)
    >= machine.feed_for(u32(leg.stretch.need_g()), kmh)
}

// The controller keeps such a belt on course to the leg's end, so it's ready from `from_m` on.
pub proof fn belt_stays_on_course(truck: Truck, kmh: Speed, index: Size, from_m: Int, at: Int) {
  require index < truck.route.legs.size

  spec leg = truck.route.legs[index]

  require leg.start <= from_m and truck.position <= at < leg.end
  require kmh <= machine.max_kmh(leg.stretch)
  require is_on_course(truck.feed, truck.position, kmh, leg, from_m)
  decreases at

  claim is_on_course(feed_at(truck, kmh, at), at + 1, kmh, leg, from_m)
  claim at < from_m or is_ready_for(truck, kmh, at)

  if at > truck.position { belt_stays_on_course(truck, kmh, index, from_m, at - 1) }
  setting = control.belt_setting(truck.route, truck.route.index_at(at), at, truck.burst_end, kmh)
  step_stays_on_course(feed_at(truck, kmh, at - 1), setting, at, kmh, leg, from_m)
}

proof fn step_stays_on_course(
  feed: Feed,
  setting: Feed,
  at: Int,
  kmh: Speed,
  leg: Leg,
  from_m: Int,
) {
  require leg.start <= from_m and setting >= control.least_feed(leg, at, kmh)
  require is_on_course(feed, at, kmh, leg, from_m)

  spec next = machine.next_feed(feed, setting, kmh)
  claim is_on_course(next, at + 1, kmh, leg, from_m)
  claim at < from_m or next >= machine.feed_for(u32(leg.stretch.need_g()), kmh)
}
