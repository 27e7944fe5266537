// Decides where to set the belt.
import ./machine { Feed, Speed, max_feed }
import ./route { Leg, Position, Route, Stretch }

const burst_factor = 2

// The grams that the controller aims to put on a meter of a stretch. A burst covers the meters
// before `burst_end`.
pub fn aim_g(stretch: Stretch, at: Position, burst_end: Position) -> u32 {
  claim result >= stretch.need_g()

  u32(if at < burst_end { burst_factor * stretch.need_g() } else { stretch.need_g() })
}

// The slowest that the belt can run over a meter, and still give a leg its weight from there on.
pub spec fn least_feed(leg: Leg, at: Int, kmh: Speed) -> Int {
  machine.feed_for(u32(leg.stretch.need_g()), kmh)
    - max(leg.start - at, 0) * machine.feed_change_per_meter(kmh)
}

// The belt's setting for a meter of the leg at `index`. Since the belt lags, it's sped up ahead of
// a heavier stretch, as late as will still treat that stretch's first meter.
pub fn belt_setting(
  route: Route,
  index: Size,
  at: Position,
  burst_end: Position,
  kmh: Speed,
) -> Feed {
  require index < route.legs.size
  require route.legs[index].start <= at < route.legs[index].end
  claim every i in index..route.legs.size { result >= least_feed(route.legs[i], at, kmh) }

  var setting = machine.feed_for(aim_g(route.legs[index].stretch, at, burst_end), kmh)
  for next in index + 1..route.legs.size {
    invariant every i in index..next { setting >= least_feed(route.legs[i], at, kmh) }

    ahead = route.legs[next]
    gain = (ahead.start - at) * machine.feed_change_per_meter(kmh)
    if setting + gain >= max_feed { break }  // There's time to reach any feed from here on.

    needed = machine.feed_for(aim_g(ahead.stretch, ahead.start, burst_end), kmh)
    setting = max(setting, needed - gain)
  }

  setting
}
