// Decides where to set the belt.
import ./machine { Feed, Speed }
import ./route { Position, Route, Stretch }

const burst_factor = 2

// The grams that the controller aims to put on a meter of a stretch. A burst covers the meters
// before `burst_end`.
pub fn aim_g(stretch: Stretch, meter: Position, burst_end: Position) -> u32 {
  claim result >= stretch.need_g()

  u32(if meter < burst_end { burst_factor * stretch.need_g() } else { stretch.need_g() })
}

// The belt's setting for a meter of the leg at `index`.
pub fn belt_setting(
  route: Route,
  index: Size,
  meter: Position,
  burst_end: Position,
  kmh: Speed,
) -> Feed {
  require index < route.legs.size

  machine.feed_for(aim_g(route.legs[index].stretch, meter, burst_end), kmh)
}
