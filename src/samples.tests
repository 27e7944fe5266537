// Roads for the other tests to drive on.
import ./route { Distance, SpreadRate, Stretch, Width }

// By default it needs 140 g on each meter.
pub fn road(length_m: Distance, width_cm: Width = 700, salt_g_per_m2: SpreadRate = 20) -> Stretch {
  Stretch { name: "A470", length_m, width_cm, salt_g_per_m2 }
}

// The machine can treat all of these at up to 48 km/h.
pub data Lane { length_m: LaneLength, width_cm: LaneWidth, salt_g_per_m2: LaneRate }
pub type LaneLength = Int where 1 <= it <= 60
pub type LaneWidth = Int where 1 <= it <= 1_000
pub type LaneRate = Int where 1 <= it <= 30
pub type SafeSpeed = Int where 1 <= it <= 48

pub fn Lane.stretch(self) -> Stretch { road(@length_m, @width_cm, @salt_g_per_m2) }
