// Roads for the other tests to drive on.
import ./route { Distance, SpreadRate, Stretch, Width }

// By default it needs 140 g on each meter.
pub fn road(length_m: Distance, width_cm: Width = 700, salt_g_per_m2: SpreadRate = 20) -> Stretch {
  Stretch { name: "A470", length_m, width_cm, salt_g_per_m2 }
}
