// Roads and trucks for the other tests.
import json
import ./judge { Tolerance }
import ./record { Cause }
import ./route { Distance, Route, SpreadRate, Stretch, Width }
import ./truck { Load, Truck }

// By default it needs 140 g on each meter.
pub fn road(length_m: Distance, width_cm: Width = 700, salt_g_per_m2: SpreadRate = 20) -> Stretch {
  Stretch { name: "A470", length_m, width_cm, salt_g_per_m2 }
}

pub const lane = road(100, 600, 10)    // 60 g on each meter, at any speed
pub const hill = road(100, 1_000, 40)  // 400 g on each meter, at up to 36 km/h

const storey_arms: [u8] = embed "../routes/storey-arms.json"

pub fn sample_route() -> List<Stretch> { json.decode<List<Stretch>>(storey_arms) }

// The machine can treat all of these at up to 48 km/h.
pub data Lane { length_m: LaneLength, width_cm: LaneWidth, salt_g_per_m2: LaneRate }
pub type LaneLength = Int where 1 <= it <= 60
pub type LaneWidth = Int where 1 <= it <= 1_000
pub type LaneRate = Int where 1 <= it <= 30
pub type SafeSpeed = Int where 1 <= it <= 48

pub fn roads_of(lanes: [Lane]) -> List<Stretch> {
  lanes.map(drawn => road(drawn.length_m, drawn.width_cm, drawn.salt_g_per_m2))
}

// More salt or brine than any test uses up.
pub const plenty: Load = 1_000_000_000

pub fn truck_on(
  stretches: [Stretch],
  salt_g: Load = 1_000_000,
  brine_ml: Load = 0,
  tolerance: Tolerance = 0,
) -> Truck {
  Truck.new(Route.new(stretches), salt_g, brine_ml, tolerance)
}

// The grams on each meter, from this one on.
pub fn doses(truck: Truck, from: Int = 0) -> List<Int> {
  truck.record.meters[from..].map(entry => Int(entry.salt_g))
}

// The causes in order along the road, with each run of the same cause listed once.
pub fn causes(truck: Truck, from: Int = 0) -> List<Cause?> {
  var found = truck.record.meters[from..].map(entry => entry.cause)
  found.dedup()
  found
}
