// The figures that README.md promises, for claims alone. The code keeps its own constants, on
// purpose, so that one slip can't change both a claim and the code that it checks. The belt's limit
// and lag aren't here: the claims share those with machine.stet, and tests check them.

pub const max_load = 1_000_000_000
pub const max_passes = 10
pub const top_kmh = 200
pub const standing_forecast_kmh = 40
pub const salt_g_per_brine_ml = 3
pub const slipstream_cm_per_kmh = 4

// The widest stretch that the spinner covers at any speed.
pub const widest_cm = 1_396
