// The state of the trip, as callers see it.
import json { Json }
import ./forecast { Forecast, supposed_kmh }
import ./truck { Truck }

pub data Status is Json {
  route_m: Int,
  tolerance_percent: Int,
  pass: Int,
  position_m: Int,
  driven_m: Int,  // the road reached, so a meter that two passes drove counts once
  treated_m: Int,
  undertreated_m: Int,
  skipped_m: Int,
  kmh: Int,
  belt_g_per_s: Int,
  spinner_rpm: Int,
  blocked_percent: Int,
  burst_left_m: Int,
  salt_loaded_g: Int,
  salt_spread_g: Int,
  salt_left_g: Int,
  brine_loaded_ml: Int,
  brine_sprayed_ml: Int,
  brine_left_ml: Int,
  salt_needed_g: Int,
  brine_needed_ml: Int,
  salt_will_last: Bool,
  brine_will_last: Bool,
}

pub fn Status.of(truck: Truck) -> Status {
  claim result.treated_m + result.undertreated_m + result.skipped_m == result.driven_m
  claim result.driven_m == truck.record.meters.size
  claim result.treated_m == truck.record.meters.count(entry => entry.verdict() is :treated)
  claim result.skipped_m == truck.record.meters.count(entry => entry.verdict() is :skipped)

  claim result.salt_spread_g + result.salt_left_g == result.salt_loaded_g
  claim result.salt_loaded_g == truck.salt_loaded_g and result.salt_left_g == truck.salt_left_g
  claim result.brine_sprayed_ml + result.brine_left_ml == result.brine_loaded_ml
  claim result.brine_loaded_ml == truck.brine_loaded_ml
  claim result.brine_left_ml == truck.brine_left_ml

  claim result.tolerance_percent == truck.tolerance
  claim result.pass == truck.pass and result.position_m == truck.position
  claim result.kmh == (truck.kmh else 0)

  // Its four answers are a forecast's, so all that Forecast.of claims holds of them too.
  claim Forecast.of(truck, supposed_kmh(truck)) == Forecast {
    kmh: supposed_kmh(truck),
    salt_needed_g: result.salt_needed_g,
    brine_needed_ml: result.brine_needed_ml,
    salt_will_last: result.salt_will_last,
    brine_will_last: result.brine_will_last,
  }

  outlook = Forecast.of(truck, supposed_kmh(truck))
  tally = truck.record.tally
  Status {
    route_m: truck.route.length_m,
    tolerance_percent: truck.tolerance,
    pass: truck.pass,
    position_m: truck.position,
    driven_m: truck.record.reached_m(),
    treated_m: tally.treated_m,
    undertreated_m: tally.undertreated_m,
    skipped_m: tally.skipped_m,
    kmh: if truck.kmh is some(kmh) { kmh } else { 0 },
    belt_g_per_s: truck.feed,
    spinner_rpm: truck.rpm,
    blocked_percent: truck.blockage,
    burst_left_m: truck.burst_left_m(),
    salt_loaded_g: truck.salt_loaded_g,
    salt_spread_g: truck.record.salt_g,
    salt_left_g: truck.salt_left_g,
    brine_loaded_ml: truck.brine_loaded_ml,
    brine_sprayed_ml: truck.record.brine_ml,
    brine_left_ml: truck.brine_left_ml,
    salt_needed_g: outlook.salt_needed_g,
    brine_needed_ml: outlook.brine_needed_ml,
    salt_will_last: outlook.salt_will_last,
    brine_will_last: outlook.brine_will_last,
  }
}
