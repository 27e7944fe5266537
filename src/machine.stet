// How the belt and the spinner behave. The belt carries salt from the hopper to the spinner, which
// throws it across the road. The truck is simulated a meter at a time, and a meter takes 3.6 s
// divided by the speed in km/h.
import ./promised
import ./route { Stretch, Width }

pub const max_feed = 4_000              // grams a second
pub const max_dose = max_feed * 18 / 5  // from a full belt at 1 km/h
const feed_change_per_second = 1_000
const max_rpm = 1_400
const top_kmh = 200
const salt_g_per_brine_ml = 3

// Each rpm throws the salt 1 cm wider, and the slipstream takes back this many for each km/h.
const slipstream_cm_per_kmh = 4

pub type Speed = Int where 1 <= it <= top_kmh

// How fast the belt runs, in grams a second.
pub type Feed = Int where 0 <= it <= max_feed
pub type Rpm = Int where 0 <= it <= max_rpm

// The grams of salt, or milliliters of brine, that fall on one meter.
pub type Dose = Int where 0 <= it <= max_dose

// How much of the chute between the belt and the spinner is blocked, in percent.
pub type Blockage = Int where 0 <= it <= 100

// Whether a stretch's full weight, in whole grams a meter, is more than the belt can carry.
pub spec fn is_too_fast_for_belt(stretch: Stretch, kmh: Int) -> Bool {
  grams_an_hour = kmh * 1_000 * stretch.need_g()
  grams_an_hour > max_feed * 3_600
}

// The whole grams that the belt carries while the truck drives one meter.
pub fn dose(feed: Feed, kmh: Speed) -> Dose {
  claim result * kmh * 1_000 <= feed * 3_600 < (result + 1) * kmh * 1_000

  feed * 18 / (5 * kmh)
}

// The part of a dose that gets past a blockage. The rest falls back into the hopper.
pub fn past_blockage(carried_g: Dose, blockage: Blockage) -> Dose {
  claim result <= carried_g
  claim 100 * result <= carried_g * (100 - blockage) < 100 * (result + 1)

  carried_g * (100 - blockage) / 100
}

// Whether the belt can get this much salt through the chute while the truck drives one meter.
pub spec fn can_deliver(salt_g: Int, feed: Feed, blockage: Blockage, kmh: Speed) -> Bool {
  100 * salt_g <= dose(feed, kmh) * (100 - blockage)
}

// The milliliters of brine that wet this much salt on its way to the spinner.
pub fn brine_for(salt_g: Size) -> Size { salt_g.ceil_div(salt_g_per_brine_ml) }

// The slowest feed that puts these grams on each meter, or the belt's limit if none does.
pub fn feed_for(grams: u32, kmh: Speed) -> Feed {
  claim result == max_feed or dose(result, kmh) >= grams
  claim result == 0 or dose(result - 1, kmh) < grams

  min((Int(grams) * 5 * kmh).ceil_div(18), max_feed)
}

// How much the feed can rise or fall while the truck drives one meter.
pub fn feed_change_per_meter(kmh: Speed) -> Int {
  claim 18 <= result <= 3_600
  claim result * kmh * 1_000 <= feed_change_per_second * 3_600 < (result + 1) * kmh * 1_000

  feed_change_per_second * 18 / (5 * kmh)
}

// The feed over the next meter. This is the belt's lag: it only moves toward its setting.
pub fn next_feed(feed: Feed, setting: Feed, kmh: Speed) -> Feed {
  claim min(feed, setting) <= result <= max(feed, setting)
  claim (result - feed).abs() == min((setting - feed).abs(), feed_change_per_meter(kmh))

  change = feed_change_per_meter(kmh)
  if setting > feed { min(setting, feed + change) } else { max(setting, feed - change) }
}

// The spinner's setting and what it achieves. The spinner is light, so it doesn't lag.
pub data Throw { rpm: Rpm, width_cm: Width }

// Throws salt across exactly this width, or as much of it as the spinner can at this speed.
pub fn throw_for(width_cm: Width, kmh: Speed) -> Throw {
  claim result.width_cm == width_cm or (result.width_cm < width_cm and result.rpm == max_rpm)

  slipstream_cm = slipstream_cm_per_kmh * kmh
  rpm = min(width_cm + slipstream_cm, max_rpm)
  Throw { rpm, width_cm: rpm - slipstream_cm }
}

// Whether the spinner falls short of this width at every speed.
pub fn is_too_wide(width_cm: Width) -> Bool {
  claim result == every kmh: Speed { throw_for(width_cm, kmh).width_cm < width_cm }

  throw_for(width_cm, 1).width_cm < width_cm
}

// The highest speed at which the machine can treat a stretch, or 0 if there's none.
pub fn max_kmh(stretch: Stretch) -> Int {
  claim 0 <= result <= promised.top_kmh
  claim every kmh: Speed { can_treat(stretch, kmh) == (kmh <= result) }

  belt_kmh = max_dose / stretch.need_g()
  spinner_kmh = max(max_rpm - stretch.width_cm, 0) / slipstream_cm_per_kmh
  min(min(belt_kmh, spinner_kmh), top_kmh)
}

// Whether the belt's limit gives a stretch its weight at this speed, and the spinner its width.
spec fn can_treat(stretch: Stretch, kmh: Speed) -> Bool {
  100 * dose(max_feed, kmh) >= stretch.width_cm * stretch.salt_g_per_m2
    and throw_for(stretch.width_cm, kmh).width_cm == stretch.width_cm
}

// How far ahead of a meter of this stretch a truck has to set off, at the stretch's top speed, for
// its belt to give that meter its full weight. The belt gains on the meter itself too.
pub fn run_up_m(stretch: Stretch) -> Size {
  // It's enough at that speed and at any lower one, and a meter less wouldn't be at that speed.
  claim every kmh: Speed {
    kmh > max_kmh(stretch) or can_reach(stretch, kmh, result + 1)
  }

  claim if Speed.of(max_kmh(stretch)) is some(top) {
    not can_reach(stretch, top, result)
  } else {
    result == 0
  }

  kmh = Speed.of(max_kmh(stretch)) else return 0  // No run-up would help.
  feed_for(u32(stretch.need_g()), kmh).ceil_div(feed_change_per_meter(kmh)) - 1
}

// Whether a belt that starts from rest can be up to a stretch's weight within this many meters.
pub spec fn can_reach(stretch: Stretch, kmh: Speed, meters: Int) -> Bool {
  meters * feed_change_per_meter(kmh) >= feed_for(u32(stretch.need_g()), kmh)
}
