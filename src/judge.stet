// How one pass over one meter is judged: whether it treated the meter, and if not, why.
import ./machine { Blockage, Dose, Speed, is_too_fast_for_belt, max_feed }
import ./promised
import ./record { Cause, Entry }
import ./route { Stretch, Width }

// How far a meter's salt may fall short of what it needs and still be enough, in percent.
pub type Tolerance = Int where 0 <= it <= 20

// What fell on a meter, and how the truck came to it.
pub data Delivery { salt_g: Dose, width_cm: Width, kmh: Speed, hopper_g: Size, blockage: Blockage }

// Returns why a delivery didn't treat its meter, or none if it did.
pub fn cause_of(delivery: Delivery, stretch: Stretch, tolerance: Tolerance) -> Cause? {
  need_g = stretch.need_g()

  // A meter that's driven too fast for the belt is never treated, even within the tolerance.
  is_too_fast = machine.dose(max_feed, delivery.kmh) < need_g

  if 100 * delivery.salt_g < (100 - tolerance) * need_g {
    if delivery.hopper_g < need_g { return :hopper_empty }
    if delivery.blockage > 0 { return :blocked }
    return if is_too_fast { :too_fast_for_belt } else { :belt_lagging }
  }

  if delivery.width_cm < stretch.width_cm {
    if machine.is_too_wide(stretch.width_cm) { return :too_wide_for_spinner }
    return :too_fast_for_spinner
  }

  if is_too_fast { :too_fast_for_belt } else { none }
}

// The specs below are apart from `cause_of` on purpose. The verdict and the cause each have two.
// The `has_right_` one states the rule exactly. The `has_harmless_` one says what a driver must
// never be told, without looking at the rule, so it would catch a mistake in the rule itself.

// The three that can be told from an entry alone, and so hold of the whole log. The fourth,
// `has_right_cause`, needs the hopper and the chute as they were, so it's claimed of each meter as
// it's driven.
pub spec fn is_fairly_judged(entry: Entry, stretch: Stretch, tolerance: Tolerance) -> Bool {
  has_right_verdict(entry, stretch, tolerance)
    and has_harmless_verdict(entry, stretch)
    and has_harmless_cause(entry, stretch, tolerance)
}

spec fn has_right_verdict(entry: Entry, stretch: Stretch, tolerance: Tolerance) -> Bool {
  (entry.verdict() is :treated) == counts_as_treated(entry, stretch, tolerance)
    and (entry.verdict() is :skipped) == (entry.salt_g == 0)
}

pub spec fn counts_as_treated(entry: Entry, stretch: Stretch, tolerance: Tolerance) -> Bool {
  got_enough_salt(entry, stretch, tolerance)
    and entry.width_cm == stretch.width_cm
    and not is_too_fast_for_belt(stretch, entry.kmh)
}

spec fn got_enough_salt(entry: Entry, stretch: Stretch, tolerance: Tolerance) -> Bool {
  100 * entry.salt_g >= (100 - tolerance) * stretch.need_g()
}

// No tolerance hides a meter that lacks over a fifth of the route's weight, or sends a truck back
// for one that got all of it across the full width.
spec fn has_harmless_verdict(entry: Entry, stretch: Stretch) -> Bool {
  asked_cg = stretch.width_cm * stretch.salt_g_per_m2  // in hundredths of a gram
  if entry.verdict() is :treated {
    5 * 100 * entry.salt_g >= 4 * asked_cg
  } else {
    100 * entry.salt_g < asked_cg or entry.width_cm < stretch.width_cm
  }
}

// The cause was true of the truck that came to the meter, and no cause that comes before it was.
pub spec fn has_right_cause(
  entry: Entry,
  stretch: Stretch,
  tolerance: Tolerance,
  hopper_g: Int,
  blockage: Blockage,
) -> Bool {
  has_enough = got_enough_salt(entry, stretch, tolerance)
  is_narrow = entry.width_cm < stretch.width_cm
  is_empty = hopper_g < stretch.need_g()
  is_blocked = blockage > 0
  is_too_fast = is_too_fast_for_belt(stretch, entry.kmh)

  cause = entry.cause else return has_enough and not is_too_fast and entry.salt_g <= hopper_g
  match cause {
    :hopper_empty => not has_enough and is_empty
    :blocked => not has_enough and not is_empty and is_blocked
    :too_fast_for_belt if has_enough => is_too_fast and not is_narrow
    :too_fast_for_belt => not (is_empty or is_blocked) and is_too_fast
    :belt_lagging => not (has_enough or is_empty or is_blocked or is_too_fast)
    :too_fast_for_spinner => has_enough and is_narrow and stretch.width_cm <= promised.widest_cm
    :too_wide_for_spinner => has_enough and is_narrow and stretch.width_cm > promised.widest_cm
  }
}

// A cause never sends a driver to mend what wasn't wrong. More salt is no help to a meter that got
// enough, so the hopper, the chute and the belt's lag are blamed only for one that didn't. And
// the truck is too fast for the spinner only where some speed would do.
spec fn has_harmless_cause(entry: Entry, stretch: Stretch, tolerance: Tolerance) -> Bool {
  cause = entry.cause else return true
  match cause {
    :hopper_empty | :blocked | :belt_lagging => not got_enough_salt(entry, stretch, tolerance)
    :too_fast_for_belt => is_too_fast_for_belt(stretch, entry.kmh)
    :too_fast_for_spinner => entry.width_cm < stretch.width_cm and machine.max_kmh(stretch) > 0
    :too_wide_for_spinner => machine.max_kmh(stretch) == 0
  }
}
