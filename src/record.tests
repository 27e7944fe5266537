// A record of one meter, whose passes each gave it this salt, for this cause.
fn record_of(passes: [(u16, Cause?)]) -> Record {
  var record = Record.new()
  for i, (salt_g, cause) in passes {
    record.add(Entry { at: 0, pass: u8(i + 1), kmh: 36, salt_g, brine_ml: 1, width_cm: 700, cause })
  }

  record
}

test "a better pass replaces a meter's verdict, and the meter is still counted once" {
  expect record_of([(0, :blocked), (70, :blocked)]).tally == Tally { undertreated_m: 1 }
  expect record_of([(each(0, 70), :blocked), (140, none)]).tally == Tally { treated_m: 1 }
}

test "a worse pass is logged, but changes neither the verdict nor its cause" {
  record = record_of([(70, :belt_lagging), (0, :hopper_empty)])
  expect record.log.map(entry => entry.cause) == [:belt_lagging, :hopper_empty]
  expect record.meters == [record.log[0]]
  expect record.tally == Tally { undertreated_m: 1 }
}

test "the cause comes from the latest pass with the best verdict, even if it gave less salt" {
  expect record_of([(70, :blocked), (10, :belt_lagging), (0, :blocked)]).meters[0].pass == 2
  expect record_of([(0, :blocked), (0, :hopper_empty)]).meters[0].cause == :hopper_empty
}

test "the totals count every pass, though the salt never adds up to a treatment" {
  record =
    record_of([(100, :blocked), (100, :blocked), (0, :blocked), (140, :too_fast_for_spinner)])
  expect (record.salt_g, record.salt_between_g(0, 1), record.brine_ml) == (340, 340, 4)
  expect not record.is_treated(0)
}
