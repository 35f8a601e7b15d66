// Draws the check that a caller can't do on one call. Nothing here is given the hidden fault, the
// history or the reason for the case, so a snag can't give any of them away.
import ./callers { Caller }
import ./checks { Check, reading_of }
import ./draws { Draw }
import ./faults { Fault, Symptom, can_cause }

// Whether the caller could otherwise do this check, and it wouldn't be wasted as the first.
pub spec fn may_snag(check: Check, symptom: Symptom, caller: Caller) -> Bool {
  caller.can_make(check) and any one: Fault {
    any other: Fault {
      can_cause(symptom, one)
        and can_cause(symptom, other)
        and reading_of(check, one) != reading_of(check, other)
    }
  }
}

pub fn possible_snags(symptom: Symptom, caller: Caller) -> List<Check> {
  claim every check: Check { result.has(check) == may_snag(check, symptom, caller) }
  claim result.size > 0

  suspects = symptom.suspects()
  Check.all.filter(
    check => caller.can_make(check)
      and suspects.any(one => suspects.any(other => check.tells_apart(one, other)))
  )
}

pub fn has_snag(seed: Int) -> Bool {
  var rng = Draw.whether_snagged.stream(seed)
  rng.below(2) == 0
}

pub fn snag_of(symptom: Symptom, caller: Caller, seed: Int) -> Check? {
  claim (result is not none) == has_snag(seed)
  claim if result is some(check) { may_snag(check, symptom, caller) }

  if not has_snag(seed) { return none }
  choices = possible_snags(symptom, caller)
  var rng = Draw.snagged_check.stream(seed)
  choices[rng.below(choices.size)]
}

test "a snag is on a check that the caller could do, and that would rule something out" {
  expect possible_snags(:no_fill, :looks) == [:lock_click, :water_marks, :bucket]
  expect possible_snags(:no_drain, :runs_tests) == [
    :lock_click, :water_marks, :open_filter, :soap_drawer, :fill_test, :pump_sound, :spin_test,
    :heat_test, :level_readout,
  ]
}
