// What follows from a complaint and some readings. Nothing here knows which fault is hidden, so
// nothing that's built on it can give the answer away.
import ./checks { Check, Reading, reading_of }
import ./faults { Fault, Symptom, can_cause }

pub data Finding { key check: Check, reading: Reading }

pub fn Finding.allows(self, fault: Fault) -> Bool { reading_of(@check, fault) == @reading }

// The faults that explain the complaint and every finding.
pub fn fitting(symptom: Symptom, findings: [Finding]) -> List<Fault> {
  claim result.size <= Fault.all.size
  claim every fault: Fault {
    result.has(fault)
      == (can_cause(symptom, fault)
        and every finding in findings { reading_of(finding.check, fault) == finding.reading })
  }

  Fault.all.filter(fault => can_cause(symptom, fault) and findings.all(it => it.allows(fault)))
}

// One way that a check could turn out, and the suspects that would then be left.
pub data Outcome { key reading: Reading, suspects: List<Fault> }

pub fn outcomes(check: Check, suspects: [Fault]) -> List<Outcome> {
  var groups = Map<Reading, List<Fault>>()
  for fault in suspects {
    groups.get_or_insert(reading_of(check, fault), []).push(fault)
  }

  groups.map((reading, group) => Outcome { reading, suspects: group })
}

test "every suspect is in one outcome, under its own reading" {
  for check in Check.all {
    groups = outcomes(check, Fault.all)
    expect groups.flat_map(group => group.suspects).sorted_by(it => it.number()) == Fault.all
    expect groups.all(group => group.suspects.all(it => reading_of(check, it) == group.reading))
  }
}

test "a check sorts the suspects by what each would read" {
  expect outcomes(:pump_sound, Symptom.no_drain.suspects()) == [
    Outcome { reading: :hums, suspects: [:air_tube, :drain_hose] },
    Outcome { reading: :rattles, suspects: [:filter, :pump] },
    Outcome { reading: :silent, suspects: [:board] },
  ]
}
