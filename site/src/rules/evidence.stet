// What follows from a complaint and some readings. Nothing here knows which fault is hidden, so
// nothing that's built on it can give the answer away.
import ./checks { Check, Reading, reading_of }
import ./faults { Fault, Symptom, can_cause }

pub data Finding { key check: Check, reading: Reading }

pub fn Finding.allows(self, fault: Fault) -> Bool { reading_of(@check, fault) == @reading }

// The faults that explain the complaint and every finding.
pub fn fitting(symptom: Symptom, findings: [Finding]) -> List<Fault> {
  claim every fault: Fault {
    result.has(fault)
      == (can_cause(symptom, fault)
        and every finding in findings { reading_of(finding.check, fault) == finding.reading })
  }

  Fault.all.filter(fault => can_cause(symptom, fault) and findings.all(it => it.allows(fault)))
}
