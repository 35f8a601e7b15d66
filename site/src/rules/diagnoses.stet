// How a case is judged once a part has been named.
import json { Json }
import ./cases { Case }
import ./checks { reading_of }
import ./evidence { Finding }
import ./faults { Fault, can_cause }
import ./mechanism { Washer }

pub data Diagnosis { case: Case, named: Fault }

pub Diagnosis is Json

pub table Verdict | label: Str {
  proved          | "Proved"
  lucky           | "Lucky guess"
  hasty           | "Wrong guess"
  misread         | "Misread"
}

pub spec fn is_settled(case: Case) -> Bool {
  every other: Fault {
    other == case.fault
      or not can_cause(case.symptom, other)
      or any check in case.checks { reading_of(check, other) != reading_of(check, case.fault) }
  }
}

// Whether a machine with this fault would have brought the same call, and read the same on each
// check. This asks the model of the machine, and not the lists that the page goes by.
spec fn could_be(fault: Fault, case: Case) -> Bool {
  Washer { broken: fault }.shows(case.symptom) and every check in case.checks {
    Washer { broken: fault }.reads(check) == Washer { broken: case.fault }.reads(check)
  }
}

pub fn Diagnosis.verdict(self) -> Verdict {
  claim (result == :proved) == (@named == @case.fault and is_settled(@case))
  claim (result == :lucky) == (@named == @case.fault and not is_settled(@case))
  claim (result == :misread) == not @case.suspects().has(@named)

  // Nobody is told that she has proved a part while any other in the machine could be to blame.
  claim if result == :proved {
    every fault: Fault { could_be(fault, @case) == (fault == @named) }
  }

  if @named == @case.fault {
    if @is_premature() { :lucky } else { :proved }
  } else {
    if @case.suspects().has(@named) { :hasty } else { :misread }
  }
}

// Whether the part was named while more than one fault still fit.
pub fn Diagnosis.is_premature(self) -> Bool {
  claim result == not is_settled(@case)

  @case.suspects().any(other => other != @case.fault)
}

// The first reading that the named part couldn't have given.
pub fn Diagnosis.overlooked(self) -> Finding? {
  claim result?.check == @case.checks.first_where(
    check => reading_of(check, @named) != reading_of(check, @case.fault)
  )
  claim if result is some(finding) { finding.reading == reading_of(finding.check, @case.fault) }

  @case.findings().first_where(finding => not finding.allows(@named))
}
