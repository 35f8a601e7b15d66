// How a case is judged once a part has been named.
import json { Json }
import ./cases { Case }
import ./checks { reading_of }
import ./evidence { Finding }
import ./faults { Fault, can_cause }

pub data Diagnosis { case: Case, named: Fault }

pub Diagnosis is Json

pub table Verdict | label: Str {
  proved          | "Proved"
  lucky           | "Lucky guess"
  hasty           | "Wrong guess"
  misread         | "Misread"
}

pub spec fn is_settled(case: Case) -> Bool {
  every other: Fault {
    other == case.fault
      or not can_cause(case.symptom, other)
      or any check in case.checks { reading_of(check, other) != reading_of(check, case.fault) }
  }
}

pub fn Diagnosis.verdict(self) -> Verdict {
  claim (result == :proved) == (@named == @case.fault and is_settled(@case))
  claim (result == :lucky) == (@named == @case.fault and not is_settled(@case))
  claim (result == :misread) == not @case.suspects().has(@named)

  if @named == @case.fault {
    if @is_premature() { :lucky } else { :proved }
  } else {
    if @case.suspects().has(@named) { :hasty } else { :misread }
  }
}

// Whether the part was named while more than one fault still fit.
pub fn Diagnosis.is_premature(self) -> Bool {
  claim result == not is_settled(@case)

  @case.suspects().any(other => other != @case.fault)
}

// The first reading that the named part couldn't have given.
pub fn Diagnosis.overlooked(self) -> Finding? {
  claim result?.check == @case.checks.first_where(
    check => reading_of(check, @named) != reading_of(check, @case.fault)
  )
  claim if result is some(finding) { finding.reading == reading_of(finding.check, @case.fault) }

  @case.findings().first_where(finding => not finding.allows(@named))
}
