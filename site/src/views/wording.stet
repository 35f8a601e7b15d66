// The sentences that the page builds from a case.
import ../rules/checks { reading_of }
import ../rules/diagnoses { Diagnosis }
import ../rules/faults { Fault }

pub fn list_parts(parts: [Fault]) -> Text {
  nouns = parts.map(part => part.noun())
  if nouns.size <= 1 { return nouns.join("") }
  "{nouns[..nouns.size - 1].join(", ")} and {nouns[nouns.size - 1]}"
}

expect list_parts([:motor]) == "the motor"
expect list_parts([:motor, :belt, :heater]) == "the motor, the drive belt and the heater"

pub fn headline(diagnosis: Diagnosis) -> Text {
  cause = diagnosis.case.fault.noun()
  match diagnosis.verdict() {
    :proved => "It was {cause}, and you proved it."
    :lucky => "It was {cause}, but you guessed."
    :hasty | :misread => "It was {cause}, and you sent {diagnosis.named.noun()}."
  }
}

pub fn explanation(diagnosis: Diagnosis) -> Text {
  named = diagnosis.named
  if diagnosis.overlooked() is some(finding) {
    seen = "“{finding.check.label}” gave “{finding.reading.label}”"
    expected = reading_of(finding.check, named).label
    return "You had ruled out {named.noun()}. {seen}, where that fault gives “{expected}”."
  }

  rivals = diagnosis.case.suspects().filter(fault => fault != named)
  if rivals.is_empty() { return "No other fault fits these readings." }
  "You hadn't ruled out {list_parts(rivals)}."
}
