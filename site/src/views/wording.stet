// The sentences that the page builds from a case.
import ../rules/advice { advice_for }
import ../rules/cases { Case }
import ../rules/checks { reading_of }
import ../rules/diagnoses { Diagnosis }
import ../rules/faults { Fault }
import ../rules/progress { standing_after }
import ../rules/purposes { Purpose }
import ../rules/steps { count_wasted, steps_of }
import ../rules/visits { Visit, has_unjustified_visit, provable }

pub fn list_parts(parts: [Fault]) -> Text {
  nouns = parts.map(part => part.noun())
  if nouns.size <= 1 { return nouns.join("") }
  "{nouns[..nouns.size - 1].join(", ")} and {nouns[nouns.size - 1]}"
}

expect list_parts([:motor]) == "the motor"
expect list_parts([:motor, :belt, :heater]) == "the motor, the drive belt and the heater"

pub fn headline(diagnosis: Diagnosis) -> Text {
  cause = diagnosis.case.fault.noun()
  match diagnosis.verdict() {
    :proved => "It was {cause}, and you proved it."
    :lucky => "It was {cause}, but you guessed."
    :hasty | :misread => "It was {cause}, and you sent {diagnosis.named.noun()}."
  }
}

pub fn explanation(diagnosis: Diagnosis) -> Text {
  named = diagnosis.named
  if diagnosis.overlooked() is some(finding) {
    seen = "“{finding.check.label}” gave “{finding.reading.label}”"
    expected = reading_of(finding.check, named).label
    return "You had ruled out {named.noun()}. {seen}, where that fault gives “{expected}”."
  }

  rivals = diagnosis.case.suspects().filter(fault => fault != named)
  next = match advice_for(diagnosis.case) {
    none => return "No other suspect fits these readings."
    some(:make(check)) => "A good next check was “{check.label}”."
    some(:book_visit) => "A good next step was to book a technician."
  }

  "The evidence also fit {list_parts(rivals)}. {next}"
}

// What the diagnosis means for the trainee's progress.
pub fn consequence(diagnosis: Diagnosis) -> Text {
  match standing_after(diagnosis) {
    :mastered if diagnosis.case.booked_after is none =>
      "That's mastery: no coach, and no check wasted."
    :mastered => "That's mastery: no coach, no check wasted, and a justified visit."
    :proved => obstacles(diagnosis.case).join(" ")
    _ if diagnosis.verdict() == :lucky => "A right guess isn't mastery, so this fault will be back."
    else => "The caller gets the wrong spare, and this fault will be back."
  }
}

// What kept a proof from being mastery. An unjustified visit is named whatever else did.
fn obstacles(case: Case) -> List<Text> {
  var said = List<Text>()
  if has_unjustified_visit(case) {
    said.push("The unjustified visit stood in the way of mastery.")
  }

  if case.was_coached {
    said.push("To master this fault, prove it without the coach.")
  } else if count_wasted(steps_of(case)) > 0 {
    said.push("To master this fault, prove it without wasting a check.")
  }

  said
}

// This is only said afterward, since it names faults that still fit.
pub fn why_judged(visit: Visit) -> Text {
  if visit.is_justified() {
    return "The caller could have proved none of the faults that still fit."
  }

  if visit.before.size == 1 { return "The fault was already proved." }
  "The caller could still have proved {list_parts(provable(visit.before, visit.reach))}."
}

// This is only said afterward, since it would narrow the suspects.
pub fn why_dealt(purpose: Purpose) -> Text? {
  match purpose {
    :review(fault) => "You had misjudged {fault.noun()}, so it came back."
    :lookalike(part) => "You had been favoring {part.noun()}, so this case only looked like it."
    :practice => none
  }
}
