// What a trainee's past diagnoses say about her. A history has the oldest first.
import ./diagnoses { Diagnosis }
import ./faults { Fault }
import ./steps { count_wasted, steps_of }
import ./visits { has_unjustified_visit, visit_of }

// A habit is judged on this many of the latest cases, so that one she has dropped is forgotten.
const habit_span = 12

pub table Standing | label: Str {
  mastered         | "Mastered"
  proved           | "Proved"
  misjudged        | "Misjudged"
  unseen           | "Not met yet"
}

// Where this diagnosis leaves the fault that was hidden.
pub fn standing_after(diagnosis: Diagnosis) -> Standing {
  claim (result == :mastered)
    == (diagnosis.verdict() == :proved
      and not diagnosis.case.was_coached
      and count_wasted(steps_of(diagnosis.case)) == 0
      and (if visit_of(diagnosis.case) is some(visit) { visit.is_justified() }))
  claim (result == :misjudged) == (diagnosis.verdict() != :proved)

  // Nobody masters a fault by making every check in turn.
  claim if result == :mastered {
    every step in steps_of(diagnosis.case) { not step.ruled_out().is_empty() }
  }

  if diagnosis.verdict() != :proved { return :misjudged }
  if diagnosis.case.was_coached or count_wasted(steps_of(diagnosis.case)) > 0 { return :proved }
  if has_unjustified_visit(diagnosis.case) { return :proved }
  :mastered
}

// Only a fault's latest case counts.
pub fn standing_of(fault: Fault, history: [Diagnosis]) -> Standing {
  claim if history.last_where(past => past.case.fault == fault) is some(past) {
    result == standing_after(past)
  }

  claim (result == :unseen) == every past in history { past.case.fault != fault }

  // No guess earns credit, however right it was.
  claim if result is :mastered | :proved {
    any past in history {
      past.named == fault
        and past.case.fault == fault
        and every other in past.case.suspects() { other == fault }
    }
  }

  latest = history.last_where(past => past.case.fault == fault) else return :unseen
  standing_after(latest)
}

pub fn count_standing(standing: Standing, history: [Diagnosis]) -> Int {
  Fault.all.count(fault => standing_of(fault, history) == standing)
}

// The number of the latest case that hid this fault, counting from 0.
pub spec fn last_met(fault: Fault, history: [Diagnosis]) -> Int {
  history.find_last_where(past => past.case.fault == fault) else 0
}

// The misjudged faults, with the one that has waited longest first.
pub fn misjudged(history: [Diagnosis]) -> List<Fault> {
  claim every fault: Fault {
    result.has(fault) == (standing_of(fault, history) == :misjudged)
  }

  claim every later in 0..result.size {
    every earlier in 0..later {
      last_met(result[earlier], history) <= last_met(result[later], history)
    }
  }

  Fault.all
    .filter(fault => standing_of(fault, history) == :misjudged)
    .sorted_by(fault => history.find_last_where(past => past.case.fault == fault) else 0)
}

// Whether she sent this part on a lucky guess, a wrong guess or a misreading.
spec fn leans_toward(past: Diagnosis, part: Fault) -> Bool {
  past.named == part and past.verdict() != :proved
}

spec fn last_twelve(history: [Diagnosis]) -> [Diagnosis] { history[max(0, history.size - 12)..] }

spec fn tally(part: Fault, history: [Diagnosis]) -> Int {
  last_twelve(history).count(past => leans_toward(past, part))
}

spec fn last_leaned(part: Fault, history: [Diagnosis]) -> Int {
  last_twelve(history).find_last_where(past => leans_toward(past, part)) else -1
}

// How many times she sent this part without proof, and then how late the last of those was.
fn pull_of(part: Fault, recent: [Diagnosis]) -> (Int, Int) {
  claim result.0 == recent.count(past => leans_toward(past, part))
  claim result.1 == (recent.find_last_where(past => leans_toward(past, part)) else -1)

  (
    recent.count(past => past.named == part and past.verdict() != :proved),
    recent.find_last_where(past => past.named == part and past.verdict() != :proved) else -1,
  )
}

// The part that she has sent most often of late without proof. Of equals, it's the one that she
// last sent without proof.
pub fn favorite(history: [Diagnosis]) -> Fault? {
  claim (result is none) == every part: Fault { tally(part, history) == 0 }
  claim if result is some(part) {
    every other: Fault { tally(other, history) <= tally(part, history) }
  }

  claim if result is some(part) {
    every other: Fault {
      if tally(other, history) == tally(part, history) {
        last_leaned(other, history) <= last_leaned(part, history)
      }
    }
  }

  // She's never said to favor a part that she proved whenever she sent it.
  claim if result is some(part) {
    any past in history { past.named == part and past.verdict() != :proved }
  }

  recent = history[max(0, history.size - habit_span)..]
  part = try Fault.all.max_by(it => pull_of(it, recent))
  if pull_of(part, recent).0 > 0 { part } else { none }
}

// Sending a part without proof never goes unnoticed.
pub proof fn one_case_makes_a_favorite(history: [Diagnosis]) {
  claim if history.last() is some(past) and past.verdict() != :proved {
    favorite(history) is not none
  }

  prove if history.last() is some(past) and past.verdict() != :proved {
    tally(past.named, history) > 0
  }
}
