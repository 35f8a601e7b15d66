// What a trainee's past diagnoses say about her. A history has the oldest first.
import ./diagnoses { Diagnosis }
import ./faults { Fault }
import ./steps { count_wasted, steps_of }

// A habit is judged on this many of the latest cases, so that one she has dropped is forgotten.
const habit_span = 12

// One guess makes a favorite, and so do two proofs, but one proof doesn't.
const least_pull = 2

pub table Standing | label: Str {
  mastered         | "Mastered"
  proved           | "Proved"
  misjudged        | "Misjudged"
  unseen           | "Not met yet"
}

// Where this diagnosis leaves the fault that was hidden.
pub fn standing_after(diagnosis: Diagnosis) -> Standing {
  claim (result == :mastered)
    == (diagnosis.verdict() == :proved
      and not diagnosis.case.was_coached
      and count_wasted(steps_of(diagnosis.case)) == 0)
  claim (result == :misjudged) == (diagnosis.verdict() != :proved)

  if diagnosis.verdict() != :proved { return :misjudged }
  if diagnosis.case.was_coached or count_wasted(steps_of(diagnosis.case)) > 0 { return :proved }
  :mastered
}

// Only a fault's latest case counts.
pub fn standing_of(fault: Fault, history: [Diagnosis]) -> Standing {
  claim if history.last_where(past => past.case.fault == fault) is some(past) {
    result == standing_after(past)
  }

  // No guess earns credit, however right it was.
  claim if result is :mastered | :proved {
    any past in history {
      past.named == fault
        and past.case.fault == fault
        and every other in past.case.suspects() { other == fault }
    }
  }

  latest = history.last_where(past => past.case.fault == fault) else return :unseen
  standing_after(latest)
}

pub fn count_standing(standing: Standing, history: [Diagnosis]) -> Int {
  Fault.all.count(fault => standing_of(fault, history) == standing)
}

// The misjudged faults, with the one that has waited longest first.
pub fn misjudged(history: [Diagnosis]) -> List<Fault> {
  claim every fault: Fault {
    result.has(fault) == (standing_of(fault, history) == :misjudged)
  }

  Fault.all
    .filter(fault => standing_of(fault, history) == :misjudged)
    .sorted_by(fault => history.find_last_where(past => past.case.fault == fault) else 0)
}

// How strongly she has been drawn to a part. Naming it without proof counts double.
fn pull_of(part: Fault, recent: [Diagnosis]) -> Int {
  recent.count(past => past.named == part)
    + recent.count(past => past.named == part and past.verdict() != :proved)
}

// The part that has drawn her most of late. Of equals, it's the one that she named last.
pub fn favorite(history: [Diagnosis]) -> Fault? {
  recent = history[max(0, history.size - habit_span)..]
  named = recent.reversed().map(past => past.named)
  part = try named.min_by(it => -pull_of(it, recent))
  if pull_of(part, recent) >= least_pull { part } else { none }
}
