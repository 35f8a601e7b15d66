// What the coach would do next.
import ./cases { Case }
import ./checks { Check, reading_of }
import ./diagnoses { is_settled }
import ./scoring { best_check, points_for }
import ./visits { Visit }

pub type Advice = make(Check) | book_visit

// A visit as soon as one would be justified, and otherwise the best check on offer.
pub fn advice_for(case: Case) -> Advice? {
  claim (result is none) == is_settled(case)
  claim (result == :book_visit)
    == (case.can_book() and Visit { caller: case.caller, before: case.suspects() }.is_justified())

  // She can always follow it, and is never marked down for that.
  claim if result is some(:make(check)) {
    case.offers(check) and points_for(check, case.suspects(), case.reach()) == 100
  }

  // The check rules something out, whichever suspect is the fault.
  claim if result is some(:make(check)) {
    any other in case.suspects() { reading_of(check, other) != reading_of(check, case.fault) }
  }

  suspects = case.suspects()
  if suspects.all(other => other == case.fault) { return none }
  visit = Visit { caller: case.caller, before: suspects }
  if case.can_book() and visit.is_justified() { return :book_visit }
  :make(best_check(suspects, case.reach()))
}
