// What the coach would do next.
import ./callers { Reach }
import ./cases { Case }
import ./checks { Check, reading_of }
import ./diagnoses { is_settled }
import ./faults { Fault }
import ./scoring { best_check, points_for }
import ./visits { Visit, are_twins }

pub type Advice = make(Check) | book_visit

// A visit as soon as one would be justified, and otherwise the best check on offer.
pub fn advice_for(case: Case) -> Advice? {
  claim (result is none) == is_settled(case)
  claim (result == :book_visit)
    == (case.can_book()
      and Visit { reach: case.own_reach(), before: case.suspects() }.is_justified())

  // She can always follow it, and is never marked down for that.
  claim if result is some(:make(check)) {
    case.offers(check) and points_for(check, case.suspects(), case.reach()) == 100
  }

  // The check rules something out, whichever suspect is the fault.
  claim if result is some(:make(check)) {
    any other in case.suspects() { reading_of(check, other) != reading_of(check, case.fault) }
  }

  suspects = case.suspects()
  if suspects.all(other => other == case.fault) { return none }
  visit = Visit { reach: case.own_reach(), before: suspects }
  if case.can_book() and visit.is_justified() { return :book_visit }
  proof the_best_check_is_of_use(suspects, case.reach())
  :make(best_check(suspects, case.reach()))
}

// Unless a visit would be justified, some suspect has no twin, so a check on offer tells it from
// the rest.
proof fn the_best_check_is_of_use(suspects: [Fault], reach: Reach) {
  require suspects.size <= Fault.all.size
  require any one in suspects {
    any other in suspects { one != other and not are_twins(one, other, reach) }
  }

  claim points_for(best_check(suspects, reach), suspects, reach) == 100

  // That check scores, so the best one does too.
  prove any check: Check {
    reach.can_make(check) and points_for(check, suspects, reach) > 0
  }
}
