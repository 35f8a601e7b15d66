// Replays a case one check at a time, to say what each achieved.
import ./advice { advice_for }
import ./callers { Reach, full_reach }
import ./cases { Case }
import ./checks { Check, Reading, reading_of }
import ./evidence { fitting }
import ./faults { Fault }
import ./scoring { Rating, points_for, rating_of }

// `before` has the faults that still fit when the check was chosen, and `reach` says which checks
// were then on offer.
pub type Step {
  pub readonly key check: Check,
  pub readonly reading: Reading,
  pub readonly before: List<Fault>,
  pub readonly reach: Reach,
}
  claim any fault in @before { reading_of(@check, fault) == @reading }
  claim @before.size <= Fault.all.size
  claim @reach.can_make(@check)

pub fn Step.ruled_out(self) -> List<Fault> {
  claim every fault: Fault {
    result.has(fault) == (@before.has(fault) and reading_of(@check, fault) != @reading)
  }

  @before.filter(fault => reading_of(@check, fault) != @reading)
}

pub fn Step.points(self) -> Int { points_for(@check, @before, @reach) }

pub fn Step.rating(self) -> Rating {
  claim (result == :sharp) == (points_for(@check, @before, @reach) >= 90)
  claim (result == :fair) == (60 <= points_for(@check, @before, @reach) < 90)
  claim (result == :wasted) == @ruled_out().is_empty()

  // Nobody is flagged for bad luck, since a wasted check had only one reading to give.
  claim if result == :wasted {
    every fault in @before { reading_of(@check, fault) == @reading }
  }

  rating_of(@points())
}

pub fn steps_of(case: Case) -> List<Step> {
  claim result.size == case.checks.size
  claim every at, step in result {
    step.check == case.checks[at] and step.reading == reading_of(step.check, case.fault)
  }

  // A check is judged on what was known when it was chosen.
  claim every at, step in result { step.before == fitting(case.symptom, case.findings()[..at]) }

  // It's set against the caller's checks less the snag, unless a technician was booked before it.
  claim every at, step in result {
    step.reach
      == if case.booked_after is some(made) and made <= at {
        full_reach
      } else {
        Reach { caller: case.caller, snag: case.snag }
      }
  }

  findings = case.findings()
  List.filled_by(findings.size, at => Step {
    check: findings[at].check,
    reading: findings[at].reading,
    before: fitting(case.symptom, findings[..at]),
    reach: case.reach_after(at),
  })
}

pub fn count_wasted(steps: [Step]) -> Int {
  claim result == steps.count(step => step.ruled_out().is_empty())

  steps.count(step => step.rating() == :wasted)
}

// The mean of the steps' points, rounded down.
pub fn average_points(steps: [Step]) -> Int? {
  if steps.is_empty() { return none }
  steps.sum(step => step.points()) / steps.size
}

// The same case, as it goes for someone who always follows the coach.
pub fn worked_example(case: Case) -> Case {
  claim result.caller == case.caller and result.snag == case.snag

  var example = Case(case.symptom, case.fault, caller: case.caller, snag: case.snag)
  while advice_for(example) is some(advice) {
    match advice {
      :make(check) => example.make(check)
      :book_visit => example.book_visit()
    }
  }

  example
}
