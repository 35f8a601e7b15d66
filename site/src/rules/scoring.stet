// Scores a check by how many suspects it rules out, averaged over whichever of them might be the
// fault. So a long shot that happens to come off earns no more than one that doesn't.
import ./checks { Check }
import ./faults { Fault }

pub const full_marks = 100

pub table Rating | label: Str {
  sharp          | "Sharp"
  fair           | "Fair"
  narrow         | "Narrow"
  wasted         | "Wasted"
}

pub table rating_of(points: Int) -> Rating {
  0       => :wasted
  1..=59  => :narrow
  60..=89 => :fair
  else    => :sharp
}

// The suspects that the check rules out, added up over each of them being the fault.
fn power(check: Check, suspects: [Fault]) -> Int {
  suspects.sum(fault => suspects.count(other => check.tells_apart(fault, other)))
}

// The check that rules out the most. Of equals it's the first, which puts a question to the caller
// before a test, and a test before the meter.
pub fn best_check(suspects: [Fault]) -> Check {
  claim every check in Check.all { power(check, suspects) <= power(result, suspects) }

  Check.all.min_by(check => -power(check, suspects)) else panic("there are no checks")
}

// The check's power as a percentage of the best one's, rounded up.
pub fn points_for(check: Check, suspects: [Fault]) -> Int {
  claim 0 <= result <= 100
  claim (result == 0) == every fault in suspects {
    every other in suspects { not check.tells_apart(fault, other) }
  }

  own = power(check, suspects)
  if own == 0 { return 0 }
  (full_marks * own).ceil_div(power(best_check(suspects), suspects))
}
