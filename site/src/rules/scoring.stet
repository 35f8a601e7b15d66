// Scores a check by how many suspects it rules out, averaged over whichever of them might be the
// fault. So a long shot that happens to come off earns no more than one that doesn't.
import ./callers { Reach }
import ./checks { Check, reading_of }
import ./faults { Fault }

pub const full_marks = 100

pub table Rating | label: Str {
  sharp          | "Sharp"
  fair           | "Fair"
  narrow         | "Narrow"
  wasted         | "Wasted"
}

pub table rating_of(points: Int) -> Rating {
  0       => :wasted
  1..=59  => :narrow
  60..=89 => :fair
  else    => :sharp
}

// How many suspects a check rules out on average, times the number of suspects.
spec fn yield_of(check: Check, suspects: [Fault]) -> Int {
  suspects.sum(hidden => suspects.count(it => reading_of(check, it) != reading_of(check, hidden)))
}

// The suspects that the check rules out, added up over each of them being the fault.
fn power(check: Check, suspects: [Fault]) -> Int {
  require suspects.size <= Fault.all.size
  claim never panics
  claim result == yield_of(check, suspects) and 0 <= result <= suspects.size * Fault.all.size

  readings = suspects.map(fault => reading_of(check, fault))
  readings.sum(reading => readings.count(other => other != reading))
}

// The check that rules out the most, of those that `reach` can make. Of equals it's the first,
// which puts a question to the caller before a test, and a test before the meter.
pub fn best_check(suspects: [Fault], reach: Reach) -> Check {
  require suspects.size <= Fault.all.size
  claim never panics
  claim reach.can_make(result)
  claim every check: Check {
    if reach.can_make(check) { yield_of(check, suspects) <= yield_of(result, suspects) }
  }

  offered = Check.all.filter(check => reach.can_make(check))
  prove every check: Check { offered.has(check) == reach.can_make(check) }
  offered.min_by(check => -power(check, suspects)) else panic("no check is on offer")
}

// The check's power as a percentage of that of the best one on offer, rounded up.
pub fn points_for(check: Check, suspects: [Fault], reach: Reach) -> Int {
  require suspects.size <= Fault.all.size and reach.can_make(check)
  claim never panics
  claim 0 <= result <= 100
  claim if result > 0 {
    (result - 1) * yield_of(best_check(suspects, reach), suspects)
      < 100 * yield_of(check, suspects)
      <= result * yield_of(best_check(suspects, reach), suspects)
  }

  claim (result == 0) == every fault in suspects {
    every other in suspects { not check.tells_apart(fault, other) }
  }

  own = power(check, suspects)
  if own == 0 { return 0 }
  (full_marks * own).ceil_div(power(best_check(suspects, reach), suspects))
}
