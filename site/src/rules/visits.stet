// Judges a technician's visit by whether the caller could have done without one.
import ./callers { Reach }
import ./cases { Case }
import ./checks { Check, reading_of }
import ./evidence { fitting }
import ./faults { Fault, can_cause }
import ./mechanism { Washer }

// Two faults that read the same on all that the caller can do on this call.
pub spec fn are_twins(one: Fault, other: Fault, reach: Reach) -> Bool {
  one != other and every check: Check {
    if reach.can_make(check) { reading_of(check, one) == reading_of(check, other) }
  }
}

// The suspects that the caller's checks could tell from all the others.
pub fn provable(suspects: [Fault], reach: Reach) -> List<Fault> {
  claim every fault: Fault {
    result.has(fault)
      == (suspects.has(fault) and every other in suspects { not are_twins(fault, other, reach) })
  }

  suspects.filter(fault => suspects.all(other => other == fault or can_tell(reach, fault, other)))
}

fn can_tell(reach: Reach, one: Fault, other: Fault) -> Bool {
  Check.all.any(check => reach.can_make(check) and check.tells_apart(one, other))
}

// `before` has the faults that still fit when it was booked. The hidden fault is left out of this,
// so a visit can't be judged by it.
pub data Visit { reach: Reach, before: List<Fault> }

pub fn Visit.is_justified(self) -> Bool {
  claim result == every fault in @before {
    any other in @before { are_twins(fault, other, @reach) }
  }

  claim if @before.size == 1 { not result }

  found = provable(@before, @reach)
  prove if found.size > 0 { found.has(found[0]) }
  found.is_empty()
}

pub fn Visit.judgment(self) -> Text {
  if @is_justified() { "Justified" } else { "Unjustified" }
}

pub fn visit_of(case: Case) -> Visit? {
  claim (result is none) == (case.booked_after is none)

  // Nothing that's found after the booking counts.
  claim if result is some(visit) and case.booked_after is some(made) {
    visit.reach == Reach { caller: case.caller, snag: case.snag } and every other: Fault {
      visit.before.has(other)
        == (can_cause(case.symptom, other) and every at in 0..made {
          reading_of(case.checks[at], other) == reading_of(case.checks[at], case.fault)
        })
    }
  }

  made = try case.booked_after
  Visit { reach: case.own_reach(), before: fitting(case.symptom, case.findings()[..made]) }
}

pub fn has_unjustified_visit(case: Case) -> Bool {
  visit_of(case) is some(visit) and not visit.is_justified()
}

// A visit is never called justified when the caller could have proved the hidden fault. By the
// model of the machine, some other fault would have brought the same call and read the same on all
// that the caller can do on this call.
pub proof fn a_justified_visit_was_needed(case: Case) {
  claim if visit_of(case) is some(visit) and visit.is_justified() {
    any other: Fault {
      other != case.fault and Washer { broken: other }.shows(case.symptom) and every check: Check {
        if case.caller.can_make(check) and case.snag != check {
          Washer { broken: other }.reads(check) == Washer { broken: case.fault }.reads(check)
        }
      }
    }
  }

  visit = visit_of(case) else return
  if not visit.is_justified() { return }
  prove visit.before.has(case.fault)
  twin =
    visit.before.first_where(other => are_twins(case.fault, other, case.own_reach())) else never
  faults.complaints_follow_the_mechanism(case.symptom, twin)
  prove every check: Check {
    if case.caller.can_make(check) and case.snag != check {
      Washer { broken: twin }.reads(check) == Washer { broken: case.fault }.reads(check)
    }
  } by {
    checks.readings_follow_the_mechanism(check, twin)
    checks.readings_follow_the_mechanism(check, case.fault)
  }
}
