// One call: a complaint, the fault behind it, and the checks that have been made so far.
import json { Json }
import ./checks { Check, reading_of }
import ./evidence { Finding, fitting }
import ./faults { Fault, Symptom, can_cause }
import ./purposes { Purpose }

// No reading is stored. Each is worked out from the one fault, so none can disagree with it.
pub type Case {
  pub readonly symptom: Symptom,
  pub readonly fault: Fault,
  // A case that was saved with none is practice, so its debrief gives no reason.
  pub readonly purpose: Purpose = :practice,
  pub readonly checks: List<Check> = [],
  pub readonly was_coached: Bool = false,
  // These are the trainee's own pencil marks, which may be wrong and aren't judged.
  pub readonly crossed_off: List<Fault> = [],
}
  claim can_cause(@symptom, @fault)
  claim @purpose.is_served_by(@symptom, @fault)
  // allow(slow-guard): There are few checks, so a long list soon repeats one.
  claim every later in 0..@checks.size {
    every earlier in 0..later { @checks[earlier] != @checks[later] }
  }
  claim every method {
    @fault == old @fault and @symptom == old @symptom and @purpose == old @purpose
  }
  claim every method {
    if old @was_coached { @was_coached }
  }

pub Case is Json

pub fn Case.new(symptom: Symptom, fault: Fault, purpose: Purpose = :practice) -> Case {
  require can_cause(symptom, fault) and purpose.is_served_by(symptom, fault)
  claim result.symptom == symptom and result.fault == fault and result.purpose == purpose
  claim result.checks.is_empty() and result.crossed_off.is_empty() and not result.was_coached

  Case { symptom, fault, purpose }
}

// A check that's asked for twice, as by a double click, is made once.
pub fn Case.make(edit self, check: Check) {
  claim @checks == if old @checks.has(check) { old @checks } else { old @checks + [check] }

  if not @checks.has(check) { @checks.push(check) }
}

// Help that has been seen can't be unseen, so this lasts for the rest of the case.
pub fn Case.mark_coached(edit self) { @was_coached = true }

pub fn Case.toggle_crossed_off(edit self, suspect: Fault) {
  claim every fault: Fault {
    @crossed_off.has(fault) == (old @crossed_off.has(fault) != (fault == suspect))
  }

  if @crossed_off.has(suspect) {
    @crossed_off.retain(other => other != suspect)
  } else {
    @crossed_off.push(suspect)
  }
}

pub fn Case.findings(self) -> List<Finding> {
  claim result.map(finding => finding.check) == @checks
  claim every finding in result { finding.reading == reading_of(finding.check, @fault) }

  @checks.map(check => Finding { check, reading: reading_of(check, @fault) })
}

// The faults that still fit.
pub fn Case.suspects(self) -> List<Fault> {
  claim every other: Fault {
    result.has(other)
      == (can_cause(@symptom, other)
        and every check in @checks { reading_of(check, other) == reading_of(check, @fault) })
  }

  // The trainee is never told to rule out the real fault.
  claim result.has(@fault)

  fitting(@symptom, @findings())
}

// The trainee is never stuck: while another fault fits, a check that's still on offer rules it out.
pub proof fn can_always_be_solved(case: Case, other: Fault) {
  claim if other != case.fault and case.suspects().has(other) {
    any check in Check.all {
      not case.checks.has(check) and check.tells_apart(case.fault, other)
    }
  }

  checks.faults_can_be_told_apart(case.fault, other)
}
