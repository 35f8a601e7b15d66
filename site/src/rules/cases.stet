// One call: a complaint, the fault behind it, the caller, any snag, and what has been done so far.
import json { Json }
import ./callers { Caller, Reach, full_reach }
import ./checks { Check, reading_of }
import ./evidence { Finding, fitting }
import ./faults { Fault, Symptom, can_cause }
import ./purposes { Purpose }

// No reading is stored. Each is worked out from the one fault, so none can disagree with it.
pub type Case {
  pub readonly symptom: Symptom,
  pub readonly fault: Fault,
  // A case that was saved with none is practice, so its debrief gives no reason.
  pub readonly purpose: Purpose = :practice,
  // Every check was on offer in a case that was saved with none.
  pub readonly caller: Caller = :has_meter,
  // One of the caller's own checks, which they can't do on this call.
  pub readonly snag: Check? = none,
  pub readonly checks: List<Check> = [],
  // How many checks had been made when a technician was booked.
  pub readonly booked_after: Int? = none,
  pub readonly was_coached: Bool = false,
  // These are the trainee's own pencil marks, which may be wrong and aren't judged.
  pub readonly crossed_off: List<Fault> = [],
}
  claim can_cause(@symptom, @fault)
  claim @purpose.is_served_by(@symptom, @fault)
  // allow(slow-guard): There are few checks, so a long list soon repeats one.
  claim every later in 0..@checks.size {
    every earlier in 0..later { @checks[earlier] != @checks[later] }
  }
  claim if @snag is some(check) { @caller.can_make(check) }
  claim if @booked_after is some(made) {
    0 <= made <= @checks.size and (@caller != :has_meter or @snag is not none)
  }

  // No reading comes from a check that's snagged or beyond the caller, unless a technician was
  // booked first.
  claim every at, check in @checks {
    (@caller.can_make(check) and @snag != check) or (@booked_after is some(made) and made <= at)
  }
  claim every method {
    @fault == old @fault and @symptom == old @symptom and @purpose == old @purpose
  }
  claim every method { @caller == old @caller and @snag == old @snag }
  claim every method {
    @booked_after == old @booked_after
      or (old @booked_after is none and @booked_after == old @checks.size)
  }
  claim every method {
    if old @was_coached { @was_coached }
  }

pub Case is Json

pub fn Case.new(
  symptom: Symptom,
  fault: Fault,
  purpose: Purpose = :practice,
  caller: Caller = :has_meter,
  snag: Check? = none,
) -> Case {
  require can_cause(symptom, fault) and purpose.is_served_by(symptom, fault)
  require if snag is some(check) { caller.can_make(check) }
  claim result.symptom == symptom and result.fault == fault and result.purpose == purpose
  claim result.checks.is_empty() and result.crossed_off.is_empty() and not result.was_coached
  claim result.caller == caller and result.snag == snag and result.booked_after is none

  Case { symptom, fault, purpose, caller, snag }
}

// What the caller can do on this call, without a technician.
pub fn Case.own_reach(self) -> Reach { Reach { caller: @caller, snag: @snag } }

// Which checks were on offer once this many had been made.
pub fn Case.reach_after(self, made: Int) -> Reach {
  if @booked_after is some(booked) and booked <= made { full_reach } else { @own_reach() }
}

// Which checks are on offer now.
pub fn Case.reach(self) -> Reach { @reach_after(@checks.size) }

pub fn Case.offers(self, check: Check) -> Bool {
  claim result == ((@caller.can_make(check) and @snag != check) or @booked_after is not none)

  @reach().can_make(check)
}

pub fn Case.can_book(self) -> Bool {
  claim result == any check: Check { not @offers(check) }

  @reach() != full_reach
}

pub fn Case.book_visit(edit self) {
  claim @booked_after == if old @can_book() { some(@checks.size) } else { old @booked_after }
  claim every check: Check { @offers(check) }

  if @can_book() { @booked_after = @checks.size }
}

// A check that's asked for twice, as by a double click, is made once.
pub fn Case.make(edit self, check: Check) {
  spec is_made = old @offers(check) and not old @checks.has(check)
  claim @checks == if is_made { old @checks + [check] } else { old @checks }

  if @offers(check) and not @checks.has(check) { @checks.push(check) }
}

// Help that has been seen can't be unseen, so this lasts for the rest of the case.
pub fn Case.mark_coached(edit self) { @was_coached = true }

pub fn Case.toggle_crossed_off(edit self, suspect: Fault) {
  claim every fault: Fault {
    @crossed_off.has(fault) == (old @crossed_off.has(fault) != (fault == suspect))
  }

  if @crossed_off.has(suspect) {
    @crossed_off.retain(other => other != suspect)
  } else {
    @crossed_off.push(suspect)
  }
}

pub fn Case.findings(self) -> List<Finding> {
  claim result.map(finding => finding.check) == @checks
  claim every finding in result { finding.reading == reading_of(finding.check, @fault) }

  @checks.map(check => Finding { check, reading: reading_of(check, @fault) })
}

// The faults that still fit.
pub fn Case.suspects(self) -> List<Fault> {
  claim every other: Fault {
    result.has(other)
      == (can_cause(@symptom, other)
        and every check in @checks { reading_of(check, other) == reading_of(check, @fault) })
  }

  // The trainee is never told to rule out the real fault.
  claim result.has(@fault)

  fitting(@symptom, @findings())
}

// The trainee is never stuck: while another fault fits, a check that she hasn't made rules it out.
// It's on offer, or else she can book a technician, who puts every check on offer.
pub proof fn can_always_be_solved(case: Case, other: Fault) {
  claim if other != case.fault and case.suspects().has(other) {
    any check in Check.all {
      not case.checks.has(check)
        and check.tells_apart(case.fault, other)
        and (case.offers(check) or case.can_book())
    }
  }

  checks.faults_can_be_told_apart(case.fault, other)
}
