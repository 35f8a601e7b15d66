// A trainee's whole drill, which is the one value that the page saves.
import json { Json }
import ./cases { Case }
import ./checks { Check }
import ./diagnoses { Diagnosis }
import ./faults { Fault }
import ./progress { standing_of }
import ./schedule { deal, has_true_reason }

pub type Drill {
  pub readonly history: List<Diagnosis> = [],
  // This is none between naming a part and taking the next call.
  pub readonly open: Case?,
  pub readonly has_coach: Bool = true,
}
  claim @open is not none or not @history.is_empty()
  claim every method { keeps_its_word(old self, self) }
  claim every method {
    if admits_its_help(old self) { admits_its_help(self) }
  }
  claim every method {
    if old @open is none and @open is some(case) { has_true_reason(case, @history) }
  }

  // These say which methods may change each thing, and each of those says how it does.
  claim every method except [set_coach] { @has_coach == old @has_coach }
  claim every method except [name_part, take_next_call] { (@open is none) == (old @open is none) }
  claim every method except [make] {
    if old @open is some(was) and @open is some(now) { now.checks == was.checks }
  }
  claim every method except [book_visit] {
    if old @open is some(was) and @open is some(now) { now.booked_after == was.booked_after }
  }
  claim every method except [toggle_crossed_off] {
    if old @open is some(was) and @open is some(now) { now.crossed_off == was.crossed_off }
  }
  claim every method except [make, set_coach, take_hint] {
    if old @open is some(was) and @open is some(now) { now.was_coached == was.was_coached }
  }

// A case keeps its fault, its complaint, its purpose, its caller, its snag, its checks and any
// visit in their order, and any mark of help. It can only end by being judged, and is never
// rewritten after that.
spec fn keeps_its_word(was: Drill, now: Drill) -> Bool {
  before = was.open else return now.history == was.history
  after = now.open else return any named: Fault {
    now.history == was.history + [Diagnosis { case: before, named }]
  }

  now.history == was.history
    and (after.fault, after.symptom, after.purpose, after.caller, after.snag)
      == (before.fault, before.symptom, before.purpose, before.caller, before.snag)
    and before.checks.size <= after.checks.size
    and after.checks[..before.checks.size] == before.checks
    and (after.booked_after == before.booked_after
      or (before.booked_after is none and after.booked_after == before.checks.size))
    and (after.was_coached or not before.was_coached)
}

// The coach is never beside a reading in a case that could still pass for unaided.
spec fn admits_its_help(drill: Drill) -> Bool {
  case = drill.open else return true
  case.was_coached or case.checks.is_empty() or not drill.has_coach
}

pub Drill is Json

pub fn Drill.new(seed: Int) -> Drill {
  claim never panics
  claim result.history.is_empty() and result.open == deal([], seed) and admits_its_help(result)

  Drill { open: deal([], seed) }
}

// The number of the case that's open, or else of the one that has just been judged.
pub fn Drill.case_number(self) -> Int {
  @history.size + (if @open is none { 0 } else { 1 })
}

pub fn Drill.make(edit self, check: Check) {
  claim if old @open is some(was) and @open is some(now) and was.offers(check) {
    now.checks == (if was.checks.has(check) { was.checks } else { was.checks + [check] })
      and now.was_coached == (was.was_coached or @has_coach)
  }

  // A check that needs a technician gives no reading, books nothing and isn't help.
  claim if old @open is some(was) and not was.offers(check) { @open == old @open }

  if edit @open is some(case) {
    if not case.offers(check) { return }
    case.make(check)
    if @has_coach { case.mark_coached() }
  }
}

// A visit is neither a check nor help.
pub fn Drill.book_visit(edit self) {
  claim if old @open is some(was) and @open is some(now) {
    now.booked_after == if was.can_book() { some(was.checks.size) } else { was.booked_after }
  }

  if edit @open is some(case) { case.book_visit() }
}

// The coach can be sent away for free before the first check. Calling it in after one counts as
// help, since it shows what the readings have ruled out.
pub fn Drill.set_coach(edit self, is_wanted: Bool) {
  claim @has_coach == is_wanted
  claim if old @open is some(was) and @open is some(now) {
    now.was_coached == (was.was_coached or (is_wanted and was.checks.size > 0))
  }

  @has_coach = is_wanted
  if edit @open is some(case) {
    if is_wanted and not case.checks.is_empty() { case.mark_coached() }
  }
}

pub fn Drill.take_hint(edit self) {
  claim if @open is some(now) { now.was_coached }

  if edit @open is some(case) { case.mark_coached() }
}

pub fn Drill.toggle_crossed_off(edit self, suspect: Fault) {
  claim if old @open is some(was) and @open is some(now) {
    every fault: Fault {
      now.crossed_off.has(fault) == (was.crossed_off.has(fault) != (fault == suspect))
    }
  }

  if edit @open is some(case) { case.toggle_crossed_off(suspect) }
}

pub fn Drill.name_part(edit self, named: Fault) {
  claim @open is none

  // The part that's judged is the one that she sent, on the case just as she left it.
  claim if old @open is some(case) { @history == old @history + [Diagnosis { case, named }] }

  // A wrong part never earns credit.
  claim if old @open is some(case) and named != case.fault {
    standing_of(case.fault, @history) == :misjudged
  }

  case = @open.take() else return
  @history.push(Diagnosis { case, named })
}

pub fn Drill.take_next_call(edit self, seed: Int) {
  claim never panics
  claim @open == if old @open is none { some(deal(@history, seed)) } else { old @open }

  if @open is none { @open = deal(@history, seed) }
}
