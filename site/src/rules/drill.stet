// A trainee's whole drill, which is the one value that the page saves.
import json { Json }
import ./cases { Case }
import ./checks { Check }
import ./diagnoses { Diagnosis }
import ./faults { Fault }
import ./schedule { deal }

pub type Drill {
  pub readonly history: List<Diagnosis> = [],
  // This is none between naming a part and taking the next call.
  pub readonly open: Case?,
  pub readonly has_coach: Bool = true,
}
  claim @open is not none or not @history.is_empty()
  claim every method { keeps_its_word(old self, self) }

// A case keeps its fault, its complaint and its checks, and can only end by being judged. What has
// been judged is never rewritten.
spec fn keeps_its_word(was: Drill, now: Drill) -> Bool {
  before = was.open else return now.history == was.history
  after = now.open else return any named: Fault {
    now.history == was.history + [Diagnosis { case: before, named }]
  }

  now.history == was.history
    and (after.fault, after.symptom) == (before.fault, before.symptom)
    and before.checks.all(check => after.checks.has(check))
}

pub Drill is Json

pub fn Drill.new(seed: Int) -> Drill { Drill { open: deal([], seed) } }

// The number of the case that's open, or else of the one that has just been judged.
pub fn Drill.case_number(self) -> Int {
  @history.size + (if @open is none { 0 } else { 1 })
}

pub fn Drill.make(edit self, check: Check) {
  if edit @open is some(case) {
    case.make(check)
    if @has_coach { case.mark_coached() }
  }
}

// The coach can be sent away for free before the first check. Calling it in after one counts as
// help, since it shows what the readings have ruled out.
pub fn Drill.set_coach(edit self, is_wanted: Bool) {
  @has_coach = is_wanted
  if edit @open is some(case) {
    if is_wanted and not case.checks.is_empty() { case.mark_coached() }
  }
}

pub fn Drill.take_hint(edit self) {
  if edit @open is some(case) { case.mark_coached() }
}

pub fn Drill.toggle_crossed_off(edit self, suspect: Fault) {
  if edit @open is some(case) { case.toggle_crossed_off(suspect) }
}

pub fn Drill.name_part(edit self, named: Fault) {
  case = @open.take() else return
  @history.push(Diagnosis { case, named })
}

pub fn Drill.take_next_call(edit self, seed: Int) {
  claim if old @open is none { @open == deal(@history, seed) }

  if @open is none { @open = deal(@history, seed) }
}
