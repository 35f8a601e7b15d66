// What the views read of the drill, and each press that changes it. saving.stet keeps it.
import ./rules/checks { Check }
import ./rules/drill { Drill }
import ./rules/faults { Fault }
import ./saving { change_shown_case, new_seed }

pub live open_case = saving.saved.value.open
pub live history = saving.saved.value.history
pub live has_coach = saving.saved.value.has_coach
pub live case_number = saving.saved.value.case_number()
pub live was_unreadable = saving.was_unreadable

pub fn make_check(check: Check) { change_shown_case(it => it.make(check)) }

pub fn book_visit() { change_shown_case(it => it.book_visit()) }

// Returns false if the hint wasn't counted as help, and then it mustn't be given.
pub fn take_hint() -> Bool { change_shown_case(it => it.take_hint()) }

pub fn set_coach(is_wanted: Bool) { change_shown_case(it => it.set_coach(is_wanted)) }

pub fn toggle_crossed_off(suspect: Fault) {
  change_shown_case(it => it.toggle_crossed_off(suspect))
}

pub fn name_part(part: Fault) { change_shown_case(it => it.name_part(part)) }

pub fn take_next_call() {
  seed = new_seed()
  change_shown_case(it => it.take_next_call(seed))
}

pub fn start_over() { saving.overwrite(Drill(new_seed())) }
