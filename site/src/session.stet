// The drill as it's saved in this browser. Other files change it only by the functions here.
import storage
import ./earlier_drill
import ./rules/checks { Check }
import ./rules/drill { Drill }
import ./rules/faults { Fault }

// What she sees while nothing that can be read is saved.
var first_drill = drill_to_carry_on() else Drill(new_seed())

// Whether this visit found a saved drill that it couldn't read.
pub var was_unreadable = false

// An unreadable drill keeps its place until her first press, so the call that she's shown is saved
// beside it.
live stand_in = storage.slot<Drill?>("drill.stand_in", none, area: :unsent)

// Only this area outlasts a killed browser. What a crash took comes back a moment after the page
// opens, in place of anything that was saved in that moment.
live saved = storage.slot("drill", @stand_in.value else @first_drill, area: :unsent)

live is_call_unsaved = @saved.found is none and @stand_in.value is none

pub live open_case = @saved.value.open
pub live history = @saved.value.history
pub live has_coach = @saved.value.has_coach
pub live case_number = @saved.value.case_number()

fn new_seed() -> Int { Random.below(1_000_000_000) }

// An earlier page's drill only counts while this page has saved none of its own.
fn drill_to_carry_on() -> Drill? {
  if Storage.get(:unsent, "drill") is not none { return none }
  if earlier_drill.find() is :readable(drill) { drill } else { none }
}

// Without this, a reload before the first check would deal a different fault. Storage can be
// cleared at any time, so each save leaves a first drill standing by that she hasn't seen.
task save_first_case {
  restart on @saved.found, @is_call_unsaved

  if @saved.found is not none {
    @first_drill = Drill(new_seed())
    if @saved.has_failed { return }
    if @stand_in.value is not none { @stand_in.set(none) }

    // The slot only sets aside what it found in its own area.
    if @was_unreadable and earlier_drill.find() is :unreadable {
      earlier_drill.move_to(:local, "drill.unread")
    }
  } else if @saved.is_unreadable or earlier_drill.find() is :unreadable {
    @was_unreadable = true
    shown = @saved.value
    if @is_call_unsaved { @stand_in.change(it => it = it else shown) }
  } else if drill_to_carry_on() is not none {
    earlier_drill.move_to(:unsent, "drill")
  } else {
    // Unlike `set`, this keeps any drill that another tab has saved meanwhile.
    @saved.change(_ => {})
  }
}

// Another tab may have moved on or started over, and a press mustn't reach a case it wasn't for.
// Returns whether the change was made.
fn change_shown_case(change: pure fn(edit Drill)) -> ignorable Bool {
  shown = @saved.value
  @saved.change(latest => {
    if latest != shown { return false }
    change(edit latest)
    true
  })
}

pub fn make_check(check: Check) { change_shown_case(it => it.make(check)) }

pub fn book_visit() { change_shown_case(it => it.book_visit()) }

// Returns false if the hint wasn't counted as help, and then it mustn't be given.
pub fn take_hint() -> Bool { change_shown_case(it => it.take_hint()) }

pub fn set_coach(is_wanted: Bool) { change_shown_case(it => it.set_coach(is_wanted)) }

pub fn toggle_crossed_off(suspect: Fault) {
  change_shown_case(it => it.toggle_crossed_off(suspect))
}

pub fn name_part(part: Fault) { change_shown_case(it => it.name_part(part)) }

pub fn take_next_call() {
  seed = new_seed()
  change_shown_case(it => it.take_next_call(seed))
}

pub fn start_over() {
  @saved.set(Drill(new_seed()))
  if earlier_drill.find() is :readable(_) { earlier_drill.erase() }
}
