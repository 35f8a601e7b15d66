// Keeps the drill in this browser. The one on show is the first of these that there is:
//
// 1. The saved drill.
// 2. The stand-in, which is saved beside text that can't be read, until her first press.
// 3. The spare, which is only in memory.
import storage
import ./earlier_drill
import ./rules/drill { Drill }

// It begins as any drill that an earlier page left, which then shows even if it can't be moved.
var spare = drill_to_carry_on() else Drill(new_seed())

live stand_in = storage.slot<Drill?>("drill.stand_in", none, area: :unsent)

// Only this area outlasts a killed browser. What a crash took comes back a moment after the page
// opens, in place of anything that was saved in that moment.
//
// Its `value` is the drill on show, and session.stet reads that directly. A live value in between
// would compare the past cases again at every press, and a function would copy them.
pub live saved = storage.slot("drill", @stand_in.value else @spare, area: :unsent)

// Whether this visit found a saved drill that it couldn't read.
pub var was_unreadable = false

pub fn new_seed() -> Int { Random.below(1_000_000_000) }

// Another tab may have moved on or started over, and a press mustn't reach a case it wasn't for.
// Returns whether the change was made.
pub fn change_shown_case(change: pure fn(edit Drill)) -> ignorable Bool {
  seen = @saved.value
  @saved.change(latest => {
    if latest != seen { return false }
    change(edit latest)
    true
  })
}

// This acts whatever another tab has done, and leaves no earlier page's drill to come back.
pub fn overwrite(drill: Drill) {
  @saved.set(drill)
  earlier_drill.erase_if_readable()
}

// Without this, a reload before the first press would deal a different fault.
task save_first_case {
  run while @saved.found is none
  restart on @stand_in.value is none

  if @saved.is_unreadable or earlier_drill.is_unreadable() {
    @was_unreadable = true
    save_stand_in()
  } else if drill_to_carry_on() is not none {
    earlier_drill.move_here()
  } else {
    // Unlike `set`, this keeps any drill that another tab has saved meanwhile.
    @saved.change(_ => {})
  }
}

// An earlier page's drill only counts while this page has saved none of its own.
fn drill_to_carry_on() -> Drill? {
  if Storage.get(:unsent, "drill") is none { earlier_drill.read() } else { none }
}

// If another tab has just saved one, that one stays.
fn save_stand_in() {
  call = @saved.value
  if @stand_in.value is none { @stand_in.change(it => it = it else call) }
}

// Storage can be cleared or go bad at any time, and what shows then mustn't be a case that she has
// already played. So each save retires the spare and the stand-in.
task retire_fallbacks {
  run while @saved.found is not none
  restart on @saved.found

  @spare = Drill(new_seed())
  if not @saved.has_failed { clear_away_unreadable() }
}

fn clear_away_unreadable() {
  if @stand_in.value is not none { @stand_in.set(none) }

  // The slot sets aside what it couldn't read in its own area, but not in an earlier page's.
  if @was_unreadable { earlier_drill.set_aside_if_unreadable() }
}
