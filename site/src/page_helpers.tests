// What the page tests share: drills to open the page on, its storage, and presses that many make.
import json
import test_tabs { BrowserTab, TabStorageArea, css, open_blank_tab, open_tab }
import ./rules/cases { Case }
import ./rules/checks { Check }
import ./rules/diagnoses { Diagnosis }
import ./rules/drill { Drill }
import ./rules/faults { Fault }
import ./rules/samples { checked, guessed, naming, solved, visited }

pub const book = "Book a technician"

pub fn saved_drill(case: Case, history: List<Diagnosis> = [], has_coach: Bool = true) -> Text {
  "\{\"history\":{json.encode(history)},\"open\":{json.encode(case)},\"has_coach\":{has_coach}}"
}

// A drill whose last part has been sent, so no case is open.
pub fn saved_between_calls(history: List<Diagnosis>) -> Text {
  "\{\"history\":{json.encode(history)}}"
}

pub fn stored_text(tab: BrowserTab) -> Text? { tab.stored(:unsent, "drill") }

pub fn stored_drill(tab: BrowserTab) -> Drill? { json.try_decode<Drill>(try stored_text(tab)) }

pub fn stored_case(tab: BrowserTab) -> Case {
  stored_drill(tab)?.open else panic("no open case is stored")
}

// Saves this as another tab would, or with none clears the storage. A tab that hasn't heard of that
// is stale.
pub fn store(tab: BrowserTab, text: Str?, is_heard: Bool = true) {
  tab.store(:unsent, "drill", text, is_heard: is_heard)
}

// Where this page saves its drill, and where earlier pages did.
pub fn each_area() -> TabStorageArea { each(TabStorageArea.unsent, TabStorageArea.local) }

// The page only reads the text when it's next loaded.
pub fn tab_holding(text: Str?, area: TabStorageArea) -> BrowserTab {
  // A test can't reach the area `:unsent` until the page has been opened.
  tab = if area == :unsent { open_tab("/") } else { open_blank_tab() }
  tab.store(area, "drill", text, is_heard: false)
  tab
}

pub fn open_saved(text: Str, area: TabStorageArea = :unsent) -> BrowserTab {
  tab = tab_holding(text, area)
  tab.visit("/")
  tab
}

pub fn open_case(case: Case, history: List<Diagnosis> = [], has_coach: Bool = true) -> BrowserTab {
  open_saved(saved_drill(case, history: history, has_coach: has_coach))
}

pub fn send(tab: BrowserTab, part: Fault) {
  tab.click(part.part)
  tab.click("Send {part.noun()}")
}

// For a case that was dealt at random, whose suspects the test doesn't know.
pub fn send_first_suspect(tab: BrowserTab) {
  tab.click(css("li:first-child > .suspect"))
  tab.click(css(".dispatch button"))
}

// This leaves the tab on Progress.
pub fn start_over(tab: BrowserTab) {
  for control in ["Progress", "Start over", "Erase"] { tab.click(control) }
}

// For a case that was dealt at random, whose caller and snag decide what's on offer. Returns the
// label of the check that was made.
pub fn make_any_check(tab: BrowserTab) -> Text {
  label = tab.texts(css(".check:not(.beyond, .made)"))[0]
  tab.click(label)
  label
}

// The check that the note is about is lit, and so is the booking button when it's advised.
pub const lit_controls = ".considered, #booking.advised"

pub fn lit(tab: BrowserTab) -> List<Text> { tab.texts(css(lit_controls)) }

pub const marked_controls = "button:has(.coach-mark)"

pub fn marked(tab: BrowserTab) -> List<Text> { tab.texts(css(marked_controls)) }

// Where each control is on the page, however far that has scrolled.
pub fn control_spots(tab: BrowserTab) -> List<(F64, F64)> {
  top = tab.bounding_box(css("main")).y
  tab.bounding_boxes(css("main :is(button, input)")).map(box => (box.x, box.y - top))
}

// A mastery, a wasteful proof, a lucky guess and a wrong one. Their checks score 50; 0, 50 and 0;
// 100; and nothing.
pub fn four_cases() -> List<Diagnosis> {
  [
    naming(:filter, checked(:no_drain, :filter, [:open_filter])),
    naming(:board, checked(:no_drain, :board, [:drain_test, :lock_click, :bucket])),
    naming(:pump, checked(:no_drain, :pump, [:pump_sound])),
    naming(:pump, checked(:stalls, :heater, [])),
  ]
}

// A mastery with a justified visit, a proof with an unjustified one, and a guess with none. Their
// checks score 63, 75 and 100, and then 100 each.
pub fn three_motor_calls() -> List<Diagnosis> {
  measured: List<Check> = [:motor_ohms, :winding_ohms]
  [
    naming(:motor, visited(checked(:no_turn, :motor, [:turn_drum], caller: :looks), measured)),
    naming(:motor, visited(checked(:no_turn, :motor, [:lock_click], caller: :looks), measured)),
    naming(
      :brushes,
      checked(:no_turn, :brushes, [:lock_click, :turn_drum, :spin_test], caller: :runs_tests),
    ),
  ]
}

// The dampers and the motor are only met at the very start, so a page that forgets old cases shows.
pub fn long_history(size: Int) -> List<Diagnosis> {
  (first, rest) = ([solved(:dampers), guessed(:belt, :motor)], four_cases())
  List.filled_by(size, at => if at < first.size { first[at] } else { rest[at % rest.size] })
}
