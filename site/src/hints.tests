// A control is lit when it's `.considered`, and has the coach's mark when it holds a `.coach-mark`.
import test_tabs { BrowserTab, css, wait }
import ./page_helpers { open_case }
import ./rules/cases { Case }
import ./rules/samples { checked }
import ./rules/checks { Check }

with test_tabs

const book = "Book a technician"

fn lit(tab: BrowserTab) -> List<Text> { tab.texts(css(".considered")) }

fn marked(tab: BrowserTab) -> List<Text> { tab.texts(css("button:has(.coach-mark)")) }

fn is_in_view(tab: BrowserTab, target: Str, height: Int) -> Bool {
  box = tab.bounding_box(target)
  box.y >= 0.0 and box.y + box.height <= F64(height)
}

// The browser only notices at a later frame that the page has scrolled under the mouse.
fn click_for_hint(tab: BrowserTab) {
  tab.click("Where next?")
  wait(1s)
}

test "a hint that scrolls the page lights its own check, and keeps its mark when the mouse moves" {
  tab = open_case(Case(:stalls, :inlet_hose, caller: :looks))
  tab.resize(1366, 650)
  click_for_hint(tab)
  expect is_in_view(tab, "Soap drawer", 650) and tab.count(css("#check-motor_volts:hover")) == 1
  expect lit(tab) == ["Soap drawer"] and marked(tab) == ["Soap drawer"]
  expect tab.texts(css("#how")) == ["Add soap, start a wash and see if it goes."]
  expect tab.texts(css("#note-inlet_hose")) == ["If so: Soap left"]

  tab.hover("Motor supply")
  expect tab.texts(css("#note-speed_sensor")) == ["If so: Surges"]
  expect marked(tab) == ["Soap drawer"]

  tab.click("Soap drawer")
  expect tab.texts(css(".result .score, #tally")) == ["Sharp · 100", "5 of 15 still fit."]
  expect marked(tab) == []
}

test "a hint that scrolls the page doesn't light a poorer check that's on offer" {
  tab = open_case(Case(:stalls, :inlet_hose))
  tab.resize(1280, 585)
  click_for_hint(tab)
  expect is_in_view(tab, "Spin test", 585) and tab.count(css("#check-winding_ohms:hover")) == 1
  expect lit(tab) == ["Spin test"] and marked(tab) == ["Spin test"]
}

fn needing_a_visit() -> Case {
  made: List<Check> = [:soap_drawer, :turn_drum, :open_filter]
  checked(:stalls, :heater, made, caller: :looks, snag: :water_marks)
}

test "a hint to book a technician isn't hidden by a mouse that rests on a check" {
  tab = open_case(needing_a_visit())
  expect tab.texts(css("#tally")) == ["8 of 15 still fit."]
  tab.hover("Spin test")
  tab.press_in("Where next?", "enter")
  expect lit(tab) == [book] and marked(tab) == [book]
  expect tab.texts(css("#how")) == ["This caller can prove none, so book a technician."]
  tab.press("enter")
  expect tab.is_visible("Visit: Justified") and marked(tab) == []
}
