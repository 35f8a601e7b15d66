// The page as a whole. A test of one view is beside that view, and the others are filed by subject.
import test_tabs { css }
import ./page_helpers { four_cases, open_case, send }
import ./rules/cases { Case }

with test_tabs

test "checks narrow the suspects until one part is proved" {
  tab = open_case(Case(:no_drain, :pump))
  expect tab.texts(css("q")) == ["There's gray water sitting in the drum, and it won't go."]
  expect tab.texts(css(".suspect b"))
    == ["Air tube", "Pump filter", "Drain pump", "Drain hose", "Control board"]
  expect tab.is_disabled("Send a part")
  tab.click("Pump sound")
  expect tab.texts(css("#reading-pump_sound")) == ["Rattles"]
  expect tab.texts(css(".suspects .out b")) == ["Air tube", "Drain hose", "Control board"]
  expect tab.texts(css("#tally")) == ["2 of 5 still fit."]
  tab.click("Open the filter")
  expect tab.texts(css("#tally")) == ["Only 1 of 5 still fits. Send it."]
  send(tab, :pump)
  expect tab.is_visible("It was the drain pump, and you proved it.")
  expect tab.texts(css(".judgment > .eyebrow")) == ["Proved"]
  tab.click("Take the next call")
  expect tab.is_visible("Case 2 · Tom Reyes") and tab.is_disabled("Send a part")
  expect tab.count(css(".made")) == 0
}

test "the arrow keys can pass over the drill's tab without losing the focus" {
  tab = open_case(Case(:no_drain, :pump))
  send(tab, :pump)
  if each(false, true) { tab.click("Take the next call") }
  tab.click("Progress")
  tab.press("left")
  expect tab.is_focused("Drill")
}

test "the second half of a double click does nothing on the screen that the first brought" {
  tab = open_case(Case(:wet_load, :pump))
  tab.resize(each(390, 700, 1366), 800)
  tab.click("Drain pump")
  tab.double_click("Send the drain pump")
  expect tab.is_visible("Lucky guess · Premature")
  tab.double_click("Take the next call")
  expect tab.is_visible("Case 2 · Tom Reyes") and tab.count(css(".made")) == 0
  expect tab.is_checked("Coach") and tab.is_disabled("Send a part")
}

test "random presses never break the page" {
  set_time_limit(120s)
  case = each(
    Case(:leak, :filter),
    Case(:leak, :filter, caller: :looks),
    Case(:leak, :filter, snag: :water_marks),
  )

  open_case(case, history: four_cases()).run_random_steps(150)
}
