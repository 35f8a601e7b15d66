import test_tabs { css }
import ./page_helpers { four_cases, open_case, send }
import ./rules/cases { Case }
import ./rules/checks { Check }
import ./rules/samples { checked }

with test_tabs

test "checks narrow the suspects until one part is proved" {
  tab = open_case(Case(:no_drain, :pump))
  expect tab.texts(css("q")) == ["There's gray water sitting in the drum, and it won't go."]
  expect tab.texts(css(".suspect b"))
    == ["Air tube", "Pump filter", "Drain pump", "Drain hose", "Control board"]
  expect tab.is_disabled("Send a part")
  tab.click("Pump sound")
  expect tab.texts(css("#reading-pump_sound")) == ["Rattles"]
  expect tab.texts(css(".suspects .out b")) == ["Air tube", "Drain hose", "Control board"]
  expect tab.texts(css("#tally")) == ["2 of 5 still fit."]
  tab.click("Open the filter")
  expect tab.texts(css("#tally")) == ["Only 1 of 5 still fits. Send it."]
  send(tab, :pump)
  expect tab.is_visible("It was the drain pump, and you proved it.")
  expect tab.texts(css(".judgment > .eyebrow")) == ["Proved"]
  tab.click("Take the next call")
  expect tab.is_visible("Case 2 · Tom Reyes") and tab.is_disabled("Send a part")
  expect tab.count(css(".made")) == 0
}

test "the right part, sent too soon, is flagged as a guess" {
  tab = open_case(Case(:no_drain, :pump))
  tab.click("Pump sound")
  send(tab, :pump)
  expect tab.is_visible("Lucky guess · Premature")
  expect tab.texts(css("#explanation"))
    == ["The evidence also fit the pump filter. A good next check was “Water marks”."]
}

test "a wrong part that still fit is flagged as a guess" {
  tab = open_case(Case(:no_drain, :pump))
  tab.click("Pump sound")
  send(tab, :filter)
  expect tab.is_visible("Wrong guess · Premature")
  expect tab.is_visible("It was the drain pump, and you sent the pump filter.")
}

test "a part that had been ruled out is answered with the reading that did it" {
  tab = open_case(Case(:no_drain, :pump))
  tab.click("Pump sound")
  send(tab, :board)
  expect tab.texts(css("#explanation")) == [
    "You had ruled out the control board. “Pump sound” gave “Rattles”, where that fault gives “Silent”.",
  ]
}

test "the arrow keys can pass over the drill's tab without losing the focus" {
  tab = open_case(Case(:no_drain, :pump))
  send(tab, :pump)
  if each(false, true) { tab.click("Take the next call") }
  tab.click("Progress")
  tab.press("left")
  expect tab.is_focused("Drill")
}

test "the second half of a double click does nothing on the screen that the first brought" {
  tab = open_case(Case(:wet_load, :pump))
  tab.resize(each(390, 700, 1366), 800)
  tab.click("Drain pump")
  tab.double_click("Send the drain pump")
  expect tab.is_visible("Lucky guess · Premature")
  tab.double_click("Take the next call")
  expect tab.is_visible("Case 2 · Tom Reyes") and tab.count(css(".made")) == 0
  expect tab.is_checked("Coach") and tab.is_disabled("Send a part")
}

test "every screen fits a small phone, even after every check" {
  tab = open_case(checked(:wet_load, :pump, Check.all))
  tab.resize(340, 700)
  for control in ["Drain pump", "Send the drain pump", "Progress", "Manual"] {
    tab.click(control)
    expect not tab.overflows_horizontally(css("html"))
  }
}

test "random presses never break the page" {
  set_time_limit(120s)
  case = each(
    Case(:leak, :filter),
    Case(:leak, :filter, caller: :looks),
    Case(:leak, :filter, snag: :water_marks),
  )

  open_case(case, history: four_cases()).run_random_steps(150)
}

test "misreading a settled case is wrong, but isn't premature" {
  tab = open_case(checked(:no_drain, :filter, [:open_filter]))
  send(tab, :pump)
  expect tab.texts(css(".judgment > .eyebrow")) == ["Misread"]
  tab.click("Progress")
  expect tab.texts(css(".figures dd")) == ["1", "1", "0", "0 of 1", "50", "0", "0"]
}
