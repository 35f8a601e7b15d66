import test_tabs { css, open_tab, role }
import ./page_helpers { open_case, open_saved, send }
import ./rules/cases { Case }

with test_tabs

test "checks narrow the suspects until one part is proved" {
  tab = open_case(Case(:no_drain, :pump))
  expect tab.texts(css("q")) == ["There's gray water sitting in the drum, and it won't go."]
  expect tab.texts(css(".suspect b"))
    == ["Air tube", "Pump filter", "Drain pump", "Drain hose", "Control board"]
  expect tab.is_disabled("Send a part")
  tab.click("Pump sound")
  expect tab.texts(css("#reading-pump_sound")) == ["Rattles"]
  expect tab.texts(css(".suspects .out b")) == ["Air tube", "Drain hose", "Control board"]
  expect tab.texts(css("#tally")) == ["2 of 5 still fit."]
  tab.click("Open the filter")
  expect tab.texts(css("#tally")) == ["Only 1 of 5 still fits. Send it."]
  send(tab, :pump)
  expect tab.is_visible("It was the drain pump, and you proved it.")
  expect tab.texts(css(".judgment > .eyebrow")) == ["Proved"]
  tab.click("Take the next call")
  expect tab.is_visible("Case 2 · Tom Reyes") and tab.is_disabled("Send a part")
  expect tab.count(css(".made")) == 0
}

test "the right part, sent too soon, is flagged as a guess" {
  tab = open_case(Case(:no_drain, :pump))
  tab.click("Pump sound")
  send(tab, :pump)
  expect tab.is_visible("Lucky guess · Premature")
  expect tab.texts(css("#explanation"))
    == ["The evidence also fit the pump filter. A good next check was “Water marks”."]
}

test "a wrong part that still fit is flagged as a guess" {
  tab = open_case(Case(:no_drain, :pump))
  tab.click("Pump sound")
  send(tab, :filter)
  expect tab.is_visible("Wrong guess · Premature")
  expect tab.is_visible("It was the drain pump, and you sent the pump filter.")
}

test "a part that had been ruled out is answered with the reading that did it" {
  tab = open_case(Case(:no_drain, :pump))
  tab.click("Pump sound")
  send(tab, :board)
  expect tab.texts(css("#explanation")) == [
    "You had ruled out the control board. “Pump sound” gave “Rattles”, where that fault gives “Silent”.",
  ]
}

test "a reload keeps the very first case, and then its readings" {
  tab = open_tab("/")
  dealt = tab.stored(:local, "drill")
  tab.reload()
  expect dealt is not none and tab.stored(:local, "drill") == dealt
  tab.click("Spin test")
  before = tab.texts(css(".suspect, .check"))
  tab.reload()
  expect tab.texts(css(".suspect, .check")) == before and tab.count(css(".made")) == 1
}

test "two tabs work on the same case, and a choice doesn't carry over to the next" {
  first = open_case(Case(:no_drain, :pump))
  second = open_tab("/")
  first.click("Pump sound")
  second.click("Open the filter")
  expect first.texts(css(".made .reading")) == ["Clean", "Rattles"]
  first.click("Pump filter")
  send(second, :pump)
  expect first.is_visible("It was the drain pump, and you proved it.")
  second.click("Take the next call")
  expect first.is_disabled("Send a part")
}

test "a saved drill that breaks the rules is set aside, with a notice" {
  tab = open_saved(each("not JSON", `{}`, `{"open":{"symptom":"leak","fault":"belt"}}`))
  expect tab.has_text(role(:alert), "couldn't be read") and tab.is_visible("Case 1 · Ada Okafor")
}
