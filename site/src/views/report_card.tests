import test_tabs { css, open_tab }
import ../page_helpers { four_cases, make_any_check, open_case, send, three_motor_calls }
import ../rules/cases { Case }
import ../rules/samples { guessed, solved, visited }

with test_tabs

test "the figures and lists add up the cases that have been judged" {
  tab = open_case(Case(:leak, :bearings), history: four_cases())
  tab.click("Progress")
  expect tab.texts(css(".figures dd")) == ["4", "1", "2", "2 of 5", "40", "0", "0"]
  expect tab.texts(css("#favorite b")) == ["the drain pump"]
  expect tab.texts(css("#coming-back b")) == ["the drain pump and the heater"]
  expect tab.texts(css(".standing h3"))
    == ["Mastered: 1", "Proved: 1", "Misjudged: 2", "Not met yet: 15"]
  expect tab.texts(css(".standing-mastered b, .standing-proved b"))
    == ["Pump filter", "Control board"]
  expect tab.texts(css(".pin.tone-mastered")) == ["6"]
  expect tab.texts(css(".pin.tone-proved")) == ["19"]
  expect tab.texts(css(".pin.tone-broken")) == ["7", "15"]
}

test "visits are counted in past cases, and not in the one that's open" {
  tab = open_case(visited(Case(:leak, :bearings, caller: :looks), []), history: three_motor_calls())
  tab.click("Progress")
  expect tab.texts(css(".figures :is(dt, dd)")).chunks(2).map(it => it.join(": ")) == [
    "Cases: 3",
    "Wrong parts sent: 0",
    "Premature guesses: 1",
    "Wasted checks: 0 of 9",
    "Average check score: 93",
    "Technician visits: 2",
    "Unjustified visits: 1",
  ]
}

test "the count in the heading is of mastered faults alone" {
  tab = open_case(Case(:no_drain, :filter), history: four_cases()[1..])
  expect tab.is_visible("0 of 19 mastered")
  for control in ["Coach", "Open the filter"] { tab.click(control) }
  send(tab, :filter)
  expect tab.is_visible("1 of 19 mastered")
}

test "a newcomer's report is empty, and visiting it leaves her case as it was" {
  tab = open_tab("/")
  _ = make_any_check(tab)
  tab.click("Progress")
  expect tab.texts(css(".figures dd")) == ["0", "0", "0", "0 of 0", "–", "0", "0"]
  expect tab.count(css("#favorite b, #coming-back b")) == 0
  tab.click("Drill")
  expect tab.count(css(".made")) == 1
}

test "the faults that are coming back are in the order of their wait, and each is listed" {
  history = [guessed(:pump, :heater), guessed(:belt, :belt), guessed(:pump, :filter)]
  tab = open_case(Case(:leak, :bearings), history: history)
  tab.click("Progress")
  expect tab.texts(css("#coming-back b")) == ["the heater, the drive belt and the pump filter"]
  expect tab.texts(css(".standing-misjudged b")) == ["Pump filter", "Drive belt", "Heater"]
  expect tab.count(css(".standing-unseen li")) == 16
}

test "three proofs of the heater don't outweigh one wrong pump, and proofs alone show no leaning" {
  was_wrong = each(true, false)
  second = if was_wrong { guessed(:pump, :filter) } else { solved(:filter) }
  history = [solved(:heater), second] + [Fault.belt, :heater, :motor, :board, :heater].map(solved)
  tab = open_case(Case(:leak, :bearings), history: history)
  tab.click("Progress")
  expect tab.texts(css("#favorite b")).join("") == if was_wrong { "the drain pump" } else { "" }
}
