import test_tabs { css, open_tab, role }
import ../page_helpers { four_cases, open_case, send_first_suspect, start_over, three_motor_calls }
import ../rules/cases { Case }
import ../rules/samples { guessed, naming, solved }

with test_tabs

test "past cases are listed from the latest, without the one that's open" {
  tab = open_case(Case(:leak, :bearings), history: four_cases() + three_motor_calls())
  tab.click("Progress")
  cells = tab.texts(css("tbody td"))
  expect cells.chunks(7).map(row => row.join("|")) == [
    "Case 7|Drum won't turn|Motor brushes|Motor brushes|Lucky guess||100",
    "Case 6|Drum won't turn|Motor|Motor|Proved|Unjustified|100",
    "Case 5|Drum won't turn|Motor|Motor|Proved|Justified|79",
    "Case 4|Never finishes|Heater|Drain pump|Wrong guess||",
    "Case 3|Won't drain|Drain pump|Drain pump|Lucky guess||100",
    "Case 2|Won't drain|Control board|Control board|Proved||16",
    "Case 1|Won't drain|Pump filter|Pump filter|Proved||50",
  ]
}

test "a past case can be reopened" {
  tab = open_case(Case(:leak, :bearings), history: four_cases())
  tab.click("Progress")
  tab.click("Case 2")
  expect tab.is_visible("It was the control board, and you proved it.")
  tab.click("Close")
  expect tab.count(role(:dialog)) == 0
}

test "sorted by score, a case with no check comes last, and each link opens its own debrief" {
  tab = open_case(Case(:leak, :bearings), history: four_cases())
  tab.click("Progress")
  for order in [[2, 1, 3, 4], [3, 1, 2, 4]] {
    tab.click("Check score")
    expect tab.texts(css("tbody td:first-child")) == order.map(number => "Case {number}")
  }

  tab.click("Case 2")
  expect tab.texts(css(".past-case :is(.row, .judgment) h2"))
    == ["Case 2: Won't drain", "It was the control board, and you proved it."]
  expect not tab.is_visible("Take the next call")
}

test "a past case keeps the reason that it was dealt for" {
  tab = open_case(Case(:leak, :bearings), history: [
    guessed(:pump, :filter),
    naming(:drain_hose, Case(:no_drain, :drain_hose, purpose: :lookalike(:pump))),
    solved(:belt),
  ])
  for control in ["Progress", "Case 2"] { tab.click(control) }
  expect tab.is_visible("Case 2: Won't drain")
  expect tab.has_text(css("#purpose"), "You had been favoring the drain pump")
}

test "a past case shows its own caller and visit" {
  (number, said) = each(
    (
      1,
      "Caller: One who can look and listen.|Visit: Justified. The caller could have proved none of the faults that still fit.",
    ),
    (
      2,
      "Caller: One who can look and listen.|Visit: Unjustified. The caller could still have proved the drive belt.",
    ),
    (3, "Caller: One who can run tests."),
    (4, "Caller: One who has a meter."),
  )

  tab = open_case(Case(:leak, :bearings), history: three_motor_calls() + four_cases())
  for control in ["Progress", "Case {number}"] { tab.click(control) }
  expect tab.texts(css("#who-called, #visit")).join("|") == said
}

test "starting over asks first" {
  tab = open_case(Case(:leak, :bearings), history: four_cases())
  for control in ["Progress", "Start over", "Cancel"] { tab.click(control) }
  expect tab.is_visible("1 of 19 mastered")
  for control in ["Start over", "Erase"] { tab.click(control) }
  tab.reload()
  expect tab.is_visible("0 of 19 mastered") and tab.is_visible("Case 1 · Ada Okafor")
}

test "a reopened case closes for good when another tab starts over" {
  first = open_case(Case(:leak, :bearings), history: four_cases())
  for control in ["Progress", "Case 1"] { first.click(control) }
  expect first.count(role(:dialog)) == 1
  second = open_tab("/")
  start_over(second)
  second.click("Drill")
  send_first_suspect(second)
  expect first.count(role(:dialog)) == 0
}
