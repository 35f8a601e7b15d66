import test_tabs { css }
import ../page_helpers { open_case }
import ../rules/cases { Case }
import ../rules/samples { checked, visited }

with test_tabs

// rules/steps.tests works these scores out by hand.
test "each check is listed with its score and what it ruled out" {
  tab = open_case(Case(:no_drain, :pump))
  for check in ["Drain test", "Open the filter", "Pump sound", "Fill test"] { tab.click(check) }
  expect tab.texts(css(".steps h3"))
    == ["Drain test: Stays", "Open the filter: Clean", "Pump sound: Rattles", "Fill test: Fills"]
  expect tab.texts(css(".steps .score"))
    == ["Wasted · 0", "Narrow · 50", "Sharp · 100", "Wasted · 0"]
  expect tab.texts(css(".steps .danger")) == ["Wasted · 0", "Wasted · 0"]
  expect tab.texts(css(".comment")) == [
    "Every fault that still fit gives this reading, so it couldn't rule one out.",
    "It ruled out the pump filter. On average, “Water marks” rules out more.",
    "It ruled out the air tube, the drain hose and the control board.",
    "Only one fault still fit, so there was nothing to learn.",
  ]
  expect tab.texts(css("#average")) == ["4 checks, averaging 37 out of 100."]
}

test "a check that's double-clicked is made once, and shows how it split the suspects" {
  tab = open_case(Case(:no_drain, :pump))
  tab.double_click("Pump sound")
  expect tab.texts(css(".outcome small")) == ["Hums", "Rattles", "Silent"]
  expect tab.texts(css(".outcome .part-number")) == ["5", "8", "6", "7", "19"]
  expect tab.texts(css(".outcome.seen .part-number")) == ["6", "7"]
}

test "the readout has the latest reading" {
  tab = open_case(Case(:no_drain, :pump))
  tab.click("Open the filter")
  tab.click("Pump sound")
  expect tab.texts(css(".reading.abnormal")) == ["Rattles"]
  expect tab.texts(css(".display.abnormal > *")) == ["Pump sound", "Rattles"]
  expect tab.texts(css(".result > *")) == ["Sharp · 100", "Ruled out 3 of 4"]
}

// The heat test splits these five suspects 3 and 2, for a power of 12 where the best has 16.
test "a fair check is told of a better one" {
  tab = open_case(Case(:no_drain, :board))
  tab.click("Heat test")
  expect tab.texts(css(".steps .score")) == ["Fair · 75"]
  expect tab.has_text(css(".comment"), "On average, “Water marks” rules out more.")
}

test "a comment names only a check that was on offer, even once a technician has come" {
  (case, score, better) = each(
    (
      visited(checked(:no_turn, :motor, [:turn_drum], caller: :looks), []),
      "Fair · 63",
      "Door click",
    ),
    (checked(:no_turn, :motor, [:turn_drum]), "Narrow · 46", "Motor supply"),
  )

  tab = open_case(case)
  expect tab.texts(css(".steps .score")) == [score]
  expect tab.texts(css(".comment"))
    == ["It ruled out the drive belt. On average, “{better}” rules out more."]
}
