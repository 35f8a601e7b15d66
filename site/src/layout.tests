// That the screens fit a laptop and a phone. "Never finishes" has 15 suspects, which is the most
// that the page has to show.
import test_tabs { BoundingBox, css }
import ./page_helpers { open_case, send }
import ./rules/callers { Caller }
import ./rules/cases { Case }
import ./rules/checks { Check }
import ./rules/samples { checked }

with test_tabs

test "a laptop shows 15 forecasts, every check and any booking button without scrolling" {
  (caller, snag, buttons) = each<(Caller, Check?, Int)>(
    (:looks, none, 1),
    (:has_meter, none, 0),
    (:looks, :open_filter, 1),
    (:has_meter, :heater_ohms, 1),
  )

  tab = open_case(Case(:stalls, :brushes, caller: caller, snag: snag))
  tab.resize(1366, 768)
  tab.focus("Fill test")
  boxes = tab.bounding_boxes(css(".forecast, .check, #booking, .readout"))
  expect boxes.size == 15 + 21 + buttons + 1
  expect boxes.all(box => box.y >= 0.0 and box.y + box.height <= 768.0)
}

test "the marks on the checks fit, and booking a technician moves none of them" {
  case = Case(:stalls, :brushes, caller: :looks, snag: each<Check?>(none, :open_filter))
  tab = open_case(case, has_coach: each(false, true))
  tab.resize(each(320, 375, 641, 961, 1366), 768)
  expect not tab.overflows_horizontally(css("html, .check, #booking"))
  tab.focus("Book a technician")
  before = tab.bounding_boxes(css(".check, #booking"))
  tab.press("enter")
  expect tab.count(css(".beyond")) == 0 and tab.bounding_boxes(css(".check, #booking")) == before
}

fn overlap(one: BoundingBox, other: BoundingBox) -> Bool {
  (one.x - other.x).abs() < one.width and (one.y - other.y).abs() < one.height
}

test "15 pins are apart, and large enough to read" {
  tab = open_case(Case(:stalls, :brushes))
  tab.resize(each(375, 1366), 768)
  pins = tab.bounding_boxes(css(".pin circle"))
  expect pins.size == 15
  expect pins.all(pin => pin.width >= 17.0 and pins.count(other => overlap(pin, other)) == 1)
}

// The first check leaves all 15 in one group, and the second splits them four ways.
test "the suspects' numbers stay on the screen, and leave room for the words beside them" {
  tab = open_case(checked(:stalls, :brushes, [:push_drum, :fill_test]))
  tab.resize(each(320, 375, 641, 961, 1366), 768)
  expect not tab.overflows_horizontally(css("html"))
  expect not tab.overflows_horizontally(css(".suspect"))
  send(tab, :brushes)
  expect not tab.overflows_horizontally(css("html"))
  expect not tab.overflows_horizontally(css(".outcomes"))
  expect tab.bounding_boxes(css(".comment")).map(box => box.width >= 130.0) == [true, true]
}

// These have four checks, three and a visit, six and a visit, and seven and a visit.
test "a phone shows the whole of the coach's longest route" {
  (case, size) = each(
    (Case(:stalls, :brushes), 4),
    (Case(:stalls, :door_lock, caller: :looks), 4),
    (Case(:stalls, :thermistor, caller: :looks), 7),
    (Case(:stalls, :heater, caller: :looks, snag: :water_marks), 8),
  )

  tab = open_case(case)
  tab.resize(375, 768)
  send(tab, :brushes)
  tab.click("The coach's route")
  expect tab.count(css(".lane")) == 15 and tab.count(css(".stop")) == size
  expect not tab.overflows_horizontally(css(".scroller"))
  stops = tab.bounding_boxes(css(".stop"))
  for at in 1..stops.size { expect stops[at - 1].x + stops[at - 1].width < stops[at].x }
}

test "every screen fits a small phone, even after every check" {
  tab = open_case(checked(:wet_load, :pump, Check.all))
  tab.resize(340, 700)
  for control in ["Drain pump", "Send the drain pump", "Progress", "Manual"] {
    tab.click(control)
    expect not tab.overflows_horizontally(css("html"))
  }
}
