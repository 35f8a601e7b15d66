import test_tabs { css }
import ../page_helpers { lit, open_case }
import ../rules/cases { Case }

with test_tabs

test "a forecast lasts while the pointer or the focus is on its check" {
  tab = open_case(Case(:no_drain, :pump))
  tab.hover("Water marks")
  expect tab.count(css(".forecast")) == 5
  tab.hover("Drain pump")
  expect tab.count(css(".forecast")) == 0
  tab.focus("Pump sound")
  expect lit(tab) == ["Pump sound"] and tab.count(css(".forecast")) == 5
  tab.focus("Drain pump")
  expect tab.count(css(".forecast")) == 0
}

test "the focused check keeps its forecast when the pointer leaves another" {
  tab = open_case(Case(:no_drain, :pump))
  tab.hover("Water marks")
  tab.focus("Pump sound")
  tab.hover("Drain pump")
  expect lit(tab) == ["Pump sound"] and tab.count(css(".forecast")) == 5
}

// The pointer and the focus each visit a check of their own and leave it, in every order.
test "the forecast is for the check last reached, of those that have the pointer or the focus" {
  tab = open_case(Case(:no_drain, :pump))
  var reached = List<Text>()
  for _ in 0..5 {
    is_pointer = each(true, false)
    label = if is_pointer { "Water marks" } else { "Pump sound" }
    target = if reached.has(label) { "Drain pump" } else { label }
    if is_pointer { tab.hover(target) } else { tab.focus(target) }
    if target == label { reached.push(label) } else { reached.retain(other => other != label) }
    expect lit(tab) == reached[max(0, reached.size - 1)..]
  }
}
