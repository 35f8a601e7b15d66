import test_tabs { css }
import ../page_helpers { control_spots, open_case }
import ../rules/cases { Case }
import ../rules/checks
import ../rules/samples { checked }

with test_tabs

test "every check is on offer, under its method" {
  tab = open_case(Case(:no_drain, :pump))
  expect tab.count(css(".check")) == Check.all.size
  for method in checks.Method.all {
    expect tab.texts(css(`[aria-label="` + method.label + `"] .check`))
      == Check.all.filter(check => check.method == method).map(check => "{check.label}")
  }
}

test "a reading shows under its own check alone" {
  tab = open_case(checked(:no_turn, :brushes, [:motor_ohms]))
  expect tab.texts(css(".made")) == ["Motor circuit Open"]
  tab.click("Motor winding")
  expect tab.texts(css(".made .reading")) == ["Open", "2 Ω"]
}

test "a tap on a small phone makes the check that was touched" {
  tab = open_case(Case(:wet_load, :pump))
  tab.resize(each(320, 340), 700)
  tab.tap("Turn the drum")
  expect tab.texts(css(".display small")) == ["Turn the drum"]
}

// A finger or a pointer points at a check before it presses it, and a press can't be taken back.
// The widths are the narrowest of each layout. Between them, these complaints have the longest
// names and readings.
test "pointing at a check moves no control, and its forecasts fit their tiles" {
  set_time_limit(120s)
  tab = open_case(
    each(
      Case(:wet_load, :pump),
      Case(:no_fill, :board),
      Case(:leak, :filter),
      Case(:wet_load, :pump, caller: :looks),
      Case(:wet_load, :pump, snag: :open_filter),
    )
  )
  tab.resize(each(320, 370, 641, 961), 800)
  at_rest = control_spots(tab)
  for check in Check.all {
    tab.focus(check.label)
    expect control_spots(tab) == at_rest
    expect not tab.overflows_horizontally(css(".suspect"))
  }
}
