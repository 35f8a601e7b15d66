import test_tabs { css }
import ../page_helpers { open_case }
import ../rules/cases { Case }

with test_tabs

test "a tap on a small phone makes the check that was touched" {
  tab = open_case(Case(:wet_load, :pump))
  tab.resize(each(320, 340), 700)
  tab.tap("Turn the drum")
  expect tab.texts(css(".display small")) == ["Turn the drum"]
}
