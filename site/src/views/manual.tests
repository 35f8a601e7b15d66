import test_tabs { css, wait }
import ../page_helpers { open_case }
import ../rules/samples { checked }

with test_tabs

test "the manual can be searched for a reading" {
  tab = open_case(checked(:no_drain, :pump, []))
  tab.click("Manual")
  expect tab.count(css("tbody .part")) == 19
  tab.type("Search the faults", "grinds")
  wait(1s)
  expect tab.texts(css(".signs li")) == [
    "Turn the drum: Grinds",
    "Push the drum: Clunks",
    "Water marks: Behind",
    "Spin test: Gives up",
  ]
  expect tab.is_visible("Noisy, Leaks")
  tab.click("Bearings")
  expect tab.texts(css(".part-card h3")) == ["13. Bearings"]
  expect tab.texts(css(".pin.chosen")) == ["13"]
}

test "the manual narrows to the call's suspects, but doesn't say which are ruled out" {
  tab = open_case(checked(:no_drain, :pump, [:pump_sound]))
  tab.click("Manual")
  tab.click("Only this call's suspects")
  expect tab.texts(css("tbody .part-number")) == ["5", "6", "7", "8", "19"]
}

test "the manual says how each check is made, and what's normal" {
  tab = open_case(checked(:no_drain, :pump, []))
  tab.click("Manual")
  cells = tab.texts(css("#check-table td"))
  expect cells.size == 21 * 3
  expect cells[18..21] == ["Hose in a bucket", "Unhook the inlet hose and open the tap.", "Gushes"]
}
