import test_tabs { BrowserTab, css }
import ../page_helpers { open_case, send }
import ../rules/callers { Caller }
import ../rules/checks { Check }
import ../rules/samples { checked, visited }

with test_tabs

test "each suspect's line ends under the check that ruled it out" {
  tab = open_case(checked(:no_drain, :pump, [:lock_click, :pump_sound]))
  send(tab, :pump)
  expect tab.texts(css(".track b")) == ["✕", "Still fit", "The fault", "✕", "✕"]
  expect tab.texts(css(".stop")) == ["Door click Clicks", "Pump sound Rattles"]
  expect tab.texts(css(".lane .name"))
    == ["5 Air tube", "6 Pump filter", "7 Drain pump", "8 Drain hose", "19 Control board"]
  expect tab.count(css(`[aria-label="Ruled out by Pump sound"]`)) == 2
  expect tab.count(css(`[aria-label="Ruled out by Door click"]`)) == 1
  columns = tab.bounding_boxes(css(".stop, .finish"))
  markers = tab.bounding_boxes(css(".track b"))
  ends = markers.map(marker => columns.count(column => column.x <= marker.x))
  expect ends == [2, 3, 3, 2, 1]
}

test "the coach's route can be set beside the trainee's" {
  tab = open_case(checked(:no_drain, :filter, [:lock_click]))
  send(tab, :pump)
  expect tab.texts(css(".stop b")) == ["Clicks"]
  tab.click("The coach's route")
  expect tab.texts(css(".stop b")) == ["In front", "Clogged"]
  expect tab.texts(css(".track b")) == ["✕", "The fault", "✕", "✕", "✕"]
}

test "both routes show where the visit came, and each line still ends under its own check" {
  case = visited(checked(:no_turn, :motor, [:lock_click], caller: :looks), [:motor_ohms])
  tab = open_case(case)
  send(tab, :motor)
  expect tab.texts(css(".stop")) == ["Door click Clicks", "Visit Unjustified", "Motor circuit Open"]
  expect tab.count(css(`[aria-label="Ruled out by Motor circuit"]`)) == 2
  expect columns_of(tab, ".visit-band") == [2] and columns_of(tab, ".track b") == [3, 4, 4, 3, 1, 1]
  tab.click("The coach's route")
  expect columns_of(tab, ".visit-band") == [3] and columns_of(tab, ".track b") == [2, 5, 6, 4, 1, 1]
}

// Which of the chart's columns each of these is in, counting from 1.
fn columns_of(tab: BrowserTab, selector: Str) -> List<Int> {
  columns = tab.bounding_boxes(css(".stop, .finish"))
  tab.bounding_boxes(css(selector)).map(box => columns.count(it => it.x <= box.x + box.width / 2.0))
}

test "a visit that came first or last is charted there" {
  (before, after, expected) = each<(List<Check>, List<Check>, Str)>(
    ([], [], "Unjustified"),
    ([], [:pump_sound], "Unjustified, Rattles"),
    ([:open_filter], [], "Clogged, Unjustified"),
  )

  tab = open_case(visited(checked(:no_drain, :filter, before, caller: :looks), after))
  send(tab, :filter)
  expect tab.texts(css(".stop b")).join(", ") == expected
}

test "the coach's route is the one for this caller" {
  (caller, route) = each<(Caller, Str)>(
    (:looks, "Door click Clicks, Turn the drum Smooth, Visit Justified, Spin test Still"),
    (:runs_tests, "Door click Clicks, Turn the drum Smooth, Spin test Still, Visit Justified"),
    (:has_meter, "Motor supply 120 V, Turn the drum Smooth"),
  )

  tab = open_case(visited(Case(:no_turn, :motor, caller: caller), []))
  send(tab, :motor)
  tab.click("The coach's route")
  expect tab.texts(css(".stop")).join(", ") == "{route}, Motor winding Open"
}
