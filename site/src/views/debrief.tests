import test_tabs { BrowserTab, css, open_tab }
import ../page_helpers { open_case, saved_between_calls, send, send_first_suspect, store }
import ../rules/callers { Caller }
import ../rules/checks { Check }
import ../rules/purposes { Purpose }
import ../rules/samples { after_a_wrong_pump, checked, guessed, solved, visited }

with test_tabs

test "only an unaided proof with no waste is called mastery" {
  (controls, expected) = each(
    ("Coach,Open the filter", "That's mastery: no coach, and no check wasted."),
    ("Open the filter,Coach", "To master this fault, prove it without the coach."),
    ("Coach,Drain test,Open the filter", "To master this fault, prove it without wasting a check."),
    ("Coach,Pump sound", "A right guess isn't mastery, so this fault will be back."),
  )

  tab = open_case(Case(:no_drain, :filter))
  for control in controls.split(',') { tab.click(control) }
  send(tab, :filter)
  expect tab.texts(css("#consequence")) == [expected]
}

test "sending the favorite again is wrong, and the debrief says why the case was dealt" {
  case = Case(:no_drain, :air_tube, purpose: :lookalike(:pump))
  tab = open_case(case, history: [guessed(:pump, :filter)])
  send(tab, :pump)
  expect tab.is_visible("The caller gets the wrong spare, and this fault will be back.")
  expect tab.has_text(css("#purpose"), "You had been favoring the drain pump")
}

const review_reason = "Why this case? You had misjudged the pump filter, so it came back."

const lookalike_reason =
  "Why this case? You had been favoring the drain pump, so this case only looked like it."

test "case 4 may be a review, a lookalike or practice, and its debrief says which" {
  set_time_limit(120s)
  tab = open_tab("/")
  reasons = List.filled_by(18, _ => {
    store(tab, saved_between_calls(after_a_wrong_pump()))
    tab.click("Take the next call")
    send_first_suspect(tab)
    reason = tab.texts(css("#purpose")).join("")
    hidden = tab.texts(css(".part-card h3"))
    if reason == review_reason { expect hidden == ["6. Pump filter"] }
    if reason == lookalike_reason { expect hidden != ["7. Drain pump"] }
    reason
  })

  expect Set.of(reasons) == Set.of(["", review_reason, lookalike_reason])
}

// The filter under "Won't drain" could be dealt for any of the three.
test "the reason is the one it was dealt for, after a reload and in the past debriefs too" {
  (purpose, reason) = each<(Purpose, Str)>(
    (:review(:filter), review_reason),
    (:lookalike(:pump), lookalike_reason),
    (:practice, ""),
  )

  tab = open_case(Case(:no_drain, :filter, purpose: purpose), history: after_a_wrong_pump())
  tab.click("Open the filter")
  send(tab, :filter)
  expect tab.texts(css("#purpose")).join("") == reason
  tab.reload()
  expect tab.texts(css("#purpose")).join("") == reason
  for control in ["Take the next call", "Progress", "Case 4"] { tab.click(control) }
  expect tab.is_visible("Case 4: Won't drain") and tab.texts(css("#purpose")).join("") == reason
}

test "each suspect's line ends under the check that ruled it out" {
  tab = open_case(checked(:no_drain, :pump, [:lock_click, :pump_sound]))
  send(tab, :pump)
  expect tab.texts(css(".track b")) == ["✕", "Still fit", "The fault", "✕", "✕"]
  expect tab.texts(css(".stop")) == ["Door click Clicks", "Pump sound Rattles"]
  expect tab.texts(css(".lane .name"))
    == ["5 Air tube", "6 Pump filter", "7 Drain pump", "8 Drain hose", "19 Control board"]
  expect tab.count(css(`[aria-label="Ruled out by Pump sound"]`)) == 2
  expect tab.count(css(`[aria-label="Ruled out by Door click"]`)) == 1
  columns = tab.bounding_boxes(css(".stop, .finish"))
  markers = tab.bounding_boxes(css(".track b"))
  ends = markers.map(marker => columns.count(column => column.x <= marker.x))
  expect ends == [2, 3, 3, 2, 1]
}

test "the coach's route can be set beside the trainee's" {
  tab = open_case(checked(:no_drain, :filter, [:lock_click]))
  send(tab, :pump)
  expect tab.texts(css(".stop b")) == ["Clicks"]
  tab.click("The coach's route")
  expect tab.texts(css(".stop b")) == ["In front", "Clogged"]
  expect tab.texts(css(".track b")) == ["✕", "The fault", "✕", "✕", "✕"]
}

test "both routes show where the visit came, and each line still ends under its own check" {
  case = visited(checked(:no_turn, :motor, [:lock_click], caller: :looks), [:motor_ohms])
  tab = open_case(case)
  send(tab, :motor)
  expect tab.texts(css(".stop")) == ["Door click Clicks", "Visit Unjustified", "Motor circuit Open"]
  expect tab.count(css(`[aria-label="Ruled out by Motor circuit"]`)) == 2
  expect columns_of(tab, ".visit-band") == [2] and columns_of(tab, ".track b") == [3, 4, 4, 3, 1, 1]
  tab.click("The coach's route")
  expect columns_of(tab, ".visit-band") == [3] and columns_of(tab, ".track b") == [2, 5, 6, 4, 1, 1]
}

// Which of the chart's columns each of these is in, counting from 1.
fn columns_of(tab: BrowserTab, selector: Str) -> List<Int> {
  columns = tab.bounding_boxes(css(".stop, .finish"))
  tab.bounding_boxes(css(selector)).map(box => columns.count(it => it.x <= box.x + box.width / 2.0))
}

test "a visit that came first or last is charted there" {
  (before, after, expected) = each<(List<Check>, List<Check>, Str)>(
    ([], [], "Unjustified"),
    ([], [:pump_sound], "Unjustified, Rattles"),
    ([:open_filter], [], "Clogged, Unjustified"),
  )

  tab = open_case(visited(checked(:no_drain, :filter, before, caller: :looks), after))
  send(tab, :filter)
  expect tab.texts(css(".stop b")).join(", ") == expected
}

test "the coach's route is the one for this caller" {
  (caller, route) = each<(Caller, Str)>(
    (:looks, "Door click Clicks, Turn the drum Smooth, Visit Justified, Spin test Still"),
    (:runs_tests, "Door click Clicks, Turn the drum Smooth, Spin test Still, Visit Justified"),
    (:has_meter, "Motor supply 120 V, Turn the drum Smooth"),
  )

  tab = open_case(visited(Case(:no_turn, :motor, caller: caller), []))
  send(tab, :motor)
  tab.click("The coach's route")
  expect tab.texts(css(".stop")).join(", ") == "{route}, Motor winding Open"
}

test "the focus goes to the verdict, which a second Enter doesn't skip, and then to the caller" {
  tab = open_case(Case(:no_drain, :pump))
  tab.click("Drain pump")
  tab.press_in("Send the drain pump", "enter")
  tab.press("enter")
  expect tab.is_focused(css(".judgment"))
  tab.press_in("Take the next call", "enter")
  expect tab.is_focused(css(".caller"))
}

test "mastering the last fault is celebrated, and guessing it isn't" {
  is_checked = each(true, false)
  others = Fault.all.filter(fault => fault != :filter).map(solved)
  tab = open_case(Case(:no_drain, :filter), history: others)
  tab.click("Coach")
  if is_checked { tab.click("Open the filter") }
  send(tab, :filter)
  expect tab.is_visible(css("#finished")) == is_checked
}

test "the course isn't over while a fault is only proved" {
  others = Fault.all.filter(fault => fault != :filter).map(solved)
  tab = open_case(Case(:no_drain, :filter), history: others)
  tab.click("Open the filter")
  send(tab, :filter)
  expect tab.is_visible("18 of 19 mastered") and not tab.is_visible(css("#finished"))
  expect tab.is_visible("Case 19 · Jonas Park")
}

test "the explanation names what else fit, beside the part that was sent" {
  tab = open_case(checked(:no_drain, :pump, [:pump_sound]))
  send(tab, :filter)
  expect tab.has_text(css(".verdict-hasty #explanation"), "The evidence also fit the drain pump.")
}

test "a proof is explained as one" {
  tab = open_case(checked(:no_drain, :filter, [:open_filter]))
  send(tab, :filter)
  expect tab.texts(css(".verdict-proved #explanation")) == ["No other suspect fits these readings."]
}

test "an open motor circuit doesn't prove the brushes, since a burned motor reads the same" {
  tab = open_case(Case(:wet_load, :brushes), has_coach: false)
  tab.click("Motor circuit")
  expect tab.texts(css(".display b, .result > *")) == ["Open", "Narrow · 40"]
  send(tab, :brushes)
  expect tab.texts(css(".judgment > .eyebrow")) == ["Lucky guess · Premature"]
  expect tab.texts(css("#explanation"))
    == ["The evidence also fit the motor. A good next check was “Motor winding”."]
  expect tab.is_visible("0 of 19 mastered")
}

test "measuring the winding as well proves the brushes" {
  tab = open_case(Case(:wet_load, :brushes), has_coach: false)
  for check in ["Motor circuit", "Motor winding"] { tab.click(check) }
  expect tab.texts(css(".display b, .result > *")) == ["2 Ω", "Sharp · 100"]
  send(tab, :brushes)
  expect tab.is_visible("That's mastery: no coach, and no check wasted.")
}

test "a poor wash can be traced to the door lock" {
  tab = open_case(Case(:poor_wash, :door_lock), has_coach: false)
  route = [("Spin test", "Still"), ("Door click", "No click"), ("Pump sound", "Hums")]
  for (check, reading) in route {
    tab.click(check)
    expect tab.texts(css(".display b, .result > *")) == [reading, "Sharp · 100"]
  }

  send(tab, :door_lock)
  left = [1, 2, 3].map(nth => tab.count(css(".steps > :nth-child({nth}) .seen .part-number")))
  expect left == [5, 2, 1]
  expect tab.is_visible("That's mastery: no coach, and no check wasted.")
}
