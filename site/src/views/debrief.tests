import test_tabs { css, open_tab }
import ../page_helpers { open_case, saved_between_calls, send, send_first_suspect, store }
import ../rules/purposes { Purpose }
import ../rules/samples { after_a_wrong_pump, checked, guessed, solved }

with test_tabs

test "the right part, sent too soon, is flagged as a guess" {
  tab = open_case(Case(:no_drain, :pump))
  tab.click("Pump sound")
  send(tab, :pump)
  expect tab.is_visible("Lucky guess · Premature")
  expect tab.texts(css("#explanation"))
    == ["The evidence also fit the pump filter. A good next check was “Water marks”."]
}

test "a wrong part that still fit is flagged as a guess" {
  tab = open_case(Case(:no_drain, :pump))
  tab.click("Pump sound")
  send(tab, :filter)
  expect tab.is_visible("Wrong guess · Premature")
  expect tab.is_visible("It was the drain pump, and you sent the pump filter.")
}

test "a part that had been ruled out is answered with the reading that did it" {
  tab = open_case(Case(:no_drain, :pump))
  tab.click("Pump sound")
  send(tab, :board)
  expect tab.texts(css("#explanation")) == [
    "You had ruled out the control board. “Pump sound” gave “Rattles”, where that fault gives “Silent”.",
  ]
}

test "misreading a settled case is wrong, but isn't premature" {
  tab = open_case(checked(:no_drain, :filter, [:open_filter]))
  send(tab, :pump)
  expect tab.texts(css(".judgment > .eyebrow")) == ["Misread"]
  tab.click("Progress")
  expect tab.texts(css(".figures dd")) == ["1", "1", "0", "0 of 1", "50", "0", "0"]
}

test "only an unaided proof with no waste is called mastery" {
  (controls, expected) = each(
    ("Coach,Open the filter", "That's mastery: no coach, and no check wasted."),
    ("Open the filter,Coach", "To master this fault, prove it without the coach."),
    ("Coach,Drain test,Open the filter", "To master this fault, prove it without wasting a check."),
    ("Coach,Pump sound", "A right guess isn't mastery, so this fault will be back."),
  )

  tab = open_case(Case(:no_drain, :filter))
  for control in controls.split(',') { tab.click(control) }
  send(tab, :filter)
  expect tab.texts(css("#consequence")) == [expected]
}

test "sending the favorite again is wrong, and the debrief says why the case was dealt" {
  case = Case(:no_drain, :air_tube, purpose: :lookalike(:pump))
  tab = open_case(case, history: [guessed(:pump, :filter)])
  send(tab, :pump)
  expect tab.is_visible("The caller gets the wrong spare, and this fault will be back.")
  expect tab.has_text(css("#purpose"), "You had been favoring the drain pump")
}

const review_reason = "Why this case? You had misjudged the pump filter, so it came back."

const lookalike_reason =
  "Why this case? You had been favoring the drain pump, so this case only looked like it."

test "case 4 may be a review, a lookalike or practice, and its debrief says which" {
  set_time_limit(120s)
  tab = open_tab("/")
  reasons = List.filled_by(18, _ => {
    store(tab, saved_between_calls(after_a_wrong_pump()))
    tab.click("Take the next call")
    send_first_suspect(tab)
    reason = tab.texts(css("#purpose")).join("")
    hidden = tab.texts(css(".part-card h3"))
    if reason == review_reason { expect hidden == ["6. Pump filter"] }
    if reason == lookalike_reason { expect hidden != ["7. Drain pump"] }
    reason
  })

  expect Set.of(reasons) == Set.of(["", review_reason, lookalike_reason])
}

// The filter under "Won't drain" could be dealt for any of the three.
test "the reason is the one it was dealt for, after a reload and in the past debriefs too" {
  (purpose, reason) = each<(Purpose, Str)>(
    (:review(:filter), review_reason),
    (:lookalike(:pump), lookalike_reason),
    (:practice, ""),
  )

  tab = open_case(Case(:no_drain, :filter, purpose: purpose), history: after_a_wrong_pump())
  tab.click("Open the filter")
  send(tab, :filter)
  expect tab.texts(css("#purpose")).join("") == reason
  tab.reload()
  expect tab.texts(css("#purpose")).join("") == reason
  for control in ["Take the next call", "Progress", "Case 4"] { tab.click(control) }
  expect tab.is_visible("Case 4: Won't drain") and tab.texts(css("#purpose")).join("") == reason
}

test "the focus goes to the verdict, which a second Enter doesn't skip, and then to the caller" {
  tab = open_case(Case(:no_drain, :pump))
  tab.click("Drain pump")
  tab.press_in("Send the drain pump", "enter")
  tab.press("enter")
  expect tab.is_focused(css(".judgment"))
  tab.press_in("Take the next call", "enter")
  expect tab.is_focused(css(".caller"))
}

test "mastering the last fault is celebrated, and guessing it isn't" {
  is_checked = each(true, false)
  others = Fault.all.filter(fault => fault != :filter).map(solved)
  tab = open_case(Case(:no_drain, :filter), history: others)
  tab.click("Coach")
  if is_checked { tab.click("Open the filter") }
  send(tab, :filter)
  expect tab.is_visible(css("#finished")) == is_checked
}

test "the course isn't over while a fault is only proved" {
  others = Fault.all.filter(fault => fault != :filter).map(solved)
  tab = open_case(Case(:no_drain, :filter), history: others)
  tab.click("Open the filter")
  send(tab, :filter)
  expect tab.is_visible("18 of 19 mastered") and not tab.is_visible(css("#finished"))
  expect tab.is_visible("Case 19 · Jonas Park")
}

test "the explanation names what else fit, beside the part that was sent" {
  tab = open_case(checked(:no_drain, :pump, [:pump_sound]))
  send(tab, :filter)
  expect tab.has_text(css(".verdict-hasty #explanation"), "The evidence also fit the drain pump.")
}

test "a proof is explained as one" {
  tab = open_case(checked(:no_drain, :filter, [:open_filter]))
  send(tab, :filter)
  expect tab.texts(css(".verdict-proved #explanation")) == ["No other suspect fits these readings."]
}

test "an open motor circuit doesn't prove the brushes, since a burned motor reads the same" {
  tab = open_case(Case(:wet_load, :brushes), has_coach: false)
  tab.click("Motor circuit")
  expect tab.texts(css(".display b, .result > *")) == ["Open", "Narrow · 40"]
  send(tab, :brushes)
  expect tab.texts(css(".judgment > .eyebrow")) == ["Lucky guess · Premature"]
  expect tab.texts(css("#explanation"))
    == ["The evidence also fit the motor. A good next check was “Motor winding”."]
  expect tab.is_visible("0 of 19 mastered")
}

test "measuring the winding as well proves the brushes" {
  tab = open_case(Case(:wet_load, :brushes), has_coach: false)
  for check in ["Motor circuit", "Motor winding"] { tab.click(check) }
  expect tab.texts(css(".display b, .result > *")) == ["2 Ω", "Sharp · 100"]
  send(tab, :brushes)
  expect tab.is_visible("That's mastery: no coach, and no check wasted.")
}

test "a poor wash can be traced to the door lock" {
  tab = open_case(Case(:poor_wash, :door_lock), has_coach: false)
  route = [("Spin test", "Still"), ("Door click", "No click"), ("Pump sound", "Hums")]
  for (check, reading) in route {
    tab.click(check)
    expect tab.texts(css(".display b, .result > *")) == [reading, "Sharp · 100"]
  }

  send(tab, :door_lock)
  left = [1, 2, 3].map(nth => tab.count(css(".steps > :nth-child({nth}) .seen .part-number")))
  expect left == [5, 2, 1]
  expect tab.is_visible("That's mastery: no coach, and no check wasted.")
}
