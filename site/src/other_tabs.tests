// Two tabs on one drill. A tab is stale when another has saved a drill that it hasn't yet heard of.
import json
import test_tabs { css, open_tab, role }
import ./page_helpers {
  four_cases, long_history, open_case, saved_between_calls, saved_drill, send, store, stored_drill,
}
import ./rules/cases { Case }
import ./rules/diagnoses { Diagnosis }
import ./rules/drill { Drill }
import ./rules/samples { checked, visited }

with test_tabs

test "two tabs work on the same case, and a choice doesn't carry over to the next" {
  first = open_case(Case(:no_drain, :pump))
  second = open_tab("/")
  first.click("Pump sound")
  second.click("Open the filter")
  expect first.texts(css(".made .reading")) == ["Clean", "Rattles"]
  first.click("Pump filter")
  send(second, :pump)
  expect first.is_visible("It was the drain pump, and you proved it.")
  second.click("Take the next call")
  expect first.is_disabled("Send a part")
}

test "a choice doesn't carry over to a later case that has the same complaint" {
  tab = open_case(Case(:no_drain, :pump))
  tab.click("Drain pump")
  store(tab, saved_drill(Case(:no_drain, :filter), history: four_cases()))
  expect tab.is_visible("Case 5 · Priya Novak") and tab.is_disabled("Send a part")
}

// Every control that changes the open case, each with a setting of the coach in which it shows.
// Booking takes another caller, so it has tests of its own.
fn each_control() -> (Str, Bool) {
  each(
    ("Pump sound", true),
    ("Send the drain pump", true),
    ("Where next?", true),
    ("Coach", true),
    ("Coach", false),
    ("Cross off the air tube", false),
  )
}

test "no press reaches a case that another tab has changed unseen" {
  (control, is_coach_on) = each_control()
  elsewhere = each(
    saved_drill(Case(:leak, :filter), history: four_cases(), has_coach: is_coach_on),
    saved_drill(Case(:no_drain, :filter), has_coach: is_coach_on),
    saved_drill(Case(:no_drain, :pump, snag: :water_marks), has_coach: is_coach_on),
    saved_drill(checked(:no_drain, :pump, [:bucket]), has_coach: false),
  )

  tab = open_case(Case(:no_drain, :pump), has_coach: is_coach_on)
  tab.click("Drain pump")
  store(tab, elsewhere, is_heard: false)
  tab.click(control)
  latest = json.decode<Drill>(elsewhere)
  expect stored_drill(tab) == latest

  // The tab catches up, so that her next press is for the case that she sees.
  expect tab.texts(css("q")) == [latest.open?.symptom.complaint else ""]
  expect tab.count(css(".made")) == latest.open?.checks.size
  expect tab.is_checked("Coach") == latest.has_coach
}

test "late in a drill, a stale tab's press is still ignored, and gives no hint" {
  (control, is_coach_on) = each_control()
  earlier = long_history(1000)
  tab = open_case(Case(:no_drain, :pump), history: earlier, has_coach: is_coach_on)
  tab.click("Drain pump")
  elsewhere = saved_drill(Case(:no_drain, :filter), history: earlier, has_coach: is_coach_on)
  store(tab, elsewhere, is_heard: false)
  tab.click(control)
  expect stored_drill(tab) == json.decode<Drill>(elsewhere) and not tab.is_focused("Water marks")
}

test "each of those presses is saved from a tab that's up to date" {
  (control, is_coach_on) = each_control()
  tab = open_case(Case(:no_drain, :pump), has_coach: is_coach_on)
  tab.click("Drain pump")
  before = stored_drill(tab)
  tab.click(control)
  expect stored_drill(tab) is some(after) and after != before
}

test "a part isn't sent for a case that another tab has dealt unseen" {
  tab = open_case(Case(:no_drain, :pump))
  tab.click("Drain pump")
  history: List<Diagnosis> = four_cases()[..each(0, 4)]
  store(tab, saved_drill(Case(:leak, :filter), history: history), is_heard: false)
  tab.click("Send the drain pump")
  expect tab.texts(css("q")) == ["There's a puddle on my floor after every wash."]
  expect tab.is_disabled("Send a part")
}

test "a tab that has fallen behind books no visit" {
  case = Case(:no_turn, :motor, caller: :looks)
  elsewhere = saved_drill(
    each(
      checked(:no_turn, :motor, [:lock_click], caller: :looks),
      Case(:no_turn, :motor, caller: :runs_tests),
      visited(case, [:spin_test]),
      Case(:leak, :filter),
    )
  )

  tab = open_case(case)
  store(tab, elsewhere, is_heard: false)
  tab.click("Book a technician")
  expect stored_drill(tab) == json.decode<Drill>(elsewhere) and tab.count(role(:alert)) == 0
}

test "a stale debrief doesn't skip the verdict on a later case" {
  tab = open_case(Case(:no_drain, :pump))
  send(tab, :pump)
  store(tab, saved_between_calls(four_cases()), is_heard: false)
  tab.click("Take the next call")
  expect tab.is_visible("It was the heater, and you sent the drain pump.")
}
