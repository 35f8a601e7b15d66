import test_tabs { BrowserTab, css }
import ../page_helpers { lit_controls, long_history, open_case, send }
import ../rules/faults { Symptom }
import ../rules/samples { after_a_wrong_pump, checked }

with test_tabs

test "pointing at a check shows what each suspect that's left would read" {
  tab = open_case(Case(:no_drain, :pump), history: long_history(each(0, 1000)))
  tab.click("Door click")
  expect tab.count(css(".forecast")) == 0
  tab.hover("Water marks")
  expect tab.texts(css(".suspect small"))
    == ["If so: In front", "If so: In front", "If so: None", "If so: Behind", "Ruled out"]
  expect tab.texts(css(".forecast:not(.abnormal)")) == ["If so: None"]
  expect tab.texts(css("#how")) == ["Look for marks on the floor, front and back."]
}

test "choosing a suspect marks the checks that it would upset" {
  tab = open_case(Case(:no_drain, :pump), history: long_history(each(0, 1000)))
  tab.click("Drain hose")
  expect tab.texts(css(".sign")) == ["Behind?", "Stays?"]
  expect tab.has_text(css(".dispatch"), "It's kinked shut")
}

test "two faults that have read alike look alike" {
  last_control = each("Where next?", "Coach")
  screens = [Fault.filter, Fault.pump].map(fault => {
    tab = open_case(Case(:no_drain, fault))
    for control in ["Pump sound", "Drain pump", last_control] { tab.click(control) }
    seen = (tab.texts(css("main")), tab.attribute(css(".machine"), "class"))
    tab.close()
    seen
  })

  expect screens[0] == screens[1]
}

// All that a screen says, and the marks on it that could single out a part.
fn look_at(tab: BrowserTab) -> Text {
  marks = [
    ".chosen",
    ".tone-suspect",
    ".tone-cleared",
    ".tone-broken",
    ".out",
    ".abnormal",
    lit_controls,
  ]
  marked = marks.map(mark => "{tab.count(css(mark))}: {tab.texts(css(mark)).join(", ")}")
  "{tab.screen()} {marked.join("; ")} {tab.attribute(css(".machine"), "class") else ""}"
}

// Each suspect is set beside the next one, after every check on which they agree.
test "no screen gives away a fault that the readings haven't" {
  set_time_limit(120s)
  (symptom, has_coach) = each((Symptom.no_drain, true), (Symptom.no_turn, false))
  suspects = symptom.suspects()
  at = each(1..suspects.size)
  (one, other) = (suspects[at - 1], suspects[at])
  made = Check.all.filter(check => not check.tells_apart(one, other))
  looks = [one, other].map(fault => {
    tab = open_case(checked(symptom, fault, made), has_coach: has_coach)
    seen = ["Drill", one.part, "Progress", "Manual", "Only this call's suspects"].map(control => {
      tab.click(control)
      look_at(tab)
    })

    tab.close()
    seen
  })

  expect looks[0] == looks[1]
}

// Between them, the four cases have every purpose and two faults, which read alike on these checks.
test "no screen shows why a case was dealt or what it hides, early in a drill or late" {
  set_time_limit(120s)
  (cases_before, snag) = each<(Int, Check?)>((0, none), (1000, none), (0, :open_filter))
  history = long_history(cases_before) + after_a_wrong_pump()
  controls = ["Where next?", "Pump sound", "Pump filter", "Coach", "Progress", "Manual"]
  cases = [
    Case(:no_drain, :pump, snag: snag),
    Case(:no_drain, :filter, snag: snag),
    Case(:no_drain, :filter, purpose: :review(:filter), snag: snag),
    Case(:no_drain, :filter, purpose: :lookalike(:pump), snag: snag),
  ]
  looks = cases.map(case => {
    tab = open_case(case, history: history)
    at_first = look_at(tab)
    seen = controls.map(control => {
      tab.click(control)
      look_at(tab)
    })

    tab.close()
    (at_first, seen)
  })

  for look in looks[1..] { expect look == looks[0] }
}

test "without the coach, checks are scored but nothing says what they rule out" {
  tab = open_case(Case(:no_drain, :pump), history: long_history(each(0, 1000)))
  for control in ["Coach", "Pump sound", "Drain hose"] { tab.click(control) }
  tab.hover("Water marks")
  helps = [css(".out"), css(".tone-cleared"), css(".forecast"), css(".sign"), css(".steps")]
  expect helps.all(help => tab.count(help) == 0) and not tab.is_visible("Where next?")
  expect tab.texts(css(".result > *")) == ["Sharp · 100"]
  expect tab.has_text(css("#coach-note"), "You're on your own.")

  tab.click("Coach")
  tab.hover("Water marks")
  expect helps.all(help => tab.count(help) > 0) and tab.is_visible("Where next?")
  tab.click("Coach")
  expect tab.has_text(css("#coach-note"), "The coach has helped")
}

test "pencil marks can be undone, outlast a reload, and prove nothing" {
  tab = open_case(Case(:no_drain, :pump))
  tab.click("Coach")
  for fault in Case(:no_drain, :pump).suspects() { tab.click("Cross off {fault.noun()}") }
  tab.click("Cross off the drain pump")
  tab.reload()
  expect tab.texts(css(".suspects > :not(.out) b")) == ["Drain pump"]
  expect tab.texts(css(".pin.tone-suspect")) == ["7"]
  send(tab, :pump)
  expect tab.is_visible("Lucky guess · Premature")
}

test "a part that she has crossed off is judged as she sent it" {
  tab = open_case(Case(:no_drain, :pump))
  for control in ["Coach", "Pump sound", "Open the filter", "Cross off the drain hose"] {
    tab.click(control)
  }

  send(tab, :drain_hose)
  expect tab.is_visible("It was the drain pump, and you sent the drain hose.")
  expect tab.is_visible("0 of 19 mastered")
}
