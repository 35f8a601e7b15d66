// What a hint advises, that it counts as help, how long it lasts in this tab and beside another,
// and what it shows wherever the mouse rests.
import test_tabs { BrowserTab, css, open_tab, wait }
import ../page_helpers {
  book, control_spots, lit, lit_controls, long_history, marked, open_case, saved_drill, send, store,
}
import ../rules/callers { Caller }
import ../rules/faults { Symptom }
import ../rules/samples { checked }
import ../rules/scoring { points_for }

with test_tabs

test "following the hints proves a case with full marks" {
  tab = open_case(Case(:no_drain, :filter), history: long_history(each(0, 1000)))
  tab.click("Where next?")
  expect tab.is_focused("Water marks")
  tab.press("enter")
  tab.click("Where next?")
  expect tab.is_focused("Open the filter")
  tab.press("enter")
  expect tab.is_disabled("Where next?")
  expect tab.is_visible("2 checks, averaging 100 out of 100.")
}

// Takes each hint until there's none, and returns what they were.
fn follow_hints(tab: BrowserTab) -> List<Text> {
  var hints = List<Text>()
  while not tab.is_disabled("Where next?") {
    expect lit(tab) == []
    tab.click("Where next?")
    hints.extend(tab.texts(css(":is({lit_controls}):focus")))
    expect tab.has_text(css("#how"), "book a technician") == (hints.last() == book)
    tab.press("enter")
  }

  hints
}

test "the hints lead each caller to a proof, by a visit where one is justified" {
  (caller, route) = each<(Caller, Str)>(
    (:looks, "Door click, Turn the drum, Book a technician, Spin test, Motor winding"),
    (:runs_tests, "Door click, Turn the drum, Spin test, Book a technician, Motor winding"),
    (:has_meter, "Motor supply, Turn the drum, Motor winding"),
  )

  tab = open_case(Case(:no_turn, :motor, caller: caller), history: long_history(each(0, 1000)))
  expect follow_hints(tab).join(", ") == route
  expect tab.has_text(css("#average"), "averaging 100 out of 100.")
}

test "the hints go around a snag or book a visit for it, and are the coach's route in the debrief" {
  (case, route) = each<(Case, Str)>(
    (Case(:no_turn, :belt, caller: :looks, snag: :turn_drum), "Visit, Motor supply, Turn the drum"),
    (
      Case(:no_turn, :belt, caller: :runs_tests, snag: :turn_drum),
      "Door click, Spin test, Visit, Turn the drum",
    ),
    (Case(:no_turn, :speed_sensor, snag: :motor_volts), "Door click, Motor circuit, Turn the drum"),
  )

  tab = open_case(case)
  expect follow_hints(tab).join(", ").replace(book, "Visit") == route
  send(tab, case.fault)
  taken = tab.texts(css(".stop"))
  tab.click("The coach's route")
  expect tab.texts(css(".stop")) == taken
}

test "a hint counts as help, even before the first check" {
  tab = open_case(Case(:no_drain, :pump))
  tab.click("Where next?")
  tab.click("Coach")
  expect tab.has_text(css("#coach-note"), "The coach has helped")
}

test "a hint counts as help late in a drill too" {
  tab = open_case(Case(:no_drain, :filter), history: long_history(30))
  for control in ["Where next?", "Coach", "Open the filter"] { tab.click(control) }
  send(tab, :filter)
  expect tab.texts(css(".judgment > .eyebrow")) == ["Proved"]
  expect tab.texts(css("#consequence")) == ["To master this fault, prove it without the coach."]
}

test "a hint to book a technician counts as help" {
  tab = open_case(checked(:no_turn, :motor, [:turn_drum], caller: :looks))
  expect lit(tab) == []
  for control in ["Where next?", "Coach"] { tab.click(control) }
  expect tab.has_text(css("#coach-note"), "The coach has helped")
}

test "a hint that's passed over is withdrawn" {
  tab = open_case(Case(:no_drain, :filter))
  tab.click("Where next?")
  expect lit(tab) == ["Water marks"]
  tab.click("Pump sound")
  expect lit(tab) == []
}

test "another screen drops a hint's mark, but the hint still counts as help" {
  tab = open_case(Case(:no_drain, :pump, caller: :looks))
  tab.click("Where next?")
  expect marked(tab) == ["Water marks"]
  for control in ["Manual", "Drill"] { tab.click(control) }
  expect marked(tab) == [] and lit(tab) == []
  tab.click("Where next?")
  expect marked(tab) == ["Water marks"]

  tab.click("Coach")
  for (check, reading) in [("Water marks", "None"), ("Door click", "Clicks")] {
    tab.click(check)
    expect tab.texts(css(".display b, .result > *")) == [reading, "Sharp · 100"]
  }

  send(tab, :pump)
  expect tab.texts(css(".judgment > .eyebrow, #consequence"))
    == ["Proved", "To master this fault, prove it without the coach."]
}

test "a hint to book a technician keeps its mark while she points, until a check is really made" {
  tab = open_case(checked(:no_turn, :motor, [:turn_drum], caller: :looks))
  tab.click("Where next?")
  expect marked(tab) == [book]
  tab.hover("Spin test")
  expect lit(tab) == [book, "Spin test Needs a technician"] and marked(tab) == [book]
  expect tab.texts(css("#how, #note-speed_sensor"))
    == ["If so: Gives up", "Bail out the drum and have it spin."]

  tab.click("Spin test")
  expect tab.texts(css(".made")) == ["Turn the drum Smooth"] and marked(tab) == [book]
  tab.click("Door click")
  expect tab.texts(css(".result .score, #tally")) == ["Sharp · 100", "3 of 6 still fit."]
  expect marked(tab) == []
}

test "a hint that wasn't counted as help isn't given" {
  tab = open_case(Case(:no_drain, :pump))
  store(tab, saved_drill(Case(:no_drain, :pump), has_coach: false), is_heard: false)
  tab.click("Where next?")
  expect tab.has_text(css("#coach-note"), "You're on your own.")
  expect lit(tab) == [] and not tab.is_focused("Water marks")
}

test "a visit that another tab books puts every check on offer here, and withdraws a hint" {
  tab = open_case(Case(:no_turn, :motor, caller: :looks))
  tab.click("Where next?")
  tab.focus("Coach")
  expect lit(tab) == ["Door click"]
  open_tab("/").click("Book a technician")
  expect lit(tab) == [] and tab.count(css(".beyond")) == 0 and tab.is_visible("Visit: Unjustified")
}

test "a hint isn't carried into a fresh drill that has the same complaint" {
  tab = open_case(Case(:no_drain, :pump))
  tab.click("Where next?")
  tab.focus("Coach")
  expect lit(tab) == ["Water marks"]
  store(tab, saved_drill(Case(:no_drain, :filter), has_coach: false))
  expect tab.has_text(css("#coach-note"), "You're on your own.")
  expect lit(tab) == []
}

test "a hint isn't carried into a case that differs only in its snag" {
  tab = open_case(Case(:no_drain, :pump))
  tab.click("Where next?")
  tab.focus("Coach")
  var other = Case(:no_drain, :pump, snag: :water_marks)
  other.mark_coached()
  store(tab, saved_drill(other))
  expect tab.count(css(".snagged")) == 1 and lit(tab) == []
}

test "a hint is withdrawn once another tab has settled the case" {
  tab = open_case(Case(:no_drain, :filter))
  tab.click("Where next?")
  tab.focus("Coach")
  expect lit(tab) == ["Water marks"]
  open_tab("/").click("Open the filter")
  expect tab.has_text(css("#tally"), "Send it.") and lit(tab) == []
}

test "whatever another tab has checked, a hint that's still shown gets full marks" {
  tab = open_case(Case(:no_drain, :filter))
  tab.click("Where next?")
  tab.focus("Coach")
  expect lit(tab).size == 1
  for fault in Symptom.no_drain.suspects() {
    for made in 0..=Check.all.size {
      // The first of these has no check, so there the hint still shows.
      var case = checked(:no_drain, fault, Check.all[max(0, made - 1)..made])
      case.mark_coached()
      store(tab, saved_drill(case))
      shown = lit(tab)
      hinted = Check.all.first_where(it => shown.has(it.label)) else continue
      expect points_for(hinted, case.suspects(), case.reach()) == 100
    }
  }
}

fn is_in_view(tab: BrowserTab, target: Str, height: Int) -> Bool {
  box = tab.bounding_box(target)
  box.y >= 0.0 and box.y + box.height <= F64(height)
}

// The browser only notices at a later frame that the page has scrolled under the mouse.
fn click_for_hint(tab: BrowserTab) {
  tab.click("Where next?")
  wait(200ms)
}

test "a hint that scrolls the page lights its own check, and keeps its mark when the mouse moves" {
  tab = open_case(Case(:stalls, :inlet_hose, caller: :looks))
  tab.resize(1366, 650)
  click_for_hint(tab)
  expect is_in_view(tab, "Soap drawer", 650) and tab.count(css("#check-motor_volts:hover")) == 1
  expect lit(tab) == ["Soap drawer"] and marked(tab) == ["Soap drawer"]
  expect tab.texts(css("#how")) == ["Add soap, start a wash and see if it goes."]
  expect tab.texts(css("#note-inlet_hose")) == ["If so: Soap left"]

  tab.hover("Motor supply")
  expect tab.texts(css("#note-speed_sensor")) == ["If so: Surges"]
  expect marked(tab) == ["Soap drawer"]

  tab.click("Soap drawer")
  expect tab.texts(css(".result .score, #tally")) == ["Sharp · 100", "5 of 15 still fit."]
  expect marked(tab) == []
}

test "a hint that scrolls the page doesn't light a poorer check that's on offer" {
  tab = open_case(Case(:stalls, :inlet_hose))
  tab.resize(1280, 585)
  click_for_hint(tab)
  expect is_in_view(tab, "Spin test", 585) and tab.count(css("#check-winding_ohms:hover")) == 1
  expect lit(tab) == ["Spin test"] and marked(tab) == ["Spin test"]
}

fn needing_a_visit() -> Case {
  made: List<Check> = [:soap_drawer, :turn_drum, :open_filter]
  checked(:stalls, :heater, made, caller: :looks, snag: :water_marks)
}

test "a hint to book a technician isn't hidden by a mouse that rests on a check" {
  tab = open_case(needing_a_visit())
  expect tab.texts(css("#tally")) == ["8 of 15 still fit."]
  tab.hover("Spin test")
  tab.press_in("Where next?", "enter")
  expect lit(tab) == [book] and marked(tab) == [book]
  expect tab.texts(css("#how")) == ["This caller can prove none, so book a technician."]
  tab.press("enter")
  expect tab.is_visible("Visit: Justified") and marked(tab) == []
}

fn label_of(advice: Advice) -> Text {
  if advice is :make(check) { check.label } else { book }
}

// Everything that follows a check: what's lit, the note, the forecasts and the probe.
fn outlook(tab: BrowserTab) -> List<Text> {
  tab.texts(css("{lit_controls}, #how, .forecast"))
    + [tab.attribute(css(".probe"), "style") else ""]
}

// What a hint shows in a large window, with the mouse on no check.
fn undisturbed_hint(case: Case) -> List<Text> {
  tab = open_case(case)
  tab.resize(1366, 1000)
  tab.press_in("Where next?", "enter")
  seen = outlook(tab)
  tab.close()
  seen
}

test "in any window, a hint shows the coach's advice alone, in view, and moves no control" {
  set_time_limit(120s)
  symptom = each(Symptom.stalls, Symptom.wet_load, Symptom.no_turn)
  case = Case(symptom, :board, caller: Caller.all[each(0..Caller.all.size)])
  advised = label_of(advice_for(case) else panic("it's settled"))
  expected = undisturbed_hint(case)
  tab = open_case(case)
  for (width, height) in [
    (1366, 650), (1280, 585), (1024, 700), (961, 400), (700, 500), (320, 568),
  ] {
    tab.resize(width, height)
    tab.visit("/")
    before = control_spots(tab)
    click_for_hint(tab)
    expect outlook(tab) == expected and marked(tab) == [advised]
    expect is_in_view(tab, advised, height) and is_in_view(tab, css(".coach-mark svg"), height)
    expect control_spots(tab) == before
  }
}

test "wherever the mouse rests, a hint leads until she moves it or the focus, and keeps its mark" {
  set_time_limit(120s)
  case = each(Case(:stalls, :heater, caller: :looks), needing_a_visit())
  moves_mouse = each(true, false)
  advised = label_of(advice_for(case) else panic("it's settled"))
  expected = undisturbed_hint(case)
  tab = open_case(case)
  for check in Check.all {
    tab.hover(check.label)
    tab.press_in("Where next?", "enter")
    expect outlook(tab) == expected and marked(tab) == [advised]

    // The mouse stays on its check, which is all that's pointed at once the focus has left.
    if moves_mouse { tab.point_at(check.label, 9.0, 9.0) } else { tab.focus("Where next?") }
    if not case.checks.has(check) { expect tab.texts(css("#how")) == [check.how] }
    expect marked(tab) == [advised]
  }
}
