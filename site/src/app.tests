import test_tabs { css, open_tab, role }
import ./page_helpers {
  each_area, four_cases, make_any_check, open_case, open_saved, saved_drill, send,
  send_first_suspect, start_over, store, stored_text, tab_holding,
}
import ./rules/cases { Case }
import ./rules/checks { Check }
import ./rules/diagnoses { Diagnosis }
import ./rules/samples { checked }

with test_tabs

test "checks narrow the suspects until one part is proved" {
  tab = open_case(Case(:no_drain, :pump))
  expect tab.texts(css("q")) == ["There's gray water sitting in the drum, and it won't go."]
  expect tab.texts(css(".suspect b"))
    == ["Air tube", "Pump filter", "Drain pump", "Drain hose", "Control board"]
  expect tab.is_disabled("Send a part")
  tab.click("Pump sound")
  expect tab.texts(css("#reading-pump_sound")) == ["Rattles"]
  expect tab.texts(css(".suspects .out b")) == ["Air tube", "Drain hose", "Control board"]
  expect tab.texts(css("#tally")) == ["2 of 5 still fit."]
  tab.click("Open the filter")
  expect tab.texts(css("#tally")) == ["Only 1 of 5 still fits. Send it."]
  send(tab, :pump)
  expect tab.is_visible("It was the drain pump, and you proved it.")
  expect tab.texts(css(".judgment > .eyebrow")) == ["Proved"]
  tab.click("Take the next call")
  expect tab.is_visible("Case 2 · Tom Reyes") and tab.is_disabled("Send a part")
  expect tab.count(css(".made")) == 0
}

test "the right part, sent too soon, is flagged as a guess" {
  tab = open_case(Case(:no_drain, :pump))
  tab.click("Pump sound")
  send(tab, :pump)
  expect tab.is_visible("Lucky guess · Premature")
  expect tab.texts(css("#explanation"))
    == ["The evidence also fit the pump filter. A good next check was “Water marks”."]
}

test "a wrong part that still fit is flagged as a guess" {
  tab = open_case(Case(:no_drain, :pump))
  tab.click("Pump sound")
  send(tab, :filter)
  expect tab.is_visible("Wrong guess · Premature")
  expect tab.is_visible("It was the drain pump, and you sent the pump filter.")
}

test "a part that had been ruled out is answered with the reading that did it" {
  tab = open_case(Case(:no_drain, :pump))
  tab.click("Pump sound")
  send(tab, :board)
  expect tab.texts(css("#explanation")) == [
    "You had ruled out the control board. “Pump sound” gave “Rattles”, where that fault gives “Silent”.",
  ]
}

test "a reload keeps the very first case, and then its readings" {
  tab = open_tab("/")
  dealt = stored_text(tab)
  tab.reload()
  expect dealt is not none and stored_text(tab) == dealt
  _ = make_any_check(tab)
  before = tab.texts(css("#ability, #snag, .suspect, .check"))
  tab.reload()
  expect tab.texts(css("#ability, #snag, .suspect, .check")) == before
    and tab.count(css(".made")) == 1
}

test "two tabs work on the same case, and a choice doesn't carry over to the next" {
  first = open_case(Case(:no_drain, :pump))
  second = open_tab("/")
  first.click("Pump sound")
  second.click("Open the filter")
  expect first.texts(css(".made .reading")) == ["Clean", "Rattles"]
  first.click("Pump filter")
  send(second, :pump)
  expect first.is_visible("It was the drain pump, and you proved it.")
  second.click("Take the next call")
  expect first.is_disabled("Send a part")
}

test "a saved drill that breaks the rules is set aside, with a notice" {
  text = each("not JSON", `{}`, `{"open":{"symptom":"leak","fault":"belt"}}`)
  tab = open_saved(text, area: each_area())
  expect tab.has_text(role(:alert), "couldn't be read") and tab.is_visible("Case 1 · Ada Okafor")
}

test "the arrow keys can pass over the drill's tab without losing the focus" {
  tab = open_case(Case(:no_drain, :pump))
  send(tab, :pump)
  if each(false, true) { tab.click("Take the next call") }
  tab.click("Progress")
  tab.press("left")
  expect tab.is_focused("Drill")
}

test "the second half of a double click does nothing on the screen that the first brought" {
  tab = open_case(Case(:wet_load, :pump))
  tab.resize(each(390, 700, 1366), 800)
  tab.click("Drain pump")
  tab.double_click("Send the drain pump")
  expect tab.is_visible("Lucky guess · Premature")
  tab.double_click("Take the next call")
  expect tab.is_visible("Case 2 · Tom Reyes") and tab.count(css(".made")) == 0
  expect tab.is_checked("Coach") and tab.is_disabled("Send a part")
}

test "the drill goes on when nothing can be saved" {
  tab = open_case(Case(:no_drain, :pump))
  tab.set_storage_full(true)
  tab.click("Pump sound")
  tab.click("Open the filter")
  send(tab, :pump)
  expect tab.is_visible("It was the drain pump, and you proved it.")
}

test "every screen fits a small phone, even after every check" {
  tab = open_case(checked(:wet_load, :pump, Check.all))
  tab.resize(340, 700)
  for control in ["Drain pump", "Send the drain pump", "Progress", "Manual"] {
    tab.click(control)
    expect not tab.overflows_horizontally(css("html"))
  }
}

test "random presses never break the page" {
  set_time_limit(120s)
  case = each(
    Case(:leak, :filter),
    Case(:leak, :filter, caller: :looks),
    Case(:leak, :filter, snag: :water_marks),
  )

  open_case(case, history: four_cases()).run_random_steps(150)
}

test "a thousand cases are kept and added up" {
  history = List.filled_by(1000, at => four_cases()[at % 4])
  tab = open_case(Case(:no_drain, :filter), history: history)
  tab.click("Open the filter")
  send(tab, :filter)
  tab.click("Take the next call")
  tab.click("Progress")
  expect tab.texts(css(".figures dd")) == ["1001", "250", "500", "500 of 1251", "40", "0", "0"]
}

test "a part isn't sent for a case that another tab has dealt unseen" {
  tab = open_case(Case(:no_drain, :pump))
  tab.click("Drain pump")
  history: List<Diagnosis> = four_cases()[..each(0, 4)]
  store(tab, saved_drill(Case(:leak, :filter), history: history), is_heard: false)
  tab.click("Send the drain pump")
  expect tab.texts(css("q")) == ["There's a puddle on my floor after every wash."]
  expect tab.is_disabled("Send a part")
}

test "misreading a settled case is wrong, but isn't premature" {
  tab = open_case(checked(:no_drain, :filter, [:open_filter]))
  send(tab, :pump)
  expect tab.texts(css(".judgment > .eyebrow")) == ["Misread"]
  tab.click("Progress")
  expect tab.texts(css(".figures dd")) == ["1", "1", "0", "0 of 1", "50", "0", "0"]
}

test "a choice doesn't carry over to a later case that has the same complaint" {
  tab = open_case(Case(:no_drain, :pump))
  tab.click("Drain pump")
  store(tab, saved_drill(Case(:no_drain, :filter), history: four_cases()))
  expect tab.is_visible("Case 5 · Priya Novak") and tab.is_disabled("Send a part")
}

test "starting over doesn't always deal the same case" {
  tab = open_tab("/")
  dealt = List.filled_by(4, _ => {
    store(tab, saved_drill(Case(:leak, :filter), history: four_cases()))
    start_over(tab)
    stored_text(tab)
  })

  expect Set.of(dealt).size > 1
}

test "a new drill and a next call may have any caller and a snag or none, which outlast a reload" {
  set_time_limit(120s)
  is_first = each(true, false)
  tab = open_tab("/")
  var abilities = Set<Text>(), snags = Set<Text>()
  for _ in 0..15 {
    if is_first {
      store(tab, none)
    } else {
      send_first_suspect(tab)
      tab.click("Take the next call")
    }

    (ability, snag) = (tab.texts(css("#ability b")), tab.texts(css("#snag b")))
    tab.reload()
    expect tab.texts(css("#ability b")) == ability
    expect tab.texts(css(".snagged")) == snag.map(label => "{label} Snag on this call")
    abilities.add(ability.join(""))
    snags.add(snag.join(""))
  }

  expect abilities == Set.of(["can look and listen", "can run tests", "has a meter"])
  expect snags.has("") and snags.size >= 3
}

// The page saved this when "Never finishes" listed eight suspects, and called it mastery.
const first_edition_case = `{"symptom":"stalls","fault":"motor","checks":["fill_test","heat_test",`
  + `"drain_test"],"was_coached":false,"crossed_off":[]}`

test "a case that was saved with fewer suspects is judged by them all, past or open" {
  is_open = each(false, true)
  tab = open_saved(
    if is_open {
      `{"history":[],"open":` + first_edition_case + `,"has_coach":false}`
    } else {
      `{"history":[{"case":` + first_edition_case + `,"named":"motor"}],"has_coach":false}`
    },
    area: :local,
  )

  expect tab.count(role(:alert)) == 0
  if is_open { send(tab, :motor) }
  expect tab.texts(css(".judgment > .eyebrow")) == ["Lucky guess · Premature"]
  expect tab.has_text(
    css("#explanation"),
    "The evidence also fit the drive belt, the motor brushes and the speed sensor.",
  )
  expect tab.is_visible("0 of 19 mastered")
  tab.click("Progress")
  expect tab.texts(css("#coming-back b")) == ["the motor"]
  expect tab.texts(css("#favorite b")) == ["the motor"]
}

// Cases took turns when this was saved, and the fourth would have been a review of the filter.
test "a case that was saved with no reason isn't given one" {
  tab = open_saved(
    `{"history":[{"case":{"symptom":"no_drain","fault":"filter"},"named":"pump"},`
      + `{"case":{"symptom":"noise","fault":"dampers","checks":["push_drum"]},"named":"dampers"},`
      + `{"case":{"symptom":"leak","fault":"door_seal","checks":["turn_drum"]},"named":"door_seal"}],`
      + `"open":{"symptom":"leak","fault":"filter"}}`,
    area: :local,
  )

  send(tab, :filter)
  expect tab.is_visible("Case 4 · Omar Bell") and tab.count(css("#purpose")) == 0
  for control in ["Progress", "Case 2"] { tab.click(control) }
  expect tab.is_visible("Case 2: Noisy") and tab.count(css("#purpose")) == 0
}

// The page saved this before there were callers, and the figures are those that it showed.
const drill_without_callers = `{"history":[{"case":{"symptom":"no_turn","fault":"motor",`
  + `"purpose":"practice","checks":["turn_drum","motor_ohms","winding_ohms"],"was_coached":false,`
  + `"crossed_off":[]},"named":"motor"},{"case":{"symptom":"poor_wash","fault":"board",`
  + `"purpose":"practice","checks":["spin_test"],"was_coached":false,"crossed_off":[]},`
  + `"named":"inlet_hose"}],"open":{"symptom":"no_fill","fault":"door_lock","purpose":"practice",`
  + `"checks":["motor_volts"],"was_coached":false,"crossed_off":["inlet_hose"]},"has_coach":false}`

test "a drill that was saved with no callers is judged as before, and has every check on offer" {
  tab = open_saved(drill_without_callers, area: :local)
  expect tab.count(role(:alert)) == 0 and tab.texts(css("#ability b")) == ["has a meter"]
  expect tab.count(css(".check:not(.beyond)")) == 21 and not tab.is_visible("Book a technician")
  tab.click("Valve coil")
  expect tab.texts(css(".made .reading")) == ["900 Ω", "0 V"]
  tab.click("Progress")
  expect tab.texts(css(".figures dd")) == ["2", "1", "1", "0 of 4", "80", "0", "0"]
  expect tab.texts(css(".standing-mastered b, .standing-misjudged b")) == ["Motor", "Control board"]
  expect tab.texts(css("tbody td")).chunks(7).map(row => row[4..].join("|"))
    == ["Misread||100", "Proved||73"]
}

// The page saved this before there were snags, and the figures are those that it showed.
const drill_without_snags = `{"history":[{"case":{"symptom":"no_drain","fault":"filter",`
  + `"purpose":"practice","caller":"looks","checks":["water_marks","open_filter"],"booked_after":1,`
  + `"was_coached":false,"crossed_off":[]},"named":"filter"},{"case":{"symptom":"no_turn",`
  + `"fault":"motor","purpose":"practice","caller":"looks","checks":["turn_drum","motor_ohms",`
  + `"winding_ohms"],"booked_after":1,"was_coached":false,"crossed_off":[]},"named":"motor"}],`
  + `"open":{"symptom":"no_turn","fault":"belt","purpose":"practice","caller":"runs_tests",`
  + `"checks":["lock_click"],"was_coached":false,"crossed_off":[]},"has_coach":false}`

test "a drill that was saved with no snags has none, and is judged as before" {
  tab = open_saved(drill_without_snags, area: :local)
  expect tab.count(role(:alert)) == 0 and tab.count(css(".check:not(.beyond)")) == 14
  expect not tab.has_text(css("main"), "Snag")
  tab.click("Progress")
  expect tab.texts(css(".figures dd")) == ["2", "0", "0", "0 of 5", "87", "2", "1"]
  expect tab.texts(css(".standing-mastered b, .standing-proved b")) == ["Motor", "Pump filter"]
  expect tab.texts(css("tbody td")).chunks(7).map(row => row[4..].join("|"))
    == ["Proved|Justified|79", "Proved|Unjustified|100"]
  tab.click("Case 1")
  expect tab.is_visible("Case 1: Won't drain") and not tab.has_text(role(:dialog), "Snag")
}

// The page saved this before a drill could outlast a crash.
const drill_in_earlier_place = `{"history":[{"case":{"symptom":"no_drain","fault":"filter",`
  + `"purpose":"practice","caller":"has_meter","checks":["open_filter"],"was_coached":false,`
  + `"crossed_off":[]},"named":"filter"}],"open":{"symptom":"stalls","fault":"heater",`
  + `"purpose":"practice","caller":"looks","snag":"water_marks","checks":["soap_drawer"],`
  + `"was_coached":true,"crossed_off":[]},"has_coach":true}`

test "a drill that an earlier page saved carries on whole, until she erases it" {
  tab = tab_holding(drill_in_earlier_place, :local)

  // While storage is full, there's nowhere else to put it.
  tab.set_storage_full(each(false, true))
  for _ in 0..2 {
    tab.visit("/")
    expect tab.is_visible("1 of 19 mastered") and tab.is_visible("Case 2 · Tom Reyes")
    expect tab.texts(css("#snag b, .made .reading")) == ["Water marks", "Rinsed"]
  }

  tab.set_storage_full(false)
  start_over(tab)
  expect tab.stored(:local, "drill") != drill_in_earlier_place
  for _ in 0..2 {
    tab.reload()
    expect tab.is_visible("0 of 19 mastered") and tab.is_visible("Case 1 · Ada Okafor")
  }
}
