// Drills that earlier pages saved: how they're moved, and that each still opens. The saved texts
// here are records of what those pages wrote, so never edit one.
import test_tabs { css, open_tab, role }
import ./page_helpers {
  four_cases, open_saved, saved_drill, send, start_over, store, stored_drill, stored_text,
  tab_holding,
}
import ./rules/cases { Case }

with test_tabs

test "an earlier page's drill is moved as the page opens, and every tab then works on it" {
  text = saved_drill(Case(:no_drain, :pump), history: four_cases())
  tabs = [open_saved(text, area: :local), open_tab("/")]
  expect stored_text(tabs[0]) == text and tabs[0].stored(:local, "drill") is none
  tabs[0].click("Pump sound")
  tabs[1].click("Open the filter")
  for tab in tabs {
    expect tab.texts(css(".made .reading")) == ["Clean", "Rattles"]
  }
}

// After a rollback, the earlier page finds no drill and saves a new one.
test "what an earlier page saves afterward never takes the place of this page's drill" {
  is_readable = each(true, false)
  earlier = each(saved_drill(Case(:leak, :filter), history: four_cases()[..1]), "not JSON")
  own = if is_readable { saved_drill(Case(:no_drain, :pump), history: four_cases()) } else { "?" }
  tab = open_saved(own)
  tab.store(:local, "drill", earlier)
  tab.reload()
  expect tab.has_text(css(".caller"), if is_readable { "Case 5 ·" } else { "Case 1 ·" })
  expect stored_text(tab) == own and tab.stored(:local, "drill") == earlier
}

test "clearing storage doesn't bring back an earlier page's drill that was moved on this visit" {
  tab = open_saved(saved_drill(Case(:no_drain, :pump), history: four_cases()), area: :local)
  store(tab, none)
  expect tab.is_visible("Case 1 · Ada Okafor") and stored_drill(tab) is not none
}

// The page saved this before a drill could outlast a crash.
const drill_in_earlier_place = `{"history":[{"case":{"symptom":"no_drain","fault":"filter",`
  + `"purpose":"practice","caller":"has_meter","checks":["open_filter"],"was_coached":false,`
  + `"crossed_off":[]},"named":"filter"}],"open":{"symptom":"stalls","fault":"heater",`
  + `"purpose":"practice","caller":"looks","snag":"water_marks","checks":["soap_drawer"],`
  + `"was_coached":true,"crossed_off":[]},"has_coach":true}`

test "a drill that an earlier page saved carries on whole, until she erases it" {
  tab = tab_holding(drill_in_earlier_place, :local)

  // While storage is full, there's nowhere else to put it.
  tab.set_storage_full(each(false, true))
  for _ in 0..2 {
    tab.visit("/")
    expect tab.is_visible("1 of 19 mastered") and tab.is_visible("Case 2 · Tom Reyes")
    expect tab.texts(css("#snag b, .made .reading")) == ["Water marks", "Rinsed"]
  }

  tab.set_storage_full(false)
  start_over(tab)
  expect tab.stored(:local, "drill") != drill_in_earlier_place
  for _ in 0..2 {
    tab.reload()
    expect tab.is_visible("0 of 19 mastered") and tab.is_visible("Case 1 · Ada Okafor")
  }
}

// The page saved this before there were snags, and the figures are those that it showed.
const drill_without_snags = `{"history":[{"case":{"symptom":"no_drain","fault":"filter",`
  + `"purpose":"practice","caller":"looks","checks":["water_marks","open_filter"],"booked_after":1,`
  + `"was_coached":false,"crossed_off":[]},"named":"filter"},{"case":{"symptom":"no_turn",`
  + `"fault":"motor","purpose":"practice","caller":"looks","checks":["turn_drum","motor_ohms",`
  + `"winding_ohms"],"booked_after":1,"was_coached":false,"crossed_off":[]},"named":"motor"}],`
  + `"open":{"symptom":"no_turn","fault":"belt","purpose":"practice","caller":"runs_tests",`
  + `"checks":["lock_click"],"was_coached":false,"crossed_off":[]},"has_coach":false}`

test "a drill that was saved with no snags has none, and is judged as before" {
  tab = open_saved(drill_without_snags, area: :local)
  expect tab.count(role(:alert)) == 0 and tab.count(css(".check:not(.beyond)")) == 14
  expect not tab.has_text(css("main"), "Snag")
  tab.click("Progress")
  expect tab.texts(css(".figures dd")) == ["2", "0", "0", "0 of 5", "87", "2", "1"]
  expect tab.texts(css(".standing-mastered b, .standing-proved b")) == ["Motor", "Pump filter"]
  expect tab.texts(css("tbody td")).chunks(7).map(row => row[4..].join("|"))
    == ["Proved|Justified|79", "Proved|Unjustified|100"]
  tab.click("Case 1")
  expect tab.is_visible("Case 1: Won't drain") and not tab.has_text(role(:dialog), "Snag")
}

// The page saved this before there were callers, and the figures are those that it showed.
const drill_without_callers = `{"history":[{"case":{"symptom":"no_turn","fault":"motor",`
  + `"purpose":"practice","checks":["turn_drum","motor_ohms","winding_ohms"],"was_coached":false,`
  + `"crossed_off":[]},"named":"motor"},{"case":{"symptom":"poor_wash","fault":"board",`
  + `"purpose":"practice","checks":["spin_test"],"was_coached":false,"crossed_off":[]},`
  + `"named":"inlet_hose"}],"open":{"symptom":"no_fill","fault":"door_lock","purpose":"practice",`
  + `"checks":["motor_volts"],"was_coached":false,"crossed_off":["inlet_hose"]},"has_coach":false}`

test "a drill that was saved with no callers is judged as before, and has every check on offer" {
  tab = open_saved(drill_without_callers, area: :local)
  expect tab.count(role(:alert)) == 0 and tab.texts(css("#ability b")) == ["has a meter"]
  expect tab.count(css(".check:not(.beyond)")) == 21 and not tab.is_visible("Book a technician")
  tab.click("Valve coil")
  expect tab.texts(css(".made .reading")) == ["900 Ω", "0 V"]
  tab.click("Progress")
  expect tab.texts(css(".figures dd")) == ["2", "1", "1", "0 of 4", "80", "0", "0"]
  expect tab.texts(css(".standing-mastered b, .standing-misjudged b")) == ["Motor", "Control board"]
  expect tab.texts(css("tbody td")).chunks(7).map(row => row[4..].join("|"))
    == ["Misread||100", "Proved||73"]
}

// Cases took turns when this was saved, and the fourth would have been a review of the filter.
test "a case that was saved with no reason isn't given one" {
  tab = open_saved(
    `{"history":[{"case":{"symptom":"no_drain","fault":"filter"},"named":"pump"},`
      + `{"case":{"symptom":"noise","fault":"dampers","checks":["push_drum"]},"named":"dampers"},`
      + `{"case":{"symptom":"leak","fault":"door_seal","checks":["turn_drum"]},"named":"door_seal"}],`
      + `"open":{"symptom":"leak","fault":"filter"}}`,
    area: :local,
  )

  send(tab, :filter)
  expect tab.is_visible("Case 4 · Omar Bell") and tab.count(css("#purpose")) == 0
  for control in ["Progress", "Case 2"] { tab.click(control) }
  expect tab.is_visible("Case 2: Noisy") and tab.count(css("#purpose")) == 0
}

// The page saved this when "Never finishes" listed eight suspects, and called it mastery.
const first_edition_case = `{"symptom":"stalls","fault":"motor","checks":["fill_test","heat_test",`
  + `"drain_test"],"was_coached":false,"crossed_off":[]}`

test "a case that was saved with fewer suspects is judged by them all, past or open" {
  is_open = each(false, true)
  tab = open_saved(
    if is_open {
      `{"history":[],"open":` + first_edition_case + `,"has_coach":false}`
    } else {
      `{"history":[{"case":` + first_edition_case + `,"named":"motor"}],"has_coach":false}`
    },
    area: :local,
  )

  expect tab.count(role(:alert)) == 0
  if is_open { send(tab, :motor) }
  expect tab.texts(css(".judgment > .eyebrow")) == ["Lucky guess · Premature"]
  expect tab.has_text(
    css("#explanation"),
    "The evidence also fit the drive belt, the motor brushes and the speed sensor.",
  )
  expect tab.is_visible("0 of 19 mastered")
  tab.click("Progress")
  expect tab.texts(css("#coming-back b")) == ["the motor"]
  expect tab.texts(css("#favorite b")) == ["the motor"]
}
