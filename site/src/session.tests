// A tab is stale when another has saved a drill that it hasn't yet heard of.
import json
import test_tabs { BrowserTab, css, open_tab, role }
import ./page_helpers {
  each_area, four_cases, long_history, make_any_check, open_case, open_saved, saved_between_calls,
  saved_drill, send, send_first_suspect, store, stored_drill, stored_text, tab_holding,
}
import ./rules/cases { Case }
import ./rules/samples { checked, visited }

with test_tabs

// Every control that changes the open case, each with a setting of the coach in which it shows.
// Booking takes another caller, so it has tests of its own.
fn each_control() -> (Str, Bool) {
  each(
    ("Pump sound", true),
    ("Send the drain pump", true),
    ("Where next?", true),
    ("Coach", true),
    ("Coach", false),
    ("Cross off the air tube", false),
  )
}

test "no press reaches a case that another tab has changed unseen" {
  (control, is_coach_on) = each_control()
  elsewhere = each(
    saved_drill(Case(:leak, :filter), history: four_cases(), has_coach: is_coach_on),
    saved_drill(Case(:no_drain, :filter), has_coach: is_coach_on),
    saved_drill(Case(:no_drain, :pump, snag: :water_marks), has_coach: is_coach_on),
    saved_drill(checked(:no_drain, :pump, [:bucket]), has_coach: false),
  )

  tab = open_case(Case(:no_drain, :pump), has_coach: is_coach_on)
  tab.click("Drain pump")
  store(tab, elsewhere, is_heard: false)
  tab.click(control)
  latest = json.decode<Drill>(elsewhere)
  expect stored_drill(tab) == latest

  // The tab catches up, so that her next press is for the case that she sees.
  expect tab.texts(css("q")) == [latest.open?.symptom.complaint else ""]
  expect tab.count(css(".made")) == latest.open?.checks.size
  expect tab.is_checked("Coach") == latest.has_coach
}

test "late in a drill, a stale tab's press is still ignored, and gives no hint" {
  (control, is_coach_on) = each_control()
  earlier = long_history(1000)
  tab = open_case(Case(:no_drain, :pump), history: earlier, has_coach: is_coach_on)
  tab.click("Drain pump")
  elsewhere = saved_drill(Case(:no_drain, :filter), history: earlier, has_coach: is_coach_on)
  store(tab, elsewhere, is_heard: false)
  tab.click(control)
  expect stored_drill(tab) == json.decode<Drill>(elsewhere) and not tab.is_focused("Water marks")
}

test "each of those presses is saved from a tab that's up to date" {
  (control, is_coach_on) = each_control()
  tab = open_case(Case(:no_drain, :pump), has_coach: is_coach_on)
  tab.click("Drain pump")
  before = stored_drill(tab)
  tab.click(control)
  expect stored_drill(tab) is some(after) and after != before
}

test "a tab that has fallen behind books no visit" {
  case = Case(:no_turn, :motor, caller: :looks)
  elsewhere = saved_drill(
    each(
      checked(:no_turn, :motor, [:lock_click], caller: :looks),
      Case(:no_turn, :motor, caller: :runs_tests),
      visited(case, [:spin_test]),
      Case(:leak, :filter),
    )
  )

  tab = open_case(case)
  store(tab, elsewhere, is_heard: false)
  tab.click("Book a technician")
  expect stored_drill(tab) == json.decode<Drill>(elsewhere) and tab.count(role(:alert)) == 0
}

test "a stale debrief doesn't skip the verdict on a later case" {
  tab = open_case(Case(:no_drain, :pump))
  send(tab, :pump)
  store(tab, saved_between_calls(four_cases()), is_heard: false)
  tab.click("Take the next call")
  expect tab.is_visible("It was the heater, and you sent the drain pump.")
}

test "the case on show after storage is cleared outlasts a reload" {
  tab = open_tab("/")
  store(tab, none)
  shown = tab.texts(css("q"))
  expect stored_drill(tab) is not none
  tab.reload()
  expect tab.texts(css("q")) == shown
}

// Two fresh drills are sometimes alike by chance, so this tries a few.
test "clearing storage doesn't bring back the case whose answer she has just seen" {
  tab = open_tab("/")
  answers = List.filled_by(4, _ => {
    send_first_suspect(tab)
    answer = tab.texts(css(".part-card h3"))
    store(tab, none)
    answer
  })

  expect Set.of(answers).size > 1
}

type Restart = started_over | cleared | cleared_unheard

fn restart(tab: BrowserTab, how: Restart) {
  match how {
    :started_over => {
      page_helpers.start_over(tab)
      tab.click("Drill")
    }
    :cleared => store(tab, none)
    :cleared_unheard => {
      store(tab, none, is_heard: false)
      tab.click("Take the next call")
    }
  }
}

test "however a drill starts again, its case is newly dealt, and is saved before any press" {
  how = Restart.all[each(0..Restart.all.size)]
  tab = open_tab("/")
  dealt = List.filled_by(4, _ => {
    send_first_suspect(tab)
    restart(tab, how)
    kept = stored_drill(tab)?.open
    expect tab.texts(css("q")) == [kept?.symptom.complaint else "nothing is saved"]
    kept?.fault
  })

  expect dealt.any(fault => fault != dealt[0])
}

test "tabs that all hear of a clearing end up on the one case that's saved" {
  tabs = List.filled_by(3, _ => open_tab("/"))
  store(tabs[0], none)
  complaint = stored_drill(tabs[0])?.open?.symptom.complaint else "nothing is saved"
  for tab in tabs { expect tab.texts(css("q")) == [complaint] }
  _ = make_any_check(tabs[1])
  for tab in tabs { expect tab.count(css(".made")) == 1 }
}

test "a first case that can't be saved keeps its complaint" {
  tab = tab_holding(each<Str?>(none, "not JSON"), each_area())
  tab.set_storage_full(true)
  tab.visit("/")
  complaint = tab.texts(css("q"))
  for made in 1..=3 {
    _ = make_any_check(tab)
    expect tab.texts(css("q")) == complaint and tab.count(css(".made")) == made
  }
}

// Another version of the page may be able to read it.
test "a drill that can't be read is left alone until the first press, and is then set aside" {
  area = each_area()
  tab = open_saved("not JSON", area: area)
  expect tab.stored(area, "drill") == "not JSON"
  label = make_any_check(tab)
  expect stored_drill(tab)?.open?.checks == Check.all.filter(check => check.label == label)
  expect tab.stored(area, "drill.unread") == "not JSON" and tab.stored(:local, "drill") is none
}

test "an earlier page's drill is moved as the page opens, and every tab then works on it" {
  text = saved_drill(Case(:no_drain, :pump), history: four_cases())
  tabs = [open_saved(text, area: :local), open_tab("/")]
  expect stored_text(tabs[0]) == text and tabs[0].stored(:local, "drill") is none
  tabs[0].click("Pump sound")
  tabs[1].click("Open the filter")
  for tab in tabs {
    expect tab.texts(css(".made .reading")) == ["Clean", "Rattles"]
  }
}

// After a rollback, the earlier page finds no drill and saves a new one.
test "what an earlier page saves afterward never takes the place of this page's drill" {
  is_readable = each(true, false)
  earlier = each(saved_drill(Case(:leak, :filter), history: four_cases()[..1]), "not JSON")
  own = if is_readable { saved_drill(Case(:no_drain, :pump), history: four_cases()) } else { "?" }
  tab = open_saved(own)
  tab.store(:local, "drill", earlier)
  tab.reload()
  expect tab.has_text(css(".caller"), if is_readable { "Case 5 ·" } else { "Case 1 ·" })
  expect stored_text(tab) == own and tab.stored(:local, "drill") == earlier
}

fn call_on_show(tab: BrowserTab) -> List<Text> { tab.texts(css("q, #ability, #snag")) }

test "the call that's dealt after an unreadable drill outlasts reloads" {
  tab = open_saved("not JSON", area: :local)
  call = call_on_show(tab)
  for _ in 0..5 {
    tab.reload()
    expect call_on_show(tab) == call and tab.has_text(role(:alert), "couldn't be read")
    expect tab.stored(:local, "drill") == "not JSON"
  }

  _ = make_any_check(tab)
  reading = tab.texts(css(".made"))
  tab.reload()
  expect call_on_show(tab) == call and tab.texts(css(".made")) == reading
  expect tab.stored(:local, "drill.unread") == "not JSON" and tab.count(role(:alert)) == 0
}

// Sends a part, and returns the call with its hidden fault.
fn reveal_call(tab: BrowserTab) -> List<Text> {
  send_first_suspect(tab)
  call_on_show(tab) + tab.texts(css(".part-card h3"))
}

// Storage is full while she peeks, so the reload undoes that.
fn peek_and_reload(tab: BrowserTab) -> List<Text> {
  tab.set_storage_full(true)
  call = reveal_call(tab)
  tab.set_storage_full(false)
  tab.reload()
  call
}

test "whatever was saved, the call on show keeps its hidden fault, in every tab and after a reload" {
  text = each<Str?>(none, "", "not JSON", `{}`, `{"open":{"symptom":"leak","fault":"belt"}}`)
  area = each_area()
  tab = tab_holding(text, area)
  tab.visit("/")
  if area == :unsent and each(false, true) {
    // This time it happens while the page is open. A tab keeps the last drill that it could read
    // until it's reloaded.
    _ = make_any_check(tab)
    tab.store(area, "drill", text)
    if text is not none { tab.reload() }
  }

  call = peek_and_reload(tab)
  other = open_tab("/")
  expect peek_and_reload(other) == call and peek_and_reload(tab) == call
  if text is not none { expect tab.stored(area, "drill") == text }
  expect reveal_call(tab) == call and other.texts(css(".part-card h3")) == call[call.size - 1..]
}

test "a tab that still shows a drill that has gone bad leaves another tab's call alone" {
  store(open_case(Case(:no_drain, :pump)), "not JSON", is_heard: each(true, false))
  tab = open_tab("/")
  call = peek_and_reload(tab)
  expect peek_and_reload(tab) == call
}

// Two fresh drills are sometimes alike by chance, so this tries a few.
test "a drill that goes bad again doesn't bring back the call whose answer she has seen" {
  tab = open_saved("not JSON")
  is_heard = each(true, false)
  calls = List.filled_by(4, _ => {
    call = reveal_call(tab)
    store(tab, "not JSON", is_heard: is_heard)
    tab.reload()
    call.join(" ")
  })

  expect Set.of(calls).size >= 3
}

test "a call that couldn't be saved beside an unreadable drill isn't dealt twice either" {
  tab = tab_holding("not JSON", each_area())
  tab.set_storage_full(true)
  tab.visit("/")
  tab.set_storage_full(false)
  calls = List.filled_by(4, _ => {
    call = reveal_call(tab)
    store(tab, none)
    call.join(" ")
  })

  expect Set.of(calls).size >= 3
}

test "clearing storage doesn't bring back an earlier page's drill that was moved on this visit" {
  tab = open_saved(saved_drill(Case(:no_drain, :pump), history: four_cases()), area: :local)
  store(tab, none)
  expect tab.is_visible("Case 1 · Ada Okafor") and stored_drill(tab) is not none
}
