// What the page shows and saves after a reload, and when its storage is full, cleared or
// unreadable.
import test_tabs { BrowserTab, css, open_tab, role }
import ./page_helpers {
  each_area, four_cases, make_any_check, open_case, open_saved, send, send_first_suspect, store,
  stored_drill, stored_text, tab_holding,
}
import ./rules/cases { Case }
import ./rules/checks { Check }

with test_tabs

test "a reload keeps the very first case, and then its readings" {
  tab = open_tab("/")
  dealt = stored_text(tab)
  tab.reload()
  expect dealt is not none and stored_text(tab) == dealt
  _ = make_any_check(tab)
  before = tab.texts(css("#ability, #snag, .suspect, .check"))
  tab.reload()
  expect tab.texts(css("#ability, #snag, .suspect, .check")) == before
    and tab.count(css(".made")) == 1
}

test "a thousand cases are kept and added up" {
  history = List.filled_by(1000, at => four_cases()[at % 4])
  tab = open_case(Case(:no_drain, :filter), history: history)
  tab.click("Open the filter")
  send(tab, :filter)
  tab.click("Take the next call")
  tab.click("Progress")
  expect tab.texts(css(".figures dd")) == ["1001", "250", "500", "500 of 1251", "40", "0", "0"]
}

test "after 10,000 cases, ten checks show in this tab, in another and after a reload" {
  set_time_limit(120s)
  past = four_cases()
  history = List.filled_by(10_000, at => past[at % 4])
  tab = open_case(Case(:stalls, :heater), history: history)
  other = open_tab("/")
  readings = [
    ("Door click", "Clicks"), ("Turn the drum", "Smooth"), ("Push the drum", "Firm"),
    ("Water marks", "None"), ("Open the filter", "Clean"), ("Soap drawer", "Rinsed"),
    ("Fill test", "Fills"), ("Drain test", "Empties"), ("Spin test", "Spins"),
    ("Heat test", "Cold"),
  ]

  for (check, _) in readings { tab.click(check) }
  if each(false, true) { tab.reload() }
  for shown in [tab, other] {
    expect shown.texts(css(".made")).sorted() == readings.map(it => "{it.0} {it.1}").sorted()
    expect shown.texts(css("#tally")) == ["2 of 15 still fit."]
  }

  expect stored_drill(tab)?.history == history
}

test "the drill goes on when nothing can be saved" {
  tab = open_case(Case(:no_drain, :pump))
  tab.set_storage_full(true)
  tab.click("Pump sound")
  tab.click("Open the filter")
  send(tab, :pump)
  expect tab.is_visible("It was the drain pump, and you proved it.")
}

test "a first case that can't be saved keeps its complaint" {
  tab = tab_holding(each<Str?>(none, "not JSON"), each_area())
  tab.set_storage_full(true)
  tab.visit("/")
  complaint = tab.texts(css("q"))
  for made in 1..=3 {
    _ = make_any_check(tab)
    expect tab.texts(css("q")) == complaint and tab.count(css(".made")) == made
  }
}

test "the case on show after storage is cleared outlasts a reload" {
  tab = open_tab("/")
  store(tab, none)
  complaint = tab.texts(css("q"))
  expect stored_drill(tab) is not none
  tab.reload()
  expect tab.texts(css("q")) == complaint
}

// Two fresh drills are sometimes alike by chance, so this tries a few.
test "clearing storage doesn't bring back the case whose answer she has just seen" {
  tab = open_tab("/")
  answers = List.filled_by(4, _ => {
    send_first_suspect(tab)
    answer = tab.texts(css(".part-card h3"))
    store(tab, none)
    answer
  })

  expect Set.of(answers).size > 1
}

test "tabs that all hear of a clearing end up on the one case that's saved" {
  tabs = List.filled_by(3, _ => open_tab("/"))
  store(tabs[0], none)
  complaint = stored_drill(tabs[0])?.open?.symptom.complaint else "nothing is saved"
  for tab in tabs { expect tab.texts(css("q")) == [complaint] }
  _ = make_any_check(tabs[1])
  for tab in tabs { expect tab.count(css(".made")) == 1 }
}

test "a saved drill that breaks the rules is set aside, with a notice" {
  text = each("not JSON", `{}`, `{"open":{"symptom":"leak","fault":"belt"}}`)
  tab = open_saved(text, area: each_area())
  expect tab.has_text(role(:alert), "couldn't be read") and tab.is_visible("Case 1 · Ada Okafor")
}

// Another version of the page may be able to read it.
test "a drill that can't be read is left alone until the first press, and is then set aside" {
  area = each_area()
  tab = open_saved("not JSON", area: area)
  expect tab.stored(area, "drill") == "not JSON"
  label = make_any_check(tab)
  expect stored_drill(tab)?.open?.checks == Check.all.filter(check => check.label == label)
  expect tab.stored(area, "drill.unread") == "not JSON" and tab.stored(:local, "drill") is none
}

fn call_on_show(tab: BrowserTab) -> List<Text> { tab.texts(css("q, #ability, #snag")) }

test "the call that's dealt after an unreadable drill outlasts reloads" {
  tab = open_saved("not JSON", area: :local)
  call = call_on_show(tab)
  for _ in 0..5 {
    tab.reload()
    expect call_on_show(tab) == call and tab.has_text(role(:alert), "couldn't be read")
    expect tab.stored(:local, "drill") == "not JSON"
  }

  _ = make_any_check(tab)
  reading = tab.texts(css(".made"))
  tab.reload()
  expect call_on_show(tab) == call and tab.texts(css(".made")) == reading
  expect tab.stored(:local, "drill.unread") == "not JSON" and tab.count(role(:alert)) == 0
}

// Sends a part, and returns the call with its hidden fault.
fn reveal_call(tab: BrowserTab) -> List<Text> {
  send_first_suspect(tab)
  call_on_show(tab) + tab.texts(css(".part-card h3"))
}

// Storage is full while she peeks, so the reload undoes that.
fn peek_and_reload(tab: BrowserTab) -> List<Text> {
  tab.set_storage_full(true)
  call = reveal_call(tab)
  tab.set_storage_full(false)
  tab.reload()
  call
}

test "whatever was saved, the call on show keeps its hidden fault, in every tab and after a reload" {
  text = each<Str?>(none, "", "not JSON", `{}`, `{"open":{"symptom":"leak","fault":"belt"}}`)
  area = each_area()
  tab = tab_holding(text, area)
  tab.visit("/")
  if area == :unsent and each(false, true) {
    // This time it happens while the page is open. A tab keeps the last drill that it could read
    // until it's reloaded.
    _ = make_any_check(tab)
    tab.store(area, "drill", text)
    if text is not none { tab.reload() }
  }

  call = peek_and_reload(tab)
  other = open_tab("/")
  expect peek_and_reload(other) == call and peek_and_reload(tab) == call
  if text is not none { expect tab.stored(area, "drill") == text }
  expect reveal_call(tab) == call and other.texts(css(".part-card h3")) == call[call.size - 1..]
}

test "a tab that still shows a drill that has gone bad leaves another tab's call alone" {
  store(open_case(Case(:no_drain, :pump)), "not JSON", is_heard: each(true, false))
  tab = open_tab("/")
  call = peek_and_reload(tab)
  expect peek_and_reload(tab) == call
}

// Two fresh drills are sometimes alike by chance, so this tries a few.
test "a drill that goes bad again doesn't bring back the call whose answer she has seen" {
  tab = open_saved("not JSON")
  is_heard = each(true, false)
  calls = List.filled_by(4, _ => {
    call = reveal_call(tab)
    store(tab, "not JSON", is_heard: is_heard)
    tab.reload()
    call.join(" ")
  })

  expect Set.of(calls).size >= 3
}

test "a call that couldn't be saved beside an unreadable drill isn't dealt twice either" {
  tab = tab_holding("not JSON", each_area())
  tab.set_storage_full(true)
  tab.visit("/")
  tab.set_storage_full(false)
  calls = List.filled_by(4, _ => {
    call = reveal_call(tab)
    store(tab, none)
    call.join(" ")
  })

  expect Set.of(calls).size >= 3
}
