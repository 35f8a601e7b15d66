// How the page deals its calls. rules/schedule.tests has the odds of each draw.
import test_tabs { BrowserTab, css, open_tab }
import ./page_helpers {
  four_cases, saved_between_calls, saved_drill, send_first_suspect, start_over, store, stored_case,
  stored_drill, stored_text,
}
import ./rules/cases { Case }
import ./rules/purposes { Purpose }
import ./rules/samples { after_a_wrong_pump, solved }

with test_tabs

type Occasion = first_visit | cleared | started_over | next_call

fn deal_on(occasion: Occasion, tab: BrowserTab) -> Case {
  history = [solved(:filter)]
  match occasion {
    :first_visit => {
      store(tab, none, is_heard: false)
      tab.reload()
    }
    :cleared => store(tab, none)
    :started_over => {
      store(tab, saved_drill(Case(:leak, :filter), history: history))
      start_over(tab)
    }
    :next_call => {
      store(tab, saved_between_calls(history))
      tab.click("Take the next call")
    }
  }

  stored_case(tab)
}

// About 40 are to be expected, out of the 70.
test "however they're dealt, 60 calls have more than 25 pairs of complaint and fault" {
  set_time_limit(240s)
  occasion = Occasion.all[each(0..Occasion.all.size)]
  tab = open_tab("/")
  dealt = List.filled_by(60, _ => deal_on(occasion, tab))
  expect Set.of(dealt.map(case => (case.symptom, case.fault))).size > 25
}

type Restart = started_over | cleared | cleared_unheard

fn restart(tab: BrowserTab, how: Restart) {
  match how {
    :started_over => {
      start_over(tab)
      tab.click("Drill")
    }
    :cleared => store(tab, none)
    :cleared_unheard => {
      store(tab, none, is_heard: false)
      tab.click("Take the next call")
    }
  }
}

test "however a drill starts again, its case is newly dealt, and is saved before any press" {
  how = Restart.all[each(0..Restart.all.size)]
  tab = open_tab("/")
  dealt = List.filled_by(4, _ => {
    send_first_suspect(tab)
    restart(tab, how)
    kept = stored_drill(tab)?.open
    expect tab.texts(css("q")) == [kept?.symptom.complaint else "nothing is saved"]
    kept?.fault
  })

  expect dealt.any(fault => fault != dealt[0])
}

test "starting over doesn't always deal the same case" {
  tab = open_tab("/")
  dealt = List.filled_by(4, _ => {
    store(tab, saved_drill(Case(:leak, :filter), history: four_cases()))
    start_over(tab)
    stored_text(tab)
  })

  expect Set.of(dealt).size > 1
}

test "a new drill and a next call may have any caller and a snag or none, which outlast a reload" {
  set_time_limit(120s)
  is_first = each(true, false)
  tab = open_tab("/")
  var abilities = Set<Text>(), snags = Set<Text>()
  for _ in 0..15 {
    if is_first {
      store(tab, none)
    } else {
      send_first_suspect(tab)
      tab.click("Take the next call")
    }

    (ability, snag) = (tab.texts(css("#ability b")), tab.texts(css("#snag b")))
    tab.reload()
    expect tab.texts(css("#ability b")) == ability
    expect tab.texts(css(".snagged")) == snag.map(label => "{label} Snag on this call")
    abilities.add(ability.join(""))
    snags.add(snag.join(""))
  }

  expect abilities == Set.of(["can look and listen", "can run tests", "has a meter"])
  expect snags.has("") and snags.size >= 3
}

test "the focus lands on the complaint of a review, a lookalike and practice alike" {
  set_time_limit(120s)
  tab = open_tab("/")
  var awaited: List<Purpose> = [:review(:filter), :lookalike(:pump), :practice]
  for _ in 0..60 {
    store(tab, saved_between_calls(after_a_wrong_pump()))
    tab.click("Take the next call")
    expect tab.is_focused(css(".caller"))
    dealt_for = stored_case(tab).purpose
    awaited.retain(purpose => purpose != dealt_for)
    if awaited.is_empty() { break }
  }

  expect awaited == []
}
