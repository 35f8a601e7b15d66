// How the page deals its calls. rules/schedule.tests has the odds of each draw.
import test_tabs { BrowserTab, css, open_tab }
import ./page_helpers { saved_between_calls, saved_drill, start_over, store, stored_case }
import ./rules/cases { Case }
import ./rules/purposes { Purpose }
import ./rules/samples { after_a_wrong_pump, solved }

with test_tabs

type Occasion = first_visit | cleared | started_over | next_call

fn deal_on(occasion: Occasion, tab: BrowserTab) -> Case {
  history = [solved(:filter)]
  match occasion {
    :first_visit => {
      store(tab, none, is_heard: false)
      tab.reload()
    }
    :cleared => store(tab, none)
    :started_over => {
      store(tab, saved_drill(Case(:leak, :filter), history: history))
      start_over(tab)
    }
    :next_call => {
      store(tab, saved_between_calls(history))
      tab.click("Take the next call")
    }
  }

  stored_case(tab)
}

// About 40 are to be expected, out of the 70.
test "however they're dealt, 60 calls have more than 25 pairs of complaint and fault" {
  set_time_limit(240s)
  occasion = Occasion.all[each(0..Occasion.all.size)]
  tab = open_tab("/")
  dealt = List.filled_by(60, _ => deal_on(occasion, tab))
  expect Set.of(dealt.map(case => (case.symptom, case.fault))).size > 25
}

test "the focus lands on the complaint of a review, a lookalike and practice alike" {
  set_time_limit(120s)
  tab = open_tab("/")
  var awaited: List<Purpose> = [:review(:filter), :lookalike(:pump), :practice]
  for _ in 0..60 {
    store(tab, saved_between_calls(after_a_wrong_pump()))
    tab.click("Take the next call")
    expect tab.is_focused(css(".caller"))
    dealt_for = stored_case(tab).purpose
    awaited.retain(purpose => purpose != dealt_for)
    if awaited.is_empty() { break }
  }

  expect awaited == []
}
