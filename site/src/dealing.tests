// How the page deals its calls. rules/schedule.tests has the odds of each draw.
import json
import test_tabs { BrowserTab, css, open_tab }
import ./page_helpers { saved_drill }
import ./rules/cases { Case }
import ./rules/drill { Drill }
import ./rules/purposes { Purpose }
import ./rules/samples { after_a_wrong_pump, solved }

with test_tabs

fn saved_call(tab: BrowserTab) -> Case {
  json.decode<Drill>(tab.stored(:unsent, "drill") else "").open else panic("no case is open")
}

type Occasion = first_visit | cleared | started_over | next_call

fn deal_on(occasion: Occasion, tab: BrowserTab) -> Case {
  history = [solved(:filter)]
  match occasion {
    :first_visit => {
      tab.store(:unsent, "drill", none, is_heard: false)
      tab.reload()
    }
    :cleared => tab.store(:unsent, "drill", none)
    :started_over => {
      tab.store(:unsent, "drill", saved_drill(Case(:leak, :filter), history: history))
      for control in ["Progress", "Start over", "Erase"] { tab.click(control) }
    }
    :next_call => {
      tab.store(:unsent, "drill", "\{\"history\":{json.encode(history)}}")
      tab.click("Take the next call")
    }
  }

  saved_call(tab)
}

// About 40 are to be expected, out of the 70.
test "however they're dealt, 60 calls have more than 25 pairs of complaint and fault" {
  set_time_limit(240s)
  occasion = Occasion.all[each(0..Occasion.all.size)]
  tab = open_tab("/")
  dealt = List.filled_by(60, _ => deal_on(occasion, tab))
  expect Set.of(dealt.map(case => (case.symptom, case.fault))).size > 25
}

test "the focus lands on the complaint of a review, a lookalike and practice alike" {
  set_time_limit(120s)
  tab = open_tab("/")
  var awaited: List<Purpose> = [:review(:filter), :lookalike(:pump), :practice]
  for _ in 0..60 {
    tab.store(:unsent, "drill", "\{\"history\":{json.encode(after_a_wrong_pump())}}")
    tab.click("Take the next call")
    expect tab.is_focused(css(".caller"))
    dealt_for = saved_call(tab).purpose
    awaited.retain(purpose => purpose != dealt_for)
    if awaited.is_empty() { break }
  }

  expect awaited == []
}
