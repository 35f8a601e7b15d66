import test_tabs { css }
import ../page_helpers { book, open_case, stored_drill }
import ../rules/callers { Caller }
import ../rules/cases { Case }
import ../rules/checks { Check }
import ../rules/samples { checked }

with test_tabs

test "the page says who is calling, and marks the checks that are beyond them" {
  (caller, ability, offered) = each<(Caller, Str, Int)>(
    (:looks, "can look and listen", 7),
    (:runs_tests, "can run tests", 14),
    (:has_meter, "has a meter", 21),
  )

  tab = open_case(Case(:no_turn, :motor, caller: caller))
  expect tab.texts(css("#ability")) == ["This caller {ability}"]
  expect tab.texts(css(".check:not(.beyond)")) == Check.all[..offered].map(it => "{it.label}")
  expect tab.texts(css(".beyond"))
    == Check.all[offered..].map(it => "{it.label} Needs a technician")
  expect tab.is_visible(book) == (offered < 21)
}

test "a check that's beyond the caller has its forecast, and pressing it changes nothing" {
  tab = open_case(Case(:no_turn, :motor, caller: :looks))
  tab.click("Motor")
  expect tab.texts(css(".beyond .sign")) == ["Still?", "Open?", "Open?"]
  for check in ["Spin test", "Motor circuit"] { tab.click(check) }
  expect tab.texts(css(".forecast")).map(it => it.replace("If so: ", ""))
    == ["5 Ω", "Open", "Open", "5 Ω", "5 Ω", "5 Ω"]
  expect tab.count(css(".made")) == 0 and tab.is_visible("No reading") and tab.is_visible(book)
  tab.click("Coach")
  expect tab.has_text(css("#coach-note"), "You're on your own.")
}

test "the page names the snag, and marks its check apart from those the caller could never do" {
  (caller, never_offered) = each((Caller.looks, 14), (Caller.runs_tests, 7), (Caller.has_meter, 0))
  tab = open_case(Case(:no_turn, :belt, caller: caller, snag: :turn_drum), has_coach: false)
  expect tab.texts(css("#ability + #snag")) == ["Snag: can't do Turn the drum on this call"]
  expect tab.texts(css(".snagged")) == ["Turn the drum Snag on this call"]
  expect tab.count(css(".check"), showing: "Needs a technician") == never_offered
  expect tab.is_visible(book) and tab.has_text(css("#coach-note"), "or unjustified visit.")
}

test "the snagged check has its forecast, and pressing it changes nothing" {
  tab = open_case(Case(:no_turn, :belt, snag: :turn_drum))
  before = stored_drill(tab)
  for control in ["Drive belt", "Turn the drum"] { tab.click(control) }
  expect tab.texts(css(".snagged .sign")) == ["No drag?"]
  expect tab.texts(css(".forecast")).map(it => it.replace("If so: ", ""))
    == ["No drag", "Smooth", "Smooth", "Smooth", "Smooth", "Smooth"]
  expect tab.count(css(".made")) == 0 and tab.is_visible("No reading")
  expect before is not none and stored_drill(tab) == before
}

test "the snag outlasts a reload, the coach's switch and a visit, which lifts only its mark" {
  tab = open_case(Case(:no_turn, :motor, snag: :winding_ohms))
  for (control, marked) in [("Coach", 1), ("Coach", 1), ("Motor circuit", 1), (book, 0)] {
    tab.click(control)
    tab.reload()
    expect tab.texts(css("#snag b")) == ["Motor winding"] and tab.count(css(".snagged")) == marked
  }

  tab.click("Motor winding")
  expect tab.is_visible("Visit: Justified") and tab.texts(css("#reading-winding_ohms")) == ["Open"]
}

test "a visit is judged at once, puts every check on offer, and outlasts a reload" {
  (first, judgment) =
    each(("Turn the drum", "Visit: Justified"), ("Door click", "Visit: Unjustified"))
  tab = open_case(Case(:no_turn, :motor, caller: :looks), has_coach: false)
  for control in [first, book] { tab.click(control) }
  expect tab.texts(css("#booking")) == [judgment] and tab.is_focused(css("#booking"))
  expect tab.count(css(".beyond")) == 0 and not tab.is_visible(book)
  tab.click("Motor winding")
  tab.reload()
  expect tab.texts(css("#booking, #ability")) == ["This caller can look and listen", judgment]
  expect tab.texts(css(".display b")) == ["Open"]
}

test "a double click books one visit, and presses nothing else" {
  tab = open_case(Case(:no_turn, :motor, caller: :looks))
  tab.resize(each(375, 700, 1366), 768)
  tab.double_click(book)
  expect tab.texts(css("#booking")) == ["Visit: Unjustified"] and tab.count(css(".made")) == 0
  tab.click("Coach")
  expect tab.has_text(css("#coach-note"), "You're on your own.")
}

// A visit would be justified after the first of these checks, and not after the second.
test "with the coach off, nothing shows beforehand how a visit would be judged" {
  looks = [Check.turn_drum, Check.lock_click].map(check => {
    tab = open_case(checked(:no_turn, :motor, [check], caller: :looks), has_coach: false)
    tab.hover(book)
    seen = (
      tab.texts(css(".coach, header, .suspects, .dispatch, .beyond")),
      tab.attribute(book, "class"),
    )
    expect not tab.has_text(css("main"), "Visit:") and not tab.is_disabled(book)
    tab.close()
    seen
  })

  expect looks[0] == looks[1]
}
