// Calls in which the caller can't do every check: how the page shows that, and then whole calls,
// played with the coach off.
import test_tabs { BrowserTab, css }
import ./page_helpers { book, open_case, send, stored_drill }
import ./rules/callers { Caller }
import ./rules/cases { Case }
import ./rules/checks { Check }

with test_tabs

test "the page says who is calling, and marks the checks that are beyond them" {
  (caller, ability, offered) = each<(Caller, Str, Int)>(
    (:looks, "can look and listen", 7),
    (:runs_tests, "can run tests", 14),
    (:has_meter, "has a meter", 21),
  )

  tab = open_case(Case(:no_turn, :motor, caller: caller))
  expect tab.texts(css("#ability")) == ["This caller {ability}"]
  expect tab.texts(css(".check:not(.beyond)")) == Check.all[..offered].map(it => "{it.label}")
  expect tab.texts(css(".beyond"))
    == Check.all[offered..].map(it => "{it.label} Needs a technician")
  expect tab.is_visible(book) == (offered < 21)
}

test "a check that's beyond the caller has its forecast, and pressing it changes nothing" {
  tab = open_case(Case(:no_turn, :motor, caller: :looks))
  tab.click("Motor")
  expect tab.texts(css(".beyond .sign")) == ["Still?", "Open?", "Open?"]
  for check in ["Spin test", "Motor circuit"] { tab.click(check) }
  expect tab.texts(css(".forecast")).map(it => it.replace("If so: ", ""))
    == ["5 Ω", "Open", "Open", "5 Ω", "5 Ω", "5 Ω"]
  expect tab.count(css(".made")) == 0 and tab.is_visible("No reading") and tab.is_visible(book)
  tab.click("Coach")
  expect tab.has_text(css("#coach-note"), "You're on your own.")
}

test "the page names the snag, and marks its check apart from those the caller could never do" {
  (caller, never_offered) = each((Caller.looks, 14), (Caller.runs_tests, 7), (Caller.has_meter, 0))
  tab = open_case(Case(:no_turn, :belt, caller: caller, snag: :turn_drum), has_coach: false)
  expect tab.texts(css("#ability + #snag")) == ["Snag: can't do Turn the drum on this call"]
  expect tab.texts(css(".snagged")) == ["Turn the drum Snag on this call"]
  expect tab.count(css(".check"), showing: "Needs a technician") == never_offered
  expect tab.is_visible(book) and tab.has_text(css("#coach-note"), "or unjustified visit.")
}

test "the snagged check has its forecast, and pressing it changes nothing" {
  tab = open_case(Case(:no_turn, :belt, snag: :turn_drum))
  before = stored_drill(tab)
  for control in ["Drive belt", "Turn the drum"] { tab.click(control) }
  expect tab.texts(css(".snagged .sign")) == ["No drag?"]
  expect tab.texts(css(".forecast")).map(it => it.replace("If so: ", ""))
    == ["No drag", "Smooth", "Smooth", "Smooth", "Smooth", "Smooth"]
  expect tab.count(css(".made")) == 0 and tab.is_visible("No reading")
  expect before is not none and stored_drill(tab) == before
}

test "the snag outlasts a reload, the coach's switch and a visit, which lifts only its mark" {
  tab = open_case(Case(:no_turn, :motor, snag: :winding_ohms))
  for (control, marked) in [("Coach", 1), ("Coach", 1), ("Motor circuit", 1), (book, 0)] {
    tab.click(control)
    tab.reload()
    expect tab.texts(css("#snag b")) == ["Motor winding"] and tab.count(css(".snagged")) == marked
  }

  tab.click("Motor winding")
  expect tab.is_visible("Visit: Justified") and tab.texts(css("#reading-winding_ohms")) == ["Open"]
}

// Returns the reading and the score that the press leaves on show.
fn press(tab: BrowserTab, check: Str) -> Text {
  tab.click(check)
  tab.texts(css(".display b, .result > *")).join(", ")
}

fn verdict(tab: BrowserTab) -> List<Text> {
  tab.texts(css(".judgment > .eyebrow, #visit, #consequence"))
}

test "a justified visit leads to mastery, and the check before it keeps its score" {
  tab = open_case(Case(:no_turn, :motor, caller: :looks), has_coach: false)
  expect press(tab, "Spin test") == "----" and press(tab, "Motor circuit") == "----"
  expect press(tab, "Turn the drum") == "Smooth, Fair · 63"
  expect press(tab, book) == "Smooth, Fair · 63" and tab.is_visible("Visit: Justified")
  expect press(tab, "Motor circuit") == "Open, Fair · 75"
  expect press(tab, "Motor winding") == "Open, Sharp · 100"
  send(tab, :motor)
  expect verdict(tab) == [
    "Proved",
    "Visit: Justified. The caller could have proved none of the faults that still fit.",
    "That's mastery: no coach, no check wasted, and a justified visit.",
  ]
  expect tab.texts(css("#ability b, #who-called"))
    == ["can look and listen", "Caller: One who can look and listen."]
  expect tab.texts(css(".steps .score")) == ["Fair · 63", "Fair · 75", "Sharp · 100"]
  expect tab.texts(css(".comment"))[0].ends_with("“Door click” rules out more.")
  expect tab.is_visible("1 of 19 mastered")
}

test "a proof with an unjustified visit isn't mastery, and isn't a misjudgment" {
  tab = open_case(Case(:no_turn, :motor, caller: :looks), has_coach: false)
  expect press(tab, "Door click") == "Clicks, Sharp · 100"
  tab.click(book)
  expect tab.is_visible("Visit: Unjustified") and not tab.has_text(css("main"), "could still")
  for check in ["Motor circuit", "Motor winding"] {
    expect press(tab, check) == "Open, Sharp · 100"
  }

  send(tab, :motor)
  expect verdict(tab) == [
    "Proved",
    "Visit: Unjustified. The caller could still have proved the drive belt.",
    "The unjustified visit stood in the way of mastery.",
  ]
  tab.click("Progress")
  expect tab.texts(css(".standing-proved b")) == ["Motor"]
  expect tab.count(css("#favorite b, #coming-back b")) == 0
}

test "a part is premature while two faults fit, though the caller could do no more" {
  tab = open_case(Case(:no_turn, :brushes, caller: :runs_tests), has_coach: false)
  for check in ["Door click", "Turn the drum", "Spin test"] { tab.click(check) }
  send(tab, :brushes)
  expect verdict(tab)
    == ["Lucky guess · Premature", "A right guess isn't mastery, so this fault will be back."]
  expect tab.texts(css("#explanation"))
    == ["The evidence also fit the motor. A good next step was to book a technician."]
  tab.click("Progress")
  expect tab.texts(css("#favorite b, #coming-back b")) == ["the motor brushes", "the motor brushes"]
}

test "a visit that's booked after the proof costs its mastery" {
  is_booked = each(false, true)
  tab = open_case(Case(:no_drain, :filter, caller: :looks), has_coach: false)
  expect press(tab, "Open the filter") == "Clogged, Narrow · 50"
  if is_booked { tab.click(book) }
  send(tab, :filter)
  expect verdict(tab).join("|")
    == if is_booked {
      "Proved|Visit: Unjustified. The fault was already proved.|The unjustified visit stood in the way of mastery."
    } else {
      "Proved|That's mastery: no coach, and no check wasted."
    }
}

test "an unjustified visit is named beside whatever else stood in the way" {
  (control, also) = each(("Coach", "the coach"), ("Drain test", "wasting a check"))
  tab = open_case(Case(:no_drain, :filter, caller: :looks), has_coach: false)
  for it in [book, control, "Open the filter"] { tab.click(it) }
  send(tab, :filter)
  expect verdict(tab) == [
    "Proved",
    "Visit: Unjustified. The caller could still have proved the air tube, the pump filter, the drain pump, the drain hose and the control board.",
    "The unjustified visit stood in the way of mastery. To master this fault, prove it without {also}.",
  ]
}

const filter_snag = "Snag: They couldn't do “Open the filter” on this call."

test "a visit that a snag has justified leads to mastery, and every debrief names the snag" {
  tab = open_case(Case(:no_drain, :filter, caller: :looks, snag: :open_filter), has_coach: false)
  expect press(tab, "Open the filter") == "----"
  expect press(tab, "Water marks") == "In front, Sharp · 100"
  tab.click(book)
  expect tab.is_visible("Visit: Justified")
  expect press(tab, "Open the filter") == "Clogged, Sharp · 100"
  send(tab, :filter)
  expect tab.is_visible("That's mastery: no coach, no check wasted, and a justified visit.")
  expect tab.texts(css("#snag b, #what-snagged")) == ["Open the filter", filter_snag]
  for control in ["Take the next call", "Progress", "Case 1"] { tab.click(control) }
  expect tab.texts(css("#what-snagged")) == [filter_snag]
  tab.click("The coach's route")
  expect tab.texts(css(".stop"))
    == ["Water marks In front", "Visit Justified", "Open the filter Clogged"]
}

test "with no snag, that visit is unjustified" {
  tab = open_case(Case(:no_drain, :filter, caller: :looks), has_coach: false)
  for control in ["Water marks", book] { tab.click(control) }
  expect tab.is_visible("Visit: Unjustified")
  send(tab, :filter)
  expect not tab.has_text(css("main"), "Snag")
}

test "a snag doesn't justify a visit while the caller could still prove other faults" {
  tab = open_case(Case(:no_drain, :filter, caller: :looks, snag: :open_filter), has_coach: false)
  tab.click(book)
  expect tab.is_visible("Visit: Unjustified")
  expect press(tab, "Open the filter") == "Clogged, Narrow · 50"
  send(tab, :filter)
  expect verdict(tab) == [
    "Proved",
    "Visit: Unjustified. The caller could still have proved the drain pump, the drain hose and the control board.",
    "The unjustified visit stood in the way of mastery.",
  ]
}

test "a snag on the best check raises the score of the next best" {
  (snag, score) = each<(Check?, Str)>((:water_marks, "Sharp · 100"), (none, "Narrow · 50"))
  tab = open_case(Case(:no_drain, :filter, caller: :looks, snag: snag), has_coach: false)
  expect press(tab, "Open the filter") == "Clogged, {score}"
  send(tab, :filter)
  expect verdict(tab) == ["Proved", "That's mastery: no coach, and no check wasted."]
}

test "a comment doesn't name the snagged check as a better one" {
  (snag, better) = each<(Check?, Str)>((:lock_click, "Soap drawer"), (none, "Door click"))
  tab = open_case(Case(:no_turn, :belt, caller: :runs_tests, snag: snag), has_coach: false)
  expect press(tab, "Turn the drum") == "No drag, Fair · 63"
  send(tab, :belt)
  expect tab.texts(css(".comment"))[0].ends_with("“{better}” rules out more.")
}
