import test_tabs { css }
import ../page_helpers { book, open_case }
import ../rules/cases { Case }
import ../rules/checks { Check }
import ../rules/samples { checked }

with test_tabs

test "a visit is judged at once, puts every check on offer, and outlasts a reload" {
  (first, judgment) =
    each(("Turn the drum", "Visit: Justified"), ("Door click", "Visit: Unjustified"))
  tab = open_case(Case(:no_turn, :motor, caller: :looks), has_coach: false)
  for control in [first, book] { tab.click(control) }
  expect tab.texts(css("#booking")) == [judgment] and tab.is_focused(css("#booking"))
  expect tab.count(css(".beyond")) == 0 and not tab.is_visible(book)
  tab.click("Motor winding")
  tab.reload()
  expect tab.texts(css("#booking, #ability")) == ["This caller can look and listen", judgment]
  expect tab.texts(css(".display b")) == ["Open"]
}

test "a double click books one visit, and presses nothing else" {
  tab = open_case(Case(:no_turn, :motor, caller: :looks))
  tab.resize(each(375, 700, 1366), 768)
  tab.double_click(book)
  expect tab.texts(css("#booking")) == ["Visit: Unjustified"] and tab.count(css(".made")) == 0
  tab.click("Coach")
  expect tab.has_text(css("#coach-note"), "You're on your own.")
}

// A visit would be justified after the first of these checks, and not after the second.
test "with the coach off, nothing shows beforehand how a visit would be judged" {
  looks = [Check.turn_drum, Check.lock_click].map(check => {
    tab = open_case(checked(:no_turn, :motor, [check], caller: :looks), has_coach: false)
    tab.hover(book)
    seen = (
      tab.texts(css(".coach, header, .suspects, .dispatch, .beyond")),
      tab.attribute(book, "class"),
    )
    expect not tab.has_text(css("main"), "Visit:") and not tab.is_disabled(book)
    tab.close()
    seen
  })

  expect looks[0] == looks[1]
}
