import ./samples { checked, guessed, naming, solved, visited }
import ./checks { Check }

test "a right guess isn't mastery, and takes away the mastery that came before" {
  expect standing_of(:pump, []) == :unseen
  expect standing_of(:pump, [solved(:pump)]) == :mastered
  expect standing_of(:pump, [guessed(:pump, :pump)]) == :misjudged
  expect standing_of(:pump, [solved(:pump), guessed(:pump, :pump)]) == :misjudged
  expect standing_of(:pump, [guessed(:pump, :pump), solved(:pump)]) == :mastered
}

test "a proof that had the coach, or wasted a check, falls short of mastery" {
  var coached = solved(:pump)
  coached.case.mark_coached()
  expect standing_after(coached) == :proved
  wasteful = naming(:filter, checked(:no_drain, :filter, [:drain_test, :open_filter]))
  expect standing_after(wasteful) == :proved
}

test "an unjustified visit stands in the way of mastery, and isn't a misjudgment" {
  (first, expected) =
    each((Check.turn_drum, Standing.mastered), (Check.lock_click, Standing.proved))
  case = visited(checked(:no_turn, :motor, [first], caller: :looks), [:motor_ohms, :winding_ohms])
  history = [naming(:motor, case)]
  expect standing_of(:motor, history) == expected
  expect misjudged(history).is_empty() and favorite(history) is none
}

test "misjudged faults wait in the order of their latest cases, until they're proved" {
  history = [guessed(:pump, :board), guessed(:pump, :filter), guessed(:belt, :belt)]
  expect misjudged(history) == [:board, :filter, :belt]
  expect misjudged(history + [guessed(:pump, :board), solved(:belt)]) == [:filter, :board]
}

test "one guess makes a favorite, and proofs never do" {
  expect favorite([]) is none
  expect favorite([solved(:pump)]) is none
  expect favorite([solved(:pump), solved(:pump)]) is none
  expect favorite([guessed(:pump, :filter), solved(:belt)]) == :pump
}

test "a lucky guess, a wrong guess and a misreading each count once" {
  misread = naming(:pump, checked(:no_drain, :filter, [:open_filter]))
  sent = each(guessed(:pump, :pump), guessed(:pump, :filter), misread)
  belt = guessed(:belt, :motor)
  expect favorite([sent, solved(:belt), solved(:belt)]) == :pump
  expect favorite([belt, sent]) == :pump and favorite([sent, belt]) == :belt
  expect favorite([sent, sent, belt]) == :pump and favorite([belt, belt, sent]) == :belt
}

test "of equals, the favorite is the part last sent without proof" {
  history = [guessed(:pump, :filter), guessed(:board, :air_tube)]
  expect favorite(history) == :board
  expect favorite(history.reversed()) == :pump
  expect favorite([solved(:pump)] + history) == :board
  expect favorite(history + [solved(:pump)]) == :board
}

test "an old habit is forgotten" {
  others = Fault.all[7..].map(solved)
  expect favorite([guessed(:pump, :filter)] + others[..11]) == :pump
  expect favorite([guessed(:pump, :filter)] + others[..12]) is none
}

test "a habit is of parts sent without proof, from that case until 12 more have passed" {
  var history: List<Diagnosis> = [guessed(:pump, :filter), guessed(:belt, :motor)]
  for fault in [Fault.pump] + Fault.all[8..] {
    expect favorite(history) == :belt
    history.push(solved(fault))
  }

  expect history.size == 14 and favorite(history) is none
}
