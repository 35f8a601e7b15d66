import ./faults { Symptom }
import ./samples { checked, visited }

// The best first check splits these five suspects 2, 2 and 1, for a power of 25 - 9 = 16. The
// filter splits them 4 and 1, for 8. Of the four that are left, the best split is 2, 1 and 1, for
// 10, and the pump's sound is such a split.
test "each check is scored against the best that was on offer" {
  steps = steps_of(checked(:no_drain, :pump, [:drain_test, :open_filter, :pump_sound, :bucket]))
  expect steps.map(step => step.points()) == [0, 50, 100, 0]
  expect steps.map(step => step.rating()) == [:wasted, :narrow, :sharp, :wasted]
  expect steps[1].ruled_out() == [:filter]
  expect steps[2].ruled_out() == [:air_tube, :drain_hose, :board]
  expect count_wasted(steps) == 2 and average_points(steps) == 37
}

test "a long shot scores the same when it comes off" {
  step = steps_of(checked(:no_drain, :filter, [:open_filter]))[0]
  expect step.ruled_out().size == 4 and step.points() == 50
}

// Turning the drum splits these six suspects 5 and 1, for a power of 10. The door's click splits
// them 4 and 2, for 16, and the motor's supply 3, 2 and 1, for 22.
test "a check is scored against the caller's best until a visit, which changes no earlier score" {
  asked = checked(:no_turn, :motor, [:turn_drum], caller: :looks)
  expect steps_of(asked).map(step => step.points()) == [63]
  expect steps_of(visited(asked, [:motor_ohms, :winding_ohms])).map(step => step.points())
    == [63, 75, 100]
  expect steps_of(checked(:no_turn, :motor, [:turn_drum]))[0].points() == 46
  expect steps_of(visited(Case(:no_turn, :motor, caller: :looks), [:turn_drum]))[0].points() == 46
}

test "a check is wasted even when the caller has none better" {
  route: List<Check> = [:lock_click, :turn_drum, :spin_test]
  for check in Check.all[..14].filter(it => not route.has(it)) {
    case = checked(:no_turn, :brushes, route + [check], caller: :runs_tests)
    expect case.suspects() == [:brushes, :motor]
    expect steps_of(case).map(step => step.points()) == [100, 100, 100, 0]
  }
}

expect average_points([]) is none
expect [1, 59, 60, 89, 90].map(rating_of) == [:narrow, :narrow, :fair, :fair, :sharp]

test "the best checks prove every case within four, and waste none" {
  for symptom in Symptom.all {
    for fault in symptom.suspects() {
      example = worked_example(Case(symptom, fault))
      expect example.suspects() == [fault] and example.checks.size <= 4
      expect average_points(steps_of(example)) == 100
    }
  }
}

test "each suspect is ruled out by one step, or still fits" (
  symptom: Symptom,
  pick: u8,
  made: List<Check>,
) {
  suspects = symptom.suspects()
  case = checked(symptom, suspects[Int(pick) % suspects.size], made)
  accounted = steps_of(case).flat_map(step => step.ruled_out()) + case.suspects()
  expect accounted.sorted_by(fault => fault.number()) == suspects
}

// Water marks has a power of 16 here, and the caller's other checks have 8 at most.
test "the snagged check is left out of the best on offer until a visit" {
  case = Case(:no_drain, :filter, caller: :looks, snag: :water_marks)
  asked = checked(:no_drain, :filter, [:open_filter], caller: :looks, snag: :water_marks)
  expect steps_of(asked)[0].points() == 100 and steps_of(visited(asked, []))[0].points() == 100
  expect steps_of(visited(case, [:open_filter]))[0].points() == 50
}
