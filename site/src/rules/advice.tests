import ./callers { Caller }
import ./faults { Symptom }
import ./progress { standing_after }
import ./samples { checked, naming, visited }
import ./snags { possible_snags }
import ./steps { average_points, steps_of, worked_example }

test "the coach's route depends on the caller" {
  (caller, route, booked_after) = each<(Caller, List<Check>, Int?)>(
    (:looks, [:lock_click, :turn_drum, :spin_test, :winding_ohms], 2),
    (:runs_tests, [:lock_click, :turn_drum, :spin_test, :winding_ohms], 3),
    (:has_meter, [:motor_volts, :turn_drum, :winding_ohms], none),
  )

  example = worked_example(Case(:no_turn, :motor, caller: caller))
  expect example.checks == route and example.booked_after == booked_after
}

test "a justified visit is advised though the caller could rule more out, and only once" {
  case = checked(:no_turn, :motor, [:turn_drum], caller: :looks)
  expect advice_for(case) == :book_visit
  expect advice_for(visited(case, [])) == :make(:motor_volts)
  expect advice_for(visited(case, [:winding_ohms])) is none
}

test "the coach's route masters every case with full marks, and books a visit for 36, 8 or none" {
  (caller, visits, longest) =
    each<(Caller, Int, Int)>((:looks, 36, 6), (:runs_tests, 8, 4), (:has_meter, 0, 4))
  examples = Symptom.all.flat_map(
    symptom => symptom.suspects().map(fault => worked_example(Case(symptom, fault, caller: caller)))
  )

  expect examples.size == 70 and examples.count(it => it.booked_after is not none) == visits
  for example in examples {
    expect example.caller == caller and example.checks.size <= longest
    expect standing_after(naming(example.fault, example)) == :mastered
    expect average_points(steps_of(example)) == 100
  }
}

test "the coach's route goes around the snag, or books a visit for it" {
  (case, route, booked_after) = each<(Case, List<Check>, Int?)>(
    (Case(:no_turn, :belt, caller: :looks, snag: :turn_drum), [:motor_volts, :turn_drum], 0),
    (
      Case(:no_turn, :belt, caller: :runs_tests, snag: :turn_drum),
      [:lock_click, :spin_test, :turn_drum],
      2,
    ),
    (
      Case(:no_turn, :speed_sensor, snag: :motor_volts),
      [:lock_click, :motor_ohms, :turn_drum],
      none,
    ),
  )

  example = worked_example(case)
  expect example.checks == route and example.booked_after == booked_after
  expect example.snag == case.snag
}

test "whatever the snag, the coach's route masters every case with full marks" {
  set_time_limit(120s)
  (caller, longest) = each<(Caller, Int)>((:looks, 7), (:runs_tests, 7), (:has_meter, 6))
  symptom = Symptom.all[each(0..Symptom.all.size)]
  for snag in possible_snags(symptom, caller) {
    for fault in symptom.suspects() {
      example = worked_example(Case(symptom, fault, caller: caller, snag: snag))
      expect example.snag == snag and example.checks.size <= longest
      expect standing_after(naming(fault, example)) == :mastered
      expect average_points(steps_of(example)) == 100
    }
  }
}
