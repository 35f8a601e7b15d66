import ./samples { checked, visited }

fn visit_after(case: Case) -> Visit { visit_of(visited(case, [])) else panic("none was booked") }

test "a visit is justified when the caller could prove nothing, though she could rule more out" {
  visit = visit_after(checked(:no_turn, :motor, [:turn_drum], caller: :looks))
  expect visit.before == [:brushes, :motor, :speed_sensor, :door_lock, :board]
  expect visit.is_justified()
}

test "a visit is unjustified while the caller could prove any suspect, whichever is hidden" {
  fault = each(Fault.belt, Fault.brushes, Fault.motor, Fault.speed_sensor)
  visit = visit_after(checked(:no_turn, fault, [:lock_click], caller: :looks))
  expect provable(visit.before, visit.reach) == [:belt] and not visit.is_justified()
}

test "the same visit can be justified with one caller and not with another" {
  visit = visit_after(checked(:no_turn, :motor, [:turn_drum], caller: :runs_tests))
  expect provable(visit.before, visit.reach) == [:speed_sensor, :door_lock, :board]
}

test "a visit is unjustified once the fault is proved" {
  visit = visit_after(checked(:no_drain, :filter, [:open_filter], caller: :looks))
  expect visit.before == [:filter] and not visit.is_justified()
}

test "what's found after a visit doesn't change how it's judged" (
  before: List<Check>,
  after: List<Check>,
) {
  case = checked(:stalls, :motor, before, caller: :looks)
  expect visit_of(case) is none and not has_unjustified_visit(case)
  expect visit_of(visited(case, after))
    == Visit { reach: Reach { caller: :looks }, before: case.suspects() }
}

test "a snag justifies a visit when only its check tells the faults apart" {
  (snag, is_justified) =
    each<(Check?, Bool)>((:open_filter, true), (:lock_click, false), (none, false))
  visit = visit_after(checked(:no_drain, :filter, [:water_marks], caller: :looks, snag: snag))
  expect visit.before == [:air_tube, :filter] and visit.is_justified() == is_justified
}

test "a snag can justify a visit to a caller who has a meter" {
  visit = visit_after(checked(:no_turn, :motor, [:motor_ohms], snag: :winding_ohms))
  expect visit.before == [:brushes, :motor] and visit.is_justified()
}
