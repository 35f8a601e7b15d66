import ./samples { checked, visited }

fn visit_after(case: Case) -> Visit { visit_of(visited(case, [])) else panic("none was booked") }

test "a visit is justified when the caller could prove nothing, though she could rule more out" {
  visit = visit_after(checked(:no_turn, :motor, [:turn_drum], caller: :looks))
  expect visit.before == [:brushes, :motor, :speed_sensor, :door_lock, :board]
  expect visit.is_justified()
}

test "a visit is unjustified while the caller could prove any suspect, whichever is hidden" {
  fault = each(Fault.belt, Fault.brushes, Fault.motor, Fault.speed_sensor)
  visit = visit_after(checked(:no_turn, fault, [:lock_click], caller: :looks))
  expect provable(visit.before, visit.caller) == [:belt] and not visit.is_justified()
}

test "the same visit can be justified with one caller and not with another" {
  visit = visit_after(checked(:no_turn, :motor, [:turn_drum], caller: :runs_tests))
  expect provable(visit.before, visit.caller) == [:speed_sensor, :door_lock, :board]
}

test "a visit is unjustified once the fault is proved" {
  visit = visit_after(checked(:no_drain, :filter, [:open_filter], caller: :looks))
  expect visit.before == [:filter] and not visit.is_justified()
}

test "what's found after a visit doesn't change how it's judged" (
  before: List<Check>,
  after: List<Check>,
) {
  case = checked(:stalls, :motor, before, caller: :looks)
  expect visit_of(case) is none and not has_unjustified_visit(case)
  expect visit_of(visited(case, after)) == Visit { caller: :looks, before: case.suspects() }
}
