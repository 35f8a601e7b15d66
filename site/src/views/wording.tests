import ../rules/cases { Case }
import ../rules/faults { Symptom }
import ../rules/samples { checked, naming, visited }
import ../rules/steps { worked_example }

fn reads_alike(case: Case, other: Fault) -> Bool {
  case.checks.all(check => reading_of(check, other) == reading_of(check, case.fault))
}

// The right part is sent at each point of each of the coach's routes.
test "what a debrief says of the other faults is true by the manual" {
  for symptom in Symptom.all {
    for fault in symptom.suspects() {
      route = worked_example(Case(symptom, fault)).checks
      for made in 0..=route.size {
        case = checked(symptom, fault, route[..made])
        said = explanation(naming(fault, case))
        alike = Fault.all.filter(other => other != fault and reads_alike(case, other))
        rivals = alike.filter(other => symptom.suspects().has(other))
        if rivals.is_empty() {
          expect said.starts_with("No other")
          expect said.starts_with("No other suspect") or alike.is_empty()
        } else {
          expect said.starts_with("The evidence also fit {list_parts(rivals)}.")
        }
      }
    }
  }
}

test "the next step that a debrief suggests is a justified visit, or a check that was on offer" {
  stuck = checked(:no_turn, :brushes, [:lock_click, :turn_drum, :spin_test], caller: :runs_tests)
  expect explanation(naming(:brushes, stuck))
    == "The evidence also fit the motor. A good next step was to book a technician."
  expect explanation(naming(:brushes, visited(stuck, []))).ends_with("check was “Motor winding”.")
  expect explanation(naming(:motor, Case(:no_turn, :motor, caller: :looks)))
    .ends_with("check was “Door click”.")
}

test "a debrief doesn't suggest the snagged check, unless a technician was there" {
  case = Case(:no_turn, :motor, snag: :motor_volts)
  expect explanation(naming(:motor, case)).ends_with("check was “Door click”.")
  expect explanation(naming(:motor, visited(case, []))).ends_with("check was “Motor supply”.")
}
