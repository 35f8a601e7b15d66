// Shorthand for the cases that tests are built from.
import ./callers { Caller }
import ./cases { Case }
import ./checks { Check }
import ./diagnoses { Diagnosis }
import ./faults { Fault, Symptom }
import ./steps { worked_example }

pub fn checked(
  symptom: Symptom,
  fault: Fault,
  made: [Check],
  caller: Caller = :has_meter,
  snag: Check? = none,
) -> Case {
  var case = Case(symptom, fault, caller: caller, snag: snag)
  for check in made { case.make(check) }
  case
}

// The case once a technician has been booked, and has made these checks.
pub fn visited(take case: Case, made: [Check]) -> Case {
  case.book_visit()
  for check in made { case.make(check) }
  case
}

pub fn naming(named: Fault, take case: Case) -> Diagnosis { Diagnosis { case, named } }

// An unaided proof of the fault, with no check wasted.
pub fn solved(fault: Fault) -> Diagnosis {
  naming(fault, worked_example(Case(fault.symptoms()[0], fault)))
}

// A part that's named before any check is made.
pub fn guessed(named: Fault, fault: Fault) -> Diagnosis {
  naming(named, Case(fault.symptoms()[0], fault))
}

// She sent the pump for the filter, and has proved two cases since.
pub fn after_a_wrong_pump() -> List<Diagnosis> {
  [naming(:pump, Case(:no_drain, :filter)), solved(:dampers), solved(:door_seal)]
}
