// Shorthand for the cases that tests are built from.
import ./cases { Case }
import ./checks { Check }
import ./diagnoses { Diagnosis }
import ./faults { Fault, Symptom }

pub fn checked(symptom: Symptom, fault: Fault, made: [Check]) -> Case {
  var case = Case(symptom, fault)
  for check in made { case.make(check) }
  case
}

pub fn naming(named: Fault, take case: Case) -> Diagnosis { Diagnosis { case, named } }
