// Why a case was dealt. It's saved with the case, since it can't be worked out afterward.
import json { Json }
import ./faults { Fault, Symptom, can_cause }

pub type Purpose = review(misjudged: Fault) | lookalike(favorite: Fault) | practice

pub Purpose is Json

pub fn Purpose.is_served_by(self, symptom: Symptom, fault: Fault) -> Bool {
  match self {
    :review(wanted) => fault == wanted
    :lookalike(part) => fault != part and can_cause(symptom, part)
    :practice => true
  }
}
