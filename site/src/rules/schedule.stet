// Chooses the next case from the trainee's history.
import random
import ./cases { Case }
import ./diagnoses { Diagnosis }
import ./faults { Fault, Symptom, can_cause }
import ./progress { Standing, favorite, misjudged, standing_of }

// A fault stays away for this many cases, so that it can't be named from memory.
const rest_length = 2

// Why a case is dealt.
pub type Purpose = review(misjudged: Fault) | lookalike(favorite: Fault) | practice

fn is_resting(fault: Fault, history: [Diagnosis]) -> Bool {
  history[max(0, history.size - rest_length)..].any(past => past.case.fault == fault)
}

fn due(history: [Diagnosis]) -> Fault? {
  misjudged(history).first_where(fault => not is_resting(fault, history))
}

// The three purposes take turns, so that none of them crowds out the others.
pub fn purpose_after(history: [Diagnosis]) -> Purpose {
  claim if history.size % 3 == 0 {
    (result is :review(_)) == any fault: Fault {
      standing_of(fault, history) == :misjudged and not is_resting(fault, history)
    }
  }

  claim if result is :review(fault) {
    standing_of(fault, history) == :misjudged and not is_resting(fault, history)
  }

  claim if history.size % 3 == 1 and favorite(history) is some(part) { result == :lookalike(part) }

  match history.size % 3 {
    0 => :review(due(history) else return :practice)
    1 => :lookalike(favorite(history) else return :practice)
    else => :practice
  }
}

fn Purpose.is_served_by(self, symptom: Symptom, fault: Fault) -> Bool {
  match self {
    :review(wanted) => fault == wanted
    :lookalike(part) => fault != part and can_cause(symptom, part)
    :practice => true
  }
}

table need_of(standing: Standing) -> F64 {
  :unseen    => 60.0
  :misjudged => 20.0
  :proved    => 8.0
  :mastered  => 1.0
}

// How much a case would teach. One that she has met with this very complaint teaches less.
fn worth(symptom: Symptom, fault: Fault, history: [Diagnosis]) -> F64 {
  need = need_of(standing_of(fault, history))
  is_repeat = history.any(past => past.case.symptom == symptom and past.case.fault == fault)
  if is_repeat { need } else { 4.0 * need }
}

// The complaints and faults that the next case may have.
fn candidates(history: [Diagnosis]) -> List<(Symptom, Fault)> {
  purpose = purpose_after(history)
  Symptom.all
    .flat_map(symptom => Fault.all.map(fault => (symptom, fault)))
    .filter(
      ((symptom, fault)) => can_cause(symptom, fault)
        and purpose.is_served_by(symptom, fault)
        and not is_resting(fault, history)
    )
}

pub fn deal(history: [Diagnosis], seed: Int) -> Case {
  claim result.checks.is_empty() and not result.was_coached
  claim if purpose_after(history) is :review(fault) { result.fault == fault }
  claim if purpose_after(history) is :lookalike(part) {
    can_cause(result.symptom, part) and result.fault != part
  }

  // The last answer is never the next one.
  claim if history.last() is some(past) { result.fault != past.case.fault }

  choices = candidates(history)
  weights = choices.map(((symptom, fault)) => worth(symptom, fault, history))
  var rng = random.new(seed)
  chosen = rng.weighted(weights) else panic("every purpose has a candidate")
  (symptom, fault) = choices[chosen]
  Case(symptom, fault)
}
