// Chooses the next case from the trainee's history.
import ./callers { Caller }
import ./cases { Case }
import ./diagnoses { Diagnosis }
import ./draws { Draw }
import ./faults { Fault, Symptom, can_cause }
import ./progress { Standing, favorite, last_met, misjudged, standing_of }
import ./purposes { Purpose }
import ./snags { snag_of }

// A fault stays away for this many cases, so that it can't be named from memory.
const rest_length = 2

fn is_resting(fault: Fault, history: [Diagnosis]) -> Bool {
  claim result == any ago in 1..=2 {
    ago <= history.size and history[history.size - ago].case.fault == fault
  }

  history[max(0, history.size - rest_length)..].any(past => past.case.fault == fault)
}

spec fn is_due(fault: Fault, history: [Diagnosis]) -> Bool {
  standing_of(fault, history) == :misjudged and not is_resting(fault, history)
}

spec fn has_waited_longest(fault: Fault, history: [Diagnosis]) -> Bool {
  is_due(fault, history) and every other: Fault {
    if is_due(other, history) { last_met(fault, history) <= last_met(other, history) }
  }
}

fn due(history: [Diagnosis]) -> Fault? {
  misjudged(history).first_where(fault => not is_resting(fault, history))
}

type Kind = review | lookalike | practice

// This isn't given the history, so nothing that she knows can foretell it.
fn kind_of(seed: Int) -> Kind {
  var rng = Draw.kind.stream(seed)
  Kind.all[rng.below(Kind.all.size)]
}

fn caller_of(seed: Int) -> Caller {
  var rng = Draw.caller.stream(seed)
  Caller.all[rng.below(Caller.all.size)]
}

// A review or a lookalike with nothing to do is practice.
fn purpose_for(kind: Kind, history: [Diagnosis]) -> Purpose {
  claim (result is :review(_)) == (kind == :review and any fault: Fault { is_due(fault, history) })
  claim (result is :lookalike(_)) == (kind == :lookalike and favorite(history) is not none)
  claim if result is :review(fault) { has_waited_longest(fault, history) }
  claim if result is :lookalike(part) { favorite(history) == part }

  match kind {
    :review => :review(due(history) else return :practice)
    :lookalike => :lookalike(favorite(history) else return :practice)
    :practice => :practice
  }
}

// A case's share of the draw. It's never 0, so a draw always has a winner.
type Worth = Int where 1 <= it <= 240

table need_of(standing: Standing) -> Worth {
  :unseen    => 60
  :misjudged => 20
  :proved    => 8
  :mastered  => 1
}

// How much a case would teach. One that she has met with this very complaint teaches less.
fn worth(symptom: Symptom, fault: Fault, history: [Diagnosis]) -> Worth {
  need = need_of(standing_of(fault, history))
  is_repeat = history.any(past => past.case.symptom == symptom and past.case.fault == fault)
  if is_repeat { need } else { 4 * need }
}

// A complaint has at least five causes, so leaving out the favorite and two that are resting still
// leaves a lookalike.
proof fn can_be_served(purpose: Purpose, history: [Diagnosis]) {
  require if purpose is :review(fault) { not is_resting(fault, history) }
  claim any symptom: Symptom {
    any fault: Fault {
      can_cause(symptom, fault)
        and purpose.is_served_by(symptom, fault)
        and not is_resting(fault, history)
    }
  }
}

fn pairings() -> List<(Symptom, Fault)> {
  claim result.size == Symptom.all.size * Fault.all.size
  claim every symptom: Symptom {
    every fault: Fault { result.has((symptom, fault)) }
  }

  Symptom.all.flat_map(symptom => Fault.all.map(fault => (symptom, fault)))
}

// The complaints and faults that the next case may have.
fn candidates(purpose: Purpose, history: [Diagnosis]) -> List<(Symptom, Fault)> {
  claim result.size <= Symptom.all.size * Fault.all.size
  claim every symptom: Symptom {
    every fault: Fault {
      result.has((symptom, fault))
        == (can_cause(symptom, fault)
          and purpose.is_served_by(symptom, fault)
          and not is_resting(fault, history))
    }
  }

  pairings().filter(
    ((symptom, fault)) => can_cause(symptom, fault)
      and purpose.is_served_by(symptom, fault)
      and not is_resting(fault, history)
  )
}

// Any case may be practice, so her history and the complaint never leave just one fault in the
// draw.
pub proof fn no_complaint_gives_its_fault_away(history: [Diagnosis], symptom: Symptom) {
  spec choices = candidates(purpose_for(:practice, history), history)
  claim any one: Fault {
    any other: Fault {
      one != other and choices.has((symptom, one)) and choices.has((symptom, other))
    }
  }
}

// Each weight holds that many tickets, in order. Returns the position of the one that holds this.
fn holder_of(ticket: Int, weights: [Worth]) -> Int {
  require 0 <= ticket < weights.sum()
  claim 0 <= result < weights.size
  claim weights[..result].sum() <= ticket < weights[..result].sum() + weights[result]

  var left = ticket
  for at, weight in weights {
    invariant left >= 0 and left == ticket - weights[..at].sum()

    if left < weight { return at }
    left -= weight
  }

  never
}

// Whether the reason that a debrief gives for this case is true of the cases that came before it.
pub spec fn has_true_reason(case: Case, history: [Diagnosis]) -> Bool {
  match case.purpose {
    :review(fault) => case.fault == fault and has_waited_longest(fault, history)
    :lookalike(part) =>
      favorite(history) == part and can_cause(case.symptom, part) and case.fault != part
    :practice => true
  }
}

pub fn deal(history: [Diagnosis], seed: Int) -> Case {
  // Whatever her history, there's a next call to take.
  claim never panics
  claim terminates

  claim result.checks.is_empty() and result.crossed_off.is_empty() and not result.was_coached
  claim result.purpose == purpose_for(kind_of(seed), history)
  claim has_true_reason(result, history)
  claim result.caller == caller_of(seed) and result.booked_after is none

  // The snag goes by nothing that she can't see, but a draw of its own.
  claim result.snag == snag_of(result.symptom, result.caller, seed)

  // Neither of the last two answers is the next one.
  claim if history.size >= 2 { result.fault != history[history.size - 2].case.fault }
  claim if history.last() is some(past) { result.fault != past.case.fault }

  purpose = purpose_for(kind_of(seed), history)
  proof can_be_served(purpose, history)
  choices = candidates(purpose, history)
  weights = choices.map(((symptom, fault)) => worth(symptom, fault, history))
  var rng = Draw.complaint_and_fault.stream(seed)
  (symptom, fault) = choices[holder_of(rng.below(weights.sum()), weights)]
  caller = caller_of(seed)
  Case(symptom, fault, purpose: purpose, caller: caller, snag: snag_of(symptom, caller, seed))
}
