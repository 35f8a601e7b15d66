import random
import ./samples { after_a_wrong_pump, guessed, naming, solved }
import ./snags { possible_snags }
import ./steps { worked_example }

// The first case of this kind that's dealt from this seed onward.
fn deal_as(kind: Kind, history: [Diagnosis], seed: Int) -> Case {
  var next = seed
  while kind_of(next) != kind { next = next +% 1 }
  deal(history, next)
}

test "after a guess, a lookalike looks like the part guessed, but isn't" (
  part: Fault,
  fault: Fault,
  seed: Int,
) {
  next = deal_as(:lookalike, [guessed(part, fault)], seed)
  expect next.suspects().has(part) and next.fault != part and next.fault != fault
}

test "the fault that was misjudged first comes back first" (seed: Int) {
  history = [guessed(:pump, :heater), guessed(:pump, :filter), solved(:belt)]
  expect deal_as(:review, history, seed).fault == :heater
  later = history[..] + [solved(:heater), solved(:motor), solved(:board)]
  expect deal_as(:review, later, seed).fault == :filter
}

test "a misjudged fault rests before it comes back" {
  history = [solved(:belt), guessed(:pump, :filter), solved(:motor)]
  expect purpose_for(:review, history) == :practice
  for seed in 0..50 { expect deal(history, seed).fault != :filter }
}

test "a fault usually comes back as a different complaint" {
  history = [guessed(:pump, :heater), solved(:belt), solved(:motor)]
  dealt = List.filled_by(100, at => deal_as(:review, history, 100 * at))
  expect dealt.count(case => case.symptom != history[0].case.symptom) > 60
}

test "each weight holds as many tickets as its size" {
  weights: List<Worth> = [2, 1, 3]
  expect List.filled_by(6, ticket => holder_of(ticket, weights)) == [0, 0, 1, 2, 2, 2]
}

// Only the heater is unseen, so that a mastered fault gets about one deal in 200.
test "practice leans toward the faults that she knows least" {
  set_time_limit(120s)
  var coached = solved(:pump)
  coached.case.mark_coached()
  mastered = Fault.all.filter(fault => fault is not :heater | :filter | :pump).map(solved)
  history = [guessed(:filter, :filter), coached] + mastered
  dealt = List.filled_by(4000, at => deal_as(:practice, history, 100 * at).fault)
  counts = [Fault.heater, :filter, :pump, :dampers].map(fault => dealt.count(it => it == fault))
  expect counts[0] > counts[1] > counts[2] > counts[3] > 0
}

// At worst, all the other faults are ahead of it.
test "no misjudged fault is left waiting, even by a trainee who always sends the pump" {
  first_seed = 1000 * each(0..3)
  var history = List<Diagnosis>()
  for turn in 0..150 {
    history.push(naming(:pump, deal(history, first_seed + turn)))
  }

  for at, past in history[..50] {
    wait = history[at + 1..].find_where(later => later.case.fault == past.case.fault)
    expect wait is some(cases)
      and history[at + 1..at + 1 + cases].count(it => it.case.purpose is :review(_))
        < Fault.all.size
  }
}

test "there's always a case to deal" (calls: List<(Fault, Fault, Bool)>, seed: Int) {
  history = calls.map(((named, fault, is_solved)) => if is_solved {
    solved(fault)
  } else {
    guessed(named, fault)
  })

  expect not is_resting(deal(history, seed).fault, history)
}

test "a flawless trainee masters every fault within 40 cases" {
  first_seed = 1000 * each(0..10)
  var history = List<Diagnosis>()
  for turn in 0..40 {
    case = deal(history, first_seed + turn)
    history.push(naming(case.fault, worked_example(case)))
  }

  expect progress.count_standing(:mastered, history) == Fault.all.size
}

fn deal_many(history: [Diagnosis]) -> List<Case> {
  List.filled_by(1500, seed => deal(history, seed))
}

// A third of 1,500 is 500, give or take 18.
fn is_a_third(count: Int) -> Bool { 440 <= count <= 560 }

test "case 4 needn't hide the fault that's coming back, and case 2 may hide the favorite" {
  history = after_a_wrong_pump()
  expect deal_many(history).any(case => case.fault != :filter)
  expect deal_many(history[..1]).any(case => case.fault == :pump)
}

test "reviews, lookalikes and practice get a third each, whatever the case's number" {
  later = [Fault.belt, :heater, :motor][..each(0..=3)]
  history = after_a_wrong_pump() + later.map(solved)
  dealt = deal_many(history)
  reviews = dealt.filter(case => case.purpose == :review(:filter))
  lookalikes = dealt.filter(case => case.purpose == :lookalike(:pump))
  practice = dealt.filter(case => case.purpose == :practice)
  expect [reviews.size, lookalikes.size, practice.size].all(is_a_third)
  expect reviews.size + lookalikes.size + practice.size == dealt.size

  expect reviews.all(case => case.fault == :filter) and practice.any(case => case.fault == :filter)
  expect lookalikes.all(case => case.fault != :pump)
  expect Symptom.all.filter(symptom => lookalikes.any(case => case.symptom == symptom))
    == [:no_drain, :wet_load, :noise, :stalls]

  resting = history[history.size - 2..].map(past => past.case.fault)
  expect dealt.all(case => not resting.has(case.fault))
}

test "a review with nothing to do is practice, and isn't a second chance of a lookalike" {
  dealt = deal_many(after_a_wrong_pump()[..1])
  expect dealt.all(case => case.fault != :filter and case.purpose is not :review(_))
  expect is_a_third(dealt.count(case => case.purpose == :lookalike(:pump)))
}

test "a lookalike with nothing to do is practice, and isn't a second chance of a review" {
  history = [guessed(:pump, :filter)] + Fault.all[7..].map(solved)
  dealt = deal_many(history)
  expect dealt.all(case => case.purpose is not :lookalike(_))
  expect is_a_third(dealt.count(case => case.purpose == :review(:filter)))
}

test "a trainee who has proved every case gets only practice" {
  history = [Fault.heater, :filter, :belt, :heater, :motor, :board, :heater].map(solved)
  expect deal_many(history).all(case => case.purpose == :practice)
}

// Each count may be off by four standard deviations.
fn has_each_caller_equally(dealt: [Case]) -> Bool {
  dealt.size >= 100
    and Caller.all.all(
      caller => (3 * dealt.count(case => case.caller == caller) - dealt.size).pow(2)
        <= 32 * dealt.size
    )
}

test "each caller comes a third of the time, among reviews, lookalikes and practice alike" {
  dealt = deal_many(after_a_wrong_pump())
  for purpose in [Purpose.review(:filter), :lookalike(:pump), :practice] {
    expect has_each_caller_equally(dealt.filter(case => case.purpose == purpose))
  }
}

test "each caller comes a third of the time in a first case, whatever its complaint or its fault" {
  set_time_limit(120s)
  dealt = List.filled_by(4500, seed => deal([], seed))
  expect has_each_caller_equally(dealt)
  for it in Symptom.all {
    expect has_each_caller_equally(dealt.filter(case => case.symptom == it))
  }

  for it in Fault.all {
    expect has_each_caller_equally(dealt.filter(case => case.fault == it))
  }
}

// The count may be off by four standard deviations.
fn has_snags_in_half(dealt: [Case]) -> Bool {
  dealt.size >= 100
    and (2 * dealt.count(case => case.snag is not none) - dealt.size).pow(2) <= 16 * dealt.size
}

test "half of all cases have a snag, for each caller and each kind of case" {
  dealt = deal_many(after_a_wrong_pump())
  expect has_snags_in_half(dealt)
  for purpose in [Purpose.review(:filter), :lookalike(:pump), :practice] {
    of_this_kind = dealt.filter(case => case.purpose == purpose)
    expect has_snags_in_half(of_this_kind)
    for it in Caller.all {
      expect has_snags_in_half(of_this_kind.filter(case => case.caller == it))
    }
  }
}

test "half of all first cases have a snag, whatever the caller, the complaint or the fault" {
  set_time_limit(120s)
  dealt = List.filled_by(4500, seed => deal([], seed))
  expect has_snags_in_half(dealt)
  for it in Caller.all {
    expect has_snags_in_half(dealt.filter(case => case.caller == it))
  }

  for it in Symptom.all {
    expect has_snags_in_half(dealt.filter(case => case.symptom == it))
  }

  for it in Fault.all {
    expect has_snags_in_half(dealt.filter(case => case.fault == it))
  }
}

test "each complaint and caller meets every snag that it can have, which is three or more" {
  set_time_limit(120s)
  history = after_a_wrong_pump()
  dealt = List.filled_by(12_000, seed => deal(history, seed))
  for symptom in Symptom.all {
    for caller in Caller.all {
      met = dealt
        .filter(it => it.symptom == symptom and it.caller == caller)
        .filter_map(it => it.snag)
      expect Set.of(met) == Set.of(possible_snags(symptom, caller)) and Set.of(met).size >= 3
    }
  }
}

// Pearson's test of whether the snags are spread evenly over their checks, in cases that share
// something hidden. It allows the statistic five standard deviations.
fn has_even_snags(dealt: [Case]) -> Bool {
  var statistic = 0.0, freedom = 0.0
  for symptom in Symptom.all {
    for caller in Caller.all {
      met = dealt
        .filter(it => it.symptom == symptom and it.caller == caller)
        .filter_map(it => it.snag)
      if met.is_empty() { continue }
      choices = possible_snags(symptom, caller)
      expected = F64(met.size) / F64(choices.size)
      for check in choices {
        gap = F64(met.count(it => it == check)) - expected
        statistic += gap * gap / expected
      }

      freedom += F64(choices.size - 1)
    }
  }

  freedom > 0.0 and statistic <= freedom + 5.0 * (2.0 * freedom).sqrt()
}

test "which check is snagged says nothing of the hidden fault, or of why the case was dealt" {
  set_time_limit(120s)
  history = after_a_wrong_pump()
  dealt = List.filled_by(12_000, seed => deal(history, seed))
  for purpose in [Purpose.review(:filter), :lookalike(:pump), :practice] {
    expect has_even_snags(dealt.filter(case => case.purpose == purpose))
  }

  for it in Fault.all.filter(fault => not is_resting(fault, history)) {
    expect has_even_snags(dealt.filter(case => case.fault == it))
  }
}

// The drill of someone who proves about half of her cases, and guesses the rest.
fn mixed_history(size: Int, seed: Int) -> List<Diagnosis> {
  var rng = random.new(seed), history = List<Diagnosis>()
  for _ in 0..size {
    case = deal(history, rng.below(1_000_000_000))
    guess = rng.choice(case.suspects()) else panic("a case has no suspects")
    history.push(
      if rng.chance(0.5) { naming(case.fault, worked_example(case)) } else { naming(guess, case) }
    )
  }

  history
}

test "whatever her history, each complaint is dealt with more than one fault behind it" {
  size = each(0, 1, 2, 3, 4, 5, 6, 30, 31, 32)
  history = mixed_history(size, each(0..2))
  dealt = deal_many(history)
  for symptom in Symptom.all {
    expect Set.of(dealt.filter(case => case.symptom == symptom).map(case => case.fault)).size > 1
  }
}
