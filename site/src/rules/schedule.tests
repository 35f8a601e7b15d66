import ./samples { guessed, naming, solved }
import ./steps { worked_example }

test "a guess is followed by a case that looks like the part guessed, but isn't" (
  part: Fault,
  fault: Fault,
  seed: Int,
) {
  next = deal([guessed(part, fault)], seed)
  expect next.suspects().has(part) and next.fault != part and next.fault != fault
}

test "the fault that was misjudged first comes back first" (seed: Int) {
  history = [guessed(:pump, :heater), guessed(:pump, :filter), solved(:belt)]
  expect deal(history, seed).fault == :heater
  expect deal(history + [solved(:heater), solved(:motor), solved(:board)], seed).fault == :filter
}

test "a misjudged fault rests before it comes back" {
  history = [solved(:belt), guessed(:pump, :filter), solved(:motor)]
  expect purpose_after(history) == :practice
  for seed in 0..50 { expect deal(history, seed).fault != :filter }
}

test "a fault usually comes back as a different complaint" {
  history = [guessed(:pump, :heater), solved(:belt), solved(:motor)]
  dealt = List.filled_by(100, seed => deal(history, seed))
  expect dealt.count(case => case.symptom != history[0].case.symptom) > 60
}

test "each weight holds as many tickets as its size" {
  weights: List<Worth> = [2, 1, 3]
  expect List.filled_by(6, ticket => holder_of(ticket, weights)) == [0, 0, 1, 2, 2, 2]
}

// The last two cases are resting, and the next is drawn at random.
test "practice leans toward the faults that she knows least" {
  var coached = solved(:pump)
  coached.case.mark_coached()
  history = [guessed(:filter, :filter), coached, solved(:dampers), solved(:belt), solved(:motor)]
  dealt = List.filled_by(4000, seed => deal(history, seed).fault)
  counts = [Fault.heater, :filter, :pump, :dampers].map(fault => dealt.count(it => it == fault))
  expect counts[0] > counts[1] > counts[2] > counts[3] > 0
}

// At worst, all the other faults are ahead of it, and every third case is a review.
test "no misjudged fault is left waiting, even by a trainee who always sends the pump" {
  first_seed = 1000 * each(0..3)
  var history = List<Diagnosis>()
  for turn in 0..150 {
    history.push(naming(:pump, deal(history, first_seed + turn)))
  }

  longest_wait = 3 * Fault.all.size
  for at, past in history[..history.size - longest_wait] {
    expect history[at + 1..=at + longest_wait].any(later => later.case.fault == past.case.fault)
  }
}

test "there's always a case to deal" (calls: List<(Fault, Fault, Bool)>, seed: Int) {
  history = calls.map(((named, fault, is_solved)) => if is_solved {
    solved(fault)
  } else {
    guessed(named, fault)
  })

  expect not is_resting(deal(history, seed).fault, history)
}

test "a flawless trainee masters every fault within 40 cases" {
  first_seed = 1000 * each(0..10)
  var history = List<Diagnosis>()
  for turn in 0..40 {
    case = deal(history, first_seed + turn)
    history.push(naming(case.fault, worked_example(case)))
  }

  expect progress.count_standing(:mastered, history) == Fault.all.size
}

// She sent the pump for the filter, and has proved two cases since.
fn after_a_wrong_pump() -> List<Diagnosis> {
  [naming(:pump, Case(:no_drain, :filter)), solved(:dampers), solved(:door_seal)]
}

test "case 4 needn't hide the fault that's coming back, and case 2 may hide the favorite" {
  history = after_a_wrong_pump()
  expect List.filled_by(100, seed => deal(history, seed)).any(case => case.fault != :filter)
  expect List.filled_by(100, seed => deal(history[..1], seed)).any(case => case.fault == :pump)
}

// The drill of someone who proves about half of her cases, and guesses the rest.
fn mixed_history(size: Int, seed: Int) -> List<Diagnosis> {
  var rng = random.new(seed), history = List<Diagnosis>()
  for _ in 0..size {
    case = deal(history, rng.below(1_000_000_000))
    guess = rng.choice(case.suspects()) else panic("a case has no suspects")
    history.push(
      if rng.chance(0.5) { naming(case.fault, worked_example(case)) } else { naming(guess, case) }
    )
  }

  history
}

test "whatever her history, each complaint is dealt with more than one fault behind it" {
  size = each(0, 1, 2, 3, 4, 5, 6, 30, 31, 32)
  history = mixed_history(size, each(0..2))
  dealt = List.filled_by(1500, seed => deal(history, seed))
  for symptom in Set.of(dealt.map(case => case.symptom)) {
    expect Set.of(dealt.filter(case => case.symptom == symptom).map(case => case.fault)).size > 1
  }
}
