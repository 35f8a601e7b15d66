import ./samples { guessed, naming, solved }
import ./steps { worked_example }

test "a guess is followed by a case that looks like the part guessed, but isn't" (
  part: Fault,
  fault: Fault,
  seed: Int,
) {
  next = deal([guessed(part, fault)], seed)
  expect next.suspects().has(part) and next.fault != part and next.fault != fault
}

test "the fault that was misjudged first comes back first" (seed: Int) {
  history = [guessed(:pump, :heater), guessed(:pump, :filter), solved(:belt)]
  expect deal(history, seed).fault == :heater
  expect deal(history + [solved(:heater), solved(:motor), solved(:board)], seed).fault == :filter
}

test "a misjudged fault rests before it comes back" {
  history = [solved(:belt), guessed(:pump, :filter), solved(:motor)]
  expect purpose_after(history) == :practice
  for seed in 0..50 { expect deal(history, seed).fault != :filter }
}

test "a fault usually comes back as a different complaint" {
  history = [guessed(:pump, :heater), solved(:belt), solved(:motor)]
  dealt = List.filled_by(100, seed => deal(history, seed))
  expect dealt.count(case => case.symptom != history[0].case.symptom) > 60
}

test "there's always a case to deal" (calls: List<(Fault, Fault, Bool)>, seed: Int) {
  history = calls.map(((named, fault, is_solved)) => if is_solved {
    solved(fault)
  } else {
    guessed(named, fault)
  })

  expect not is_resting(deal(history, seed).fault, history)
}

test "a flawless trainee masters every fault within 40 cases" {
  first_seed = 1000 * each(0..10)
  var history = List<Diagnosis>()
  for turn in 0..40 {
    case = deal(history, first_seed + turn)
    history.push(naming(case.fault, worked_example(case)))
  }

  expect progress.count_standing(:mastered, history) == Fault.all.size
}
