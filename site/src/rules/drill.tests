import ./steps { worked_example }

fn Drill.case(self) -> Case { @open else panic("no case is open") }

fn solve(edit drill: Drill) {
  case = drill.case()
  route = worked_example(case)
  for at, check in route.checks {
    if route.booked_after == at { drill.book_visit() }
    drill.make(check)
  }

  drill.name_part(case.fault)
}

test "an open case can't be swapped for another" (seed: Int, other_seed: Int) {
  var drill = Drill(seed)
  drill.take_next_call(other_seed)
  expect drill == Drill(seed)
}

test "a judged case takes no second part, and no late check or visit" {
  var drill = Drill(1)
  drill.name_part(:pump)
  drill.name_part(:belt)
  drill.make(:bucket)
  drill.book_visit()
  expect drill.history == [Diagnosis { case: Drill(1).case(), named: :pump }]
  expect drill.case_number() == 1
  drill.take_next_call(2)
  expect drill.case_number() == 2
}

test "a glance at the coach counts once a check has been made" {
  var drill = Drill(1)
  for is_wanted in [false, true, false] { drill.set_coach(is_wanted) }
  drill.make(:bucket)
  expect not drill.case().was_coached
  for is_wanted in [true, false] { drill.set_coach(is_wanted) }
  expect drill.case().was_coached
}

test "a check that's made with the coach counts, though the coach is then sent away" {
  var drill = Drill(1)
  drill.make(:bucket)
  drill.set_coach(false)
  expect drill.case().was_coached
}

test "one lucky guess is back by the first review after its rest" (seed: u32) {
  guess_at = each(0..3)
  var drill = Drill(seed), turn = 0
  while drill.case().purpose is not :review(_) and turn < 60 {
    if turn == guess_at { drill.name_part(drill.case().fault) } else { solve(edit drill) }
    turn += 1
    drill.take_next_call(Int(seed) + turn)
  }

  solve(edit drill)
  expect standing_of(drill.history[guess_at].case.fault, drill.history) == :proved
}

test "a drill reads back as it was saved" (seed: Int, made: List<Check>, named: Fault) {
  var drill = Drill(seed)
  for at, check in made {
    if at == 2 { drill.book_visit() }
    drill.make(check)
  }

  expect json.try_decode<Drill>(json.encode(drill)) == drill
  drill.name_part(named)
  expect json.try_decode<Drill>(json.encode(drill)) == drill
}

test "with the coach on, neither a visit nor a check that needs one is help" {
  var drill = Drill { open: Case(:no_turn, :motor, caller: :looks) }
  drill.make(:spin_test)
  expect drill.open == Case(:no_turn, :motor, caller: :looks)
  drill.book_visit()
  for is_wanted in [false, true, false] { drill.set_coach(is_wanted) }
  drill.make(:spin_test)
  expect drill.case().checks == [:spin_test] and not drill.case().was_coached
}

test "with the coach on, pressing the snagged check isn't help" {
  case = Case(:no_turn, :belt, snag: :turn_drum)
  var drill = Drill { open: case }
  drill.make(:turn_drum)
  expect drill.open == case
}
