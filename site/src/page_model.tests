// Plays cases on the page beside a plain model of README.md. The model reads the machine's two
// tables, and must use none of the other rules.
import random { Rng }
import test_tabs { BrowserTab, css }
import ./page_helpers {
  long_history, marked, marked_controls, open_case, open_saved, saved_between_calls, send,
  stored_drill,
}
import ./rules/callers { Caller }
import ./rules/cases { Case }
import ./rules/checks { Check, reading_of }
import ./rules/diagnoses { Diagnosis }
import ./rules/faults { Fault, Symptom, can_cause }

with test_tabs

// A number picks one of the complaint's suspects.
type Move = make(Check) | book | switch_coach | ask_for_hint | cross_off(Int) | choose(Int) | reload

// What was known when a technician was booked.
type Visit { fitting: List<Fault>, provable: List<Fault> }

type Model {
  symptom: Symptom,
  fault: Fault,
  has_coach: Bool,
  caller: Caller = :has_meter,
  snag: Check? = none,
  made: List<Check> = [],
  crossed_off: Set<Fault> = Set(),
  chosen: Fault? = none,
  hint: Text? = none,
  was_helped: Bool = false,
  has_wasted: Bool = false,
  scores: List<Int> = [],
  visit: Visit? = none,
}

fn causes_of(symptom: Symptom) -> List<Fault> { Fault.all.filter(it => can_cause(symptom, it)) }

fn pick_cause(symptom: Symptom, pick: Int) -> Fault {
  causes_of(symptom)[pick % causes_of(symptom).size]
}

fn Model.fitting(self) -> List<Fault> {
  causes_of(@symptom)
    .filter(it => @made.all(check => reading_of(check, it) == reading_of(check, @fault)))
}

table checks_done_by(caller: Caller) -> Int {
  :looks      => 7
  :runs_tests => 14
  :has_meter  => 21
}

fn Model.on_offer(self) -> List<Check> {
  if @visit is not none { return Check.all }
  Check.all[..checks_done_by(@caller)].filter(check => check != @snag)
}

fn Model.can_book(self) -> Bool { @on_offer().size < 21 }

// The faults that would be left alone, were each hidden and every check on offer made.
fn Model.provable(self) -> List<Fault> {
  @fitting()
    .filter(fault => Model { ..self, fault, made: @made + @on_offer() }.fitting() == [fault])
}

fn Model.book(edit self) {
  @visit = Visit { fitting: @fitting(), provable: @provable() }
}

fn Model.judgment(self) -> Text? {
  if (try @visit).provable.is_empty() { "Justified" } else { "Unjustified" }
}

// How many pairs of the faults that still fit this check tells apart.
fn Model.splits(self, check: Check) -> Int {
  fit = @fitting()
  fit.sum(one => fit.count(other => reading_of(check, one) != reading_of(check, other)))
}

fn Model.best(self) -> Check {
  @on_offer().min_by(check => -@splits(check)) else panic("no check is on offer")
}

fn Model.advice(self) -> Move {
  if @provable().is_empty() { :book } else { :make(@best()) }
}

fn Model.record(edit self, check: Check) {
  if @made.has(check) { return }
  @scores.push(
    if @splits(check) == 0 { 0 } else { (100 * @splits(check)).ceil_div(@splits(@best())) }
  )
  fit_before = @fitting().size
  @made.push(check)
  if @fitting().size == fit_before { @has_wasted = true }
}

// A case whose part has been sent.
type Past { model: Model, sent: Fault }

fn past_of(saved: Diagnosis) -> Past {
  case = saved.case
  var model = Model {
    symptom: case.symptom,
    fault: case.fault,
    has_coach: false,
    caller: case.caller,
    snag: case.snag,
    was_helped: case.was_coached,
  }

  for at in 0..=case.checks.size {
    if case.booked_after == at { model.book() }
    if case.checks.get(at) is some(check) { model.record(check) }
  }

  Past { model, sent: saved.named }
}

fn Past.is_proved(self) -> Bool { @model.fitting() == [@sent] }

fn Past.is_mastery(self) -> Bool {
  @is_proved()
    and not @model.was_helped
    and not @model.has_wasted
    and @model.judgment() != "Unjustified"
}

// Each fault's latest case, with the one that was longest ago first.
fn latest_cases(pasts: [Past]) -> List<Past> {
  var latest = List<Past>()
  for past in pasts {
    latest.retain(other => other.model.fault != past.model.fault)
    latest.push(past)
  }

  latest
}

fn Model.play(edit self, tab: BrowserTab, move: Move) {
  match move {
    :make(check) => {
      tab.click(check.label)
      if not @on_offer().has(check) { return }
      if @has_coach { @was_helped = true }
      if not @made.has(check) { @hint = none }
      @record(check)
    }
    :book => if @can_book() {
      tab.click("Book a technician")
      @book()
      @hint = none
    }
    :switch_coach => {
      tab.click("Coach")
      @has_coach = not @has_coach
      if @has_coach and @made.size > 0 { @was_helped = true }
    }
    :ask_for_hint => if @has_coach and @fitting().size > 1 {
      tab.click("Where next?")
      advised = if @advice() is :make(check) { check.label } else { "Book a technician" }
      expect tab.is_focused(advised)
      @hint = advised
      @was_helped = true
    }
    :cross_off(pick) => if not @has_coach {
      suspect = pick_cause(@symptom, pick)
      tab.click("Cross off {suspect.noun()}")
      if @crossed_off.has(suspect) {
        @crossed_off.swap_remove(suspect)
      } else {
        @crossed_off.add(suspect)
      }
    }
    :choose(pick) => {
      tab.click(pick_cause(@symptom, pick).part)
      @chosen = pick_cause(@symptom, pick)
    }
    :reload => {
      tab.reload()
      @chosen = none
      @hint = none
    }
  }
}

fn parts(faults: [Fault]) -> List<Text> { faults.map(it => "{it.part}") }

fn numbers(faults: [Fault]) -> List<Text> { faults.map(it => "{Int(it) + 1}") }

fn expect_suspects(tab: BrowserTab, model: Model) {
  causes = causes_of(model.symptom)
  left = if model.has_coach {
    model.fitting()
  } else {
    causes.filter(it => not model.crossed_off.has(it))
  }

  out = causes.filter(it => not left.has(it))
  expect tab.texts(css(".suspects > :not(.out) b")) == parts(left)
  expect tab.texts(css(".suspects > .out b")) == parts(out)
  expect tab.texts(css(".pin.tone-suspect")) == numbers(left)
  expect tab.texts(css(".pin.tone-cleared")) == numbers(out)
  expect tab.count(css(".part.tone-suspect")) == left.size

  chosen = causes.filter(it => it == model.chosen)
  expect tab.texts(css(".suspect[aria-pressed=true] b")) == parts(chosen)
  expect tab.texts(css(".pin.chosen")) == numbers(chosen)

  if model.has_coach {
    expect tab.has_text(css("#tally"), "All {causes.size} fit") == out.is_empty()
    expect tab.has_text(css("#tally"), "Send it.") == (left.size == 1)
  } else {
    expect tab.count(css(".out .cross-off[aria-pressed=true]")) == out.size
    expect tab.count(css(".out small"), showing: "Crossed off") == out.size
    expect tab.count(css(".suspect small"), showing: "On your list") == left.size
  }
}

fn expect_readings(tab: BrowserTab, model: Model) {
  made = Check.all.filter(check => model.made.has(check))
  expect tab.texts(css(".check .reading")) == made.map(it => "{reading_of(it, model.fault).label}")
  expect tab.count(css(".machine.symptom-{model.symptom.name}")) == 1

  check = model.made.last() else return
  reading = reading_of(check, model.fault)
  expect tab.texts(css(".display > *")) == [check.label, reading.label]
  expect tab.texts(css(".remarks > :first-child")) == [reading.report]
  expect tab.is_visible(css(".display.abnormal")) == not reading.is_normal
}

fn expect_offer(tab: BrowserTab, model: Model) {
  expect tab.count(css(".check:not(.beyond)")) == model.on_offer().size
  expect tab.texts(css("#snag b")).first() == model.snag?.label
  expect tab.count(css(".snagged"))
    == if model.snag is not none and model.visit is none { 1 } else { 0 }
  expect tab.is_visible("Book a technician") == model.can_book()
  expect tab.texts(css("#booking.badge")).first() == model.judgment().map(it => "Visit: {it}")
}

fn expect_coach(tab: BrowserTab, model: Model) {
  expect tab.is_checked("Coach") == model.has_coach
  expect marked(tab).size == if model.hint is none { 0 } else { 1 }
  if model.hint is some(advised) { expect tab.name_of(css(marked_controls)) == advised }
  expect tab.has_text(css("main"), "Ruled out ") == (model.has_coach and model.made.size > 0)
  note = match (model.has_coach, model.was_helped) {
    (true, _) => "Point at a check or choose a suspect for a forecast. To master a fault, switch this off first."
    (false, true) => "The coach has helped on this case, so it can be proved but not mastered."
    _ if model.caller == :has_meter and model.snag is none =>
      "You're on your own. Prove the fault, with no check wasted, to master it."
    else =>
      "You're on your own. To master the fault, prove it with no wasted check or unjustified visit."
  }

  expect tab.texts(css("#coach-note")) == [note]
}

fn expect_verdict(tab: BrowserTab, model: Model, sent: Fault) {
  (is_right, is_settled) = (sent == model.fault, model.fitting().size == 1)
  (verdict, ending) = match (is_right, is_settled) {
    (true, true) => ("Proved", "and you proved it")
    (true, false) => ("Lucky guess", "but you guessed")
    _ if model.fitting().has(sent) => ("Wrong guess", "and you sent {sent.noun()}")
    else => ("Misread", "and you sent {sent.noun()}")
  }

  expect tab.texts(css(".judgment > .eyebrow"))
    == [if is_settled { verdict } else { "{verdict} · Premature" }]
  expect tab.texts(css(".judgment h2")) == ["It was {model.fault.noun()}, {ending}."]
  expect tab.texts(css(".part-card p")) == [model.fault.trouble]
  expect tab.texts(css("q")) == [model.symptom.complaint]
  expect tab.texts(css(".pin.tone-suspect"))
    == numbers(model.fitting().filter(it => it != model.fault))
  expect tab.texts(css(".steps h3"))
    == model.made.map(check => "{check.label}: {reading_of(check, model.fault).label}")

  expect tab.texts(css(".steps .score")).map(it => it.cut_last(' ').1?.to_int())
    == model.scores.map(it => some(it))
  expect_visit(tab, model)
  expect tab.texts(css("#what-snagged")).first()
    == model.snag.map(it => "Snag: They couldn't do “{it.label}” on this call.")

  consequence = match (is_right, is_settled, model.was_helped, model.has_wasted) {
    (false, _, _, _) => "The caller gets the wrong spare, and this fault will be back."
    (_, false, _, _) => "A right guess isn't mastery, so this fault will be back."
    (_, _, true, _) => "To master this fault, prove it without the coach."
    (_, _, _, true) => "To master this fault, prove it without wasting a check."
    _ if model.visit is none => "That's mastery: no coach, and no check wasted."
    _ if model.judgment() == "Justified" =>
      "That's mastery: no coach, no check wasted, and a justified visit."
    else => ""
  }

  is_in_the_way = is_right and is_settled and model.judgment() == "Unjustified"
  opening = if is_in_the_way { "The unjustified visit stood in the way of mastery." } else { "" }
  expect tab.texts(css("#consequence")) == ["{opening} {consequence}".trim()]
}

fn expect_visit(tab: BrowserTab, model: Model) {
  said = tab.texts(css("#visit")).join("").replace(" and ", ", ")
  nouns = model.visit?.provable.map(it => it.noun()).join(", ") else ""
  expect said == match model.visit {
    none => ""
    some(visit) if visit.fitting.size == 1 => "Visit: Unjustified. The fault was already proved."
    _ if nouns.is_empty() =>
      "Visit: Justified. The caller could have proved none of the faults that still fit."
    else => "Visit: Unjustified. The caller could still have proved {nouns}."
  }
}

fn expect_mastery(tab: BrowserTab, pasts: [Past]) {
  mastered = latest_cases(pasts).count(past => past.is_mastery())
  expect tab.is_visible("{mastered} of 19 mastered")
  expect tab.attribute(css("progress"), "value") == "{mastered}"
}

fn play_moves(tab: BrowserTab, edit model: Model, moves: [Move]) {
  for move in moves {
    model.play(tab, move)
    expect_suspects(tab, model)
    expect_readings(tab, model)
    expect_offer(tab, model)
    expect_coach(tab, model)
  }
}

fn play_case(take model: Model, moves: [Move], sent: Fault, cases_before: Int = 0) {
  history = long_history(cases_before)
  case = Case(model.symptom, model.fault, caller: model.caller, snag: model.snag)
  tab = open_case(case, history: history, has_coach: model.has_coach)
  play_moves(tab, edit model, moves)
  send(tab, sent)
  expect_verdict(tab, model, sent)
  expect_mastery(tab, history.map(past_of) + [Past { model, sent }])
  tab.close()
}

fn random_move(edit rng: Rng) -> Move {
  match rng.below(11) {
    0..=3 => :make(Check.all[rng.below(Check.all.size)])
    4 => :switch_coach
    5 => :ask_for_hint
    6 | 7 => :cross_off(rng.below(Fault.all.size))
    8 => :choose(rng.below(Fault.all.size))
    9 => :book
    else => :reload
  }
}

// The seeds are fixed, since a page is too slow for the usual hundreds of generated runs.
test "random moves, around a snag or with none, leave the page agreeing with the model" {
  set_time_limit(120s)
  (has_snag, first_seed, move_count) = each((false, 0, 8), (true, 100, 7))
  run = each(0..24)
  var rng = random.new(first_seed + run)
  symptom = Symptom.all[run % Symptom.all.size]
  var model = Model {
    symptom,
    fault: pick_cause(symptom, rng.below(Fault.all.size)),
    has_coach: rng.chance(0.5),
    caller: Caller.all[run % Caller.all.size],
  }

  var moves = List.filled_by(move_count, _ => random_move(edit rng))
  if has_snag {
    // It's on the check that the coach would have opened with, and is pressed early and late.
    snag = model.best()
    model.snag = snag
    moves.insert(rng.below(3), :make(snag))
    moves.push(:make(snag))
  }

  play_case(model, moves, pick_cause(symptom, rng.below(Fault.all.size)))
}

// Random moves seldom settle a case without waste, so this one makes each check that's of use.
test "every case can be mastered on the page" {
  set_time_limit(120s)
  symptom = Symptom.all[each(0..Symptom.all.size)]
  for fault in causes_of(symptom) {
    var model = Model { symptom, fault, has_coach: false }
    tab = open_case(Case(symptom, fault), has_coach: false)
    for check in Check.all.reversed() {
      if model.fitting().any(it => reading_of(check, it) != reading_of(check, fault)) {
        model.play(tab, :make(check))
      }
    }

    expect_readings(tab, model)
    send(tab, fault)
    expect tab.is_visible("1 of 19 mastered")
    tab.close()
  }
}

test "taking the model's advice is mastery on the page, and is the coach's route there" {
  set_time_limit(120s)
  (caller, has_snag) = each(
    (Caller.looks, false),
    (Caller.runs_tests, false),
    (Caller.looks, true),
    (Caller.runs_tests, true),
    (Caller.has_meter, true),
  )

  fault = Fault.all[each(0..Fault.all.size)]
  symptom = Symptom.all.last_where(it => can_cause(it, fault)) else panic("it causes nothing")
  var model = Model { symptom, fault, caller, has_coach: false }
  if has_snag { model.snag = model.best() }
  tab = open_case(Case(symptom, fault, caller: caller, snag: model.snag), has_coach: false)
  while model.fitting().size > 1 { model.play(tab, model.advice()) }
  send(tab, fault)
  expect_verdict(tab, model, fault)
  expect tab.is_visible("1 of 19 mastered")
  taken = tab.texts(css(".stop"))
  tab.click("The coach's route")
  expect tab.texts(css(".stop")) == taken
}

test "an unaided proof is mastery, unless a check was wasted" {
  moves: List<Move> = [:make(each(Check.pump_sound, Check.drain_test)), :make(:open_filter)]
  play_case(Model { symptom: :no_drain, fault: :filter, has_coach: false }, moves, :filter)
}

// This uses the coach after pencil marks that are wrong, and then misreads a settled case.
test "pencil marks and the coach's list are kept apart" {
  moves: List<Move> = [
    :cross_off(2), :cross_off(0), :make(:open_filter), :make(:pump_sound), :choose(1),
    :cross_off(0), :switch_coach, :reload, :switch_coach,
  ]
  play_case(
    Model { symptom: :no_drain, fault: :pump, has_coach: false },
    moves,
    each(Fault.pump, Fault.filter),
  )
}

// These are the three kinds of help, and then a waste, a guess and a mastery.
test "late in a drill, a case is judged as a first one is" {
  set_time_limit(120s)
  moves = each<List<Move>>(
    [:ask_for_hint, :switch_coach, :make(:open_filter)],
    [:make(:open_filter), :switch_coach],
    [:switch_coach, :make(:pump_sound), :switch_coach, :switch_coach, :make(:open_filter)],
    [:switch_coach, :make(:drain_test), :make(:open_filter)],
    [:switch_coach, :make(:pump_sound), :cross_off(2)],
    [:switch_coach, :cross_off(0), :reload, :choose(3), :make(:open_filter)],
  )

  model = Model { symptom: :no_drain, fault: :filter, has_coach: true }
  play_case(model, moves, :filter, cases_before: each(30, 1000))
}

test "late in a drill, a visit is judged as a first one is" {
  set_time_limit(120s)
  first = each(Check.turn_drum, Check.lock_click)
  moves: List<Move> = [
    :make(:motor_ohms),
    :make(first),
    :book,
    :make(:motor_ohms),
    :make(:winding_ohms),
  ]
  model = Model { symptom: :no_turn, fault: :motor, has_coach: false, caller: :looks }
  play_case(model, moves, :motor, cases_before: each(30, 1000))
}

fn waiting(pasts: [Past]) -> List<Fault> {
  latest_cases(pasts).filter(past => not past.is_proved()).map(past => past.model.fault)
}

fn resting(pasts: [Past]) -> List<Fault> {
  pasts[max(0, pasts.size - 2)..].map(it => it.model.fault)
}

fn favorite_after(pasts: [Past]) -> Fault? {
  unproved = pasts[max(0, pasts.size - 12)..].filter(it => not it.is_proved()).map(it => it.sent)
  var leader: Fault? = none
  for part in unproved {
    if unproved.count(it => it == part) >= unproved.count(it => it == leader) { leader = part }
  }

  leader
}

// Returns which kind of case the debrief says that it was.
fn expect_true_reason(tab: BrowserTab, model: Model, earlier: [Past]) -> Text {
  [reason] = tab.texts(css("#purpose")) else return "practice"
  if reason.contains("misjudged") {
    expect waiting(earlier).first_where(it => not resting(earlier).has(it)) == model.fault
    expect reason.contains("You had misjudged {model.fault.noun()},")
    return "review"
  }

  part = favorite_after(earlier) else panic("she had no favorite")
  expect reason.contains("You had been favoring {part.noun()},")
  expect can_cause(model.symptom, part) and model.fault != part
  "lookalike"
}

fn expect_progress(tab: BrowserTab, pasts: [Past]) {
  expect tab.texts(css("#favorite b")).join("")
    == (favorite_after(pasts).map(it => it.noun()) else "")
  expect tab.texts(css("#coming-back b")).join("").replace(" and ", ", ")
    == waiting(pasts).map(it => it.noun()).join(", ")
  expect tab.texts(css(".figures dd"))[..3] == [
    "{pasts.size}",
    "{pasts.count(past => past.sent != past.model.fault)}",
    "{pasts.count(past => past.model.fitting().size > 1)}",
  ]

  expect tab.texts(css(".figures dd"))[5..] == [
    "{pasts.count(past => past.model.visit is not none)}",
    "{pasts.count(past => past.model.judgment() == "Unjustified")}",
  ]

  mastered = latest_cases(pasts).filter(past => past.is_mastery()).map(past => past.model.fault)
  expect tab.texts(css(".standing-mastered b")) == parts(Fault.all.filter(it => mastered.has(it)))
  expect tab.texts(css(".pin.tone-broken"))
    == numbers(Fault.all.filter(it => waiting(pasts).has(it)))

  last = pasts[pasts.size - 1]
  expect tab.texts(css("tbody tr:first-child td"))[..4]
    == ["Case {pasts.size}", last.model.symptom.label, last.model.fault.part, last.sent.part]
  expect tab.texts(css("tbody tr:first-child td"))[5] == (last.model.judgment() else "")
}

// She makes a move at random, and then either guesses or proves the case, with a visit if the next
// check takes one.
fn play_dealt_case(tab: BrowserTab, edit rng: Rng) -> Past {
  drill = stored_drill(tab) else panic("no drill is stored")
  dealt = drill.open else panic("no case is open")
  var model = Model {
    symptom: dealt.symptom,
    fault: dealt.fault,
    has_coach: drill.has_coach,
    caller: dealt.caller,
    snag: dealt.snag,
  }

  play_moves(tab, edit model, [random_move(edit rng)])
  is_careful = rng.chance(0.5)
  for check in Check.all {
    is_useful = model.fitting().any(it => reading_of(check, it) != reading_of(check, model.fault))
    if not is_careful or not is_useful { continue }
    if not model.on_offer().has(check) { model.play(tab, :book) }
    model.play(tab, :make(check))
  }

  sent = model.fitting()[rng.below(model.fitting().size)]
  send(tab, sent)
  expect_verdict(tab, model, sent)
  Past { model, sent }
}

test "a drill agrees with the model from one case to the next, however long it gets" {
  set_time_limit(240s)
  cases_before = each(1, 15, 1000)
  history = long_history(cases_before)
  tab = open_saved(saved_between_calls(history))
  var rng = random.new(cases_before), pasts = history.map(past_of), kinds = Set<Text>()
  tab.click("Progress")
  expect_progress(tab, pasts)
  tab.click("Drill")

  for _ in 0..14 {
    tab.click("Take the next call")
    expect tab.has_text(css(".caller"), "Case {pasts.size + 1} ·")
    past = play_dealt_case(tab, edit rng)
    expect not resting(pasts).has(past.model.fault)
    kinds.add(expect_true_reason(tab, past.model, pasts))
    reason = tab.texts(css("#purpose"))
    pasts.push(past)
    expect_mastery(tab, pasts)

    tab.click("Progress")
    expect_progress(tab, pasts)
    tab.click("Case {pasts.size}")
    expect tab.texts(css("#purpose")) == reason
    tab.reload()
  }

  expect kinds == Set.of(["review", "lookalike", "practice"])
}
