// The screen for a case that's open. Its parts are given the findings, and never the fault.
import icons { Icon }
import ../rules/advice { Advice, advice_for }
import ../rules/callers { Reach, full_reach }
import ../rules/cases { Case }
import ../rules/checks { Check }
import ../rules/evidence { Finding }
import ../rules/faults { Fault }
import ../rules/steps { steps_of }
import ../rules/visits { visit_of }
import ../session
import ./booking { Booking }
import ./check_menu { CheckMenu }
import ./coach_switch { CoachSwitch }
import ./desk { Complaint, Desk }
import ./machine { Machine, suspect_tones }
import ./notebook { Notebook }
import ./readout { Readout }
import ./suspects { Suspects }

pub view Call(case: Case, number: Int) {
  var chosen: Fault? = none
  var pointed_at: Check? = none

  // What she had found when she last asked for a hint, and which checks were on offer.
  var asked_after: (List<Finding>, Reach)? = none

  // Whether she has moved neither the mouse nor the focus since then.
  var is_at_rest = false

  live steps = steps_of(case)
  live latest = @steps.last()
  live allows_visit = case.own_reach() != full_reach

  // Without the coach, the page shows only what the trainee has crossed off herself.
  live left = if session.has_coach {
    case.suspects()
  } else {
    case.symptom.suspects().filter(fault => not case.crossed_off.has(fault))
  }

  // A hint lasts until the next check or a visit, in any tab. Another tab may also have started
  // over on the same complaint, and that case has had no help.
  live is_hinted = case.was_coached and @asked_after == (case.findings(), case.reach())
  live hint: Advice? = if @is_hinted { advice_for(case) } else { none }
  live hinted_check: Check? = if @hint is some(:make(check)) { check } else { none }

  // A hint can scroll any check under a mouse that's at rest, and that isn't pointing at it.
  live is_led = @is_hinted and @is_at_rest

  // The check that the trainee is thinking about, and hasn't made yet.
  live considered = if @is_led {
    @hinted_check
  } else {
    unmade(@pointed_at, case) else @hinted_check
  }

  fn give_hint() {
    // No press is let off from being counted as help.
    claim session.take_hint called

    if not session.take_hint() { return }
    @asked_after = (case.findings(), case.reach())
    @is_at_rest = true
    advice = advice_for(case) else return
    match advice {
      :make(check) => Window.focus("check-{check.name}")
      :book_visit => Window.focus("booking")
    }
  }

  // A browser may report a move of no distance after it scrolls.
  <Desk on.pointermove={if event.dx != 0.0 or event.dy != 0.0 { @is_at_rest = false }}>
    view bench() {
      <Complaint
        symptom={case.symptom}
        caller={case.caller}
        snag={case.snag}
        number={number}
        autofocus={number > 1 and case.checks.is_empty()}
      />
      <Machine
        tones={suspect_tones(case.symptom, @left)}
        chosen={@chosen}
        probe={@considered else @latest?.check}
        symptom={case.symptom}
        reading={@latest?.reading}
        on.choose={@chosen = value}
      />
      <Readout latest={@latest} shows_count={session.has_coach}/>
    }
    <CoachSwitch allows_visit={@allows_visit} was_coached={case.was_coached}/>
    <Suspects symptom={case.symptom} left={@left} considered={@considered} chosen={edit @chosen}/>
    <CheckMenu
      findings={case.findings()}
      reach={case.reach()}
      hint={@hint}
      is_led={@is_led}
      supposed={if session.has_coach { @chosen } else { none }}
      considered={@considered}
      on.point={@pointed_at = value}
      on.leave_hint={@is_at_rest = false}
      on.make={session.make_check(value)}
    >
      if @allows_visit {
        <Booking
          visit={visit_of(case)}
          is_advised={@hint == :book_visit}
          on.leave_hint={@is_at_rest = false}
        />
      }
      if session.has_coach {
        <button class="small end" disabled={case.suspects().size == 1} on.click={give_hint()}>
          <Icon name={icons.lightbulb}/>"Where next?"
        </button>
      }
    </CheckMenu>
    if session.has_coach { <Notebook steps={@steps}/> }
  </Desk>
}

fn unmade(check: Check?, case: Case) -> Check? {
  if case.checks.has(try check) { none } else { check }
}
