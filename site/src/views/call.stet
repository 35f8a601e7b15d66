// The screen for a case that's open. Its parts are given the findings, and never the fault.
import icons { Icon }
import ../rules/callers { full_reach }
import ../rules/cases { Case }
import ../rules/checks { Check }
import ../rules/faults { Fault }
import ../rules/steps { steps_of }
import ../rules/visits { visit_of }
import ../session
import ./booking { Booking }
import ./check_menu { CheckMenu }
import ./coach_switch { CoachSwitch }
import ./desk { Complaint, Desk }
import ./hint { hint_on }
import ./machine { Machine, suspect_tones }
import ./notebook { Notebook }
import ./pointing { pointing_at_checks }
import ./readout { Readout }
import ./suspects { Suspects }

pub view Call(case: Case, number: Int) {
  var chosen: Fault? = none

  live hint = hint_on(case)
  live pointing = pointing_at_checks()
  live steps = steps_of(case)
  live latest = @steps.last()
  live allows_visit = case.own_reach() != full_reach

  // Without the coach, the page shows only what the trainee has crossed off herself.
  live left = if session.has_coach {
    case.suspects()
  } else {
    case.symptom.suspects().filter(fault => not case.crossed_off.has(fault))
  }

  // The check that the trainee is thinking about, and hasn't made yet.
  live considered = @hint.check_to_follow(unmade(@pointing.check, case))

  // A browser may report a move of no distance after it scrolls.
  <Desk on.pointermove={if event.dx != 0.0 or event.dy != 0.0 { @hint.stop_leading() }}>
    view bench() {
      <Complaint
        symptom={case.symptom}
        caller={case.caller}
        snag={case.snag}
        number={number}
        autofocus={number > 1 and case.checks.is_empty()}
      />
      <Machine
        tones={suspect_tones(case.symptom, @left)}
        chosen={@chosen}
        probe={@considered else @latest?.check}
        symptom={case.symptom}
        reading={@latest?.reading}
        on.choose={@chosen = value}
      />
      <Readout latest={@latest} shows_count={session.has_coach}/>
    }
    <CoachSwitch allows_visit={@allows_visit} was_coached={case.was_coached}/>
    <Suspects symptom={case.symptom} left={@left} considered={@considered} chosen={edit @chosen}/>
    <CheckMenu
      findings={case.findings()}
      reach={case.reach()}
      hint={@hint}
      pointing={@pointing}
      supposed={if session.has_coach { @chosen } else { none }}
      considered={@considered}
      on.make={session.make_check(value)}
    >
      if @allows_visit { <Booking visit={visit_of(case)} hint={@hint}/> }
      if session.has_coach {
        <button class="small end" disabled={case.suspects().size == 1} on.click={@hint.give()}>
          <Icon name={icons.lightbulb}/>"Where next?"
        </button>
      }
    </CheckMenu>
    if session.has_coach { <Notebook steps={@steps}/> }
  </Desk>
}

fn unmade(check: Check?, case: Case) -> Check? {
  if case.checks.has(try check) { none } else { check }
}
