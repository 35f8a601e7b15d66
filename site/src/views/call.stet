// The screen for a case that's open. Its parts are given the findings, and never the fault.
import icons { Icon }
import ../rules/cases { Case }
import ../rules/checks { Check }
import ../rules/faults { Fault }
import ../rules/scoring { best_check }
import ../rules/steps { steps_of }
import ../session
import ./check_menu { CheckMenu }
import ./coach_switch { CoachSwitch }
import ./desk { Caller, Desk }
import ./machine { Machine, suspect_tones }
import ./notebook { Notebook }
import ./readout { Readout }
import ./suspects { Suspects }

pub view Call(case: Case, number: Int) {
  var chosen: Fault? = none
  var pointed_at: Check? = none
  var hint: Check? = none

  live steps = steps_of(case)
  live latest = @steps.last()

  // Without the coach, the page shows only what the trainee has crossed off herself.
  live left = if session.has_coach {
    case.suspects()
  } else {
    case.symptom.suspects().filter(fault => not case.crossed_off.has(fault))
  }

  // Another tab may have started over on the same complaint, and that case has had no help.
  live counted_hint = if case.was_coached { @hint } else { none }

  // The check that the trainee is thinking about, and hasn't made yet.
  live considered = unmade(@pointed_at, case) else unmade(@counted_hint, case)

  fn give_hint() {
    if not session.take_hint() { return }
    best = best_check(case.suspects())
    @hint = best
    Window.focus("check-{best.name}")
  }

  fn make(check: Check) {
    @hint = none
    session.make_check(check)
  }

  <Desk>
    view bench() {
      <Caller
        symptom={case.symptom}
        number={number}
        autofocus={number > 1 and case.checks.is_empty()}
      />
      <Machine
        tones={suspect_tones(case.symptom, @left)}
        chosen={@chosen}
        probe={@considered else @latest?.check}
        symptom={case.symptom}
        reading={@latest?.reading}
        on.choose={@chosen = value}
      />
      <Readout latest={@latest} shows_count={session.has_coach}/>
    }
    <CoachSwitch was_coached={case.was_coached}/>
    <Suspects symptom={case.symptom} left={@left} considered={@considered} chosen={edit @chosen}/>
    <CheckMenu
      findings={case.findings()}
      supposed={if session.has_coach { @chosen } else { none }}
      considered={@considered}
      on.point={@pointed_at = value}
      on.make={make(value)}
    >
      if session.has_coach {
        <button class="small end" disabled={case.suspects().size == 1} on.click={give_hint()}>
          <Icon name={icons.lightbulb}/>"Where next?"
        </button>
      }
    </CheckMenu>
    if session.has_coach { <Notebook steps={@steps}/> }
  </Desk>
}

fn unmade(check: Check?, case: Case) -> Check? {
  if case.checks.has(try check) { none } else { check }
}
