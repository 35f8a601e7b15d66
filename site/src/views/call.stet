// The screen for a case that's open. Its parts are given the findings, and never the fault.
import icons { Icon }
import ../rules/cases { Case }
import ../rules/checks { Check }
import ../rules/faults { Fault }
import ../rules/scoring { best_check }
import ../rules/steps { steps_of }
import ../session
import ./check_menu { CheckMenu }
import ./desk { Caller, Desk }
import ./machine { Machine, suspect_tones }
import ./notebook { Notebook }
import ./readout { Readout }
import ./suspects { Suspects }

pub view Call(case: Case, number: Int) {
  var chosen: Fault? = none
  var pointed_at: Check? = none
  var hint: Check? = none

  live steps = steps_of(case)
  live latest = @steps.last()

  // The check that the trainee is thinking about, and hasn't made yet.
  live considered =
    [@pointed_at, @hint].filter_map(it => it).first_where(it => not case.checks.has(it))

  fn give_hint() {
    best = best_check(case.suspects())
    session.take_hint()
    @hint = best
    Window.focus("check-{best.name}")
  }

  fn make(check: Check) {
    @hint = none
    session.make_check(check)
  }

  <Desk>
    view bench() {
      <Caller symptom={case.symptom} number={number}/>
      <Machine
        tones={suspect_tones(case.symptom, case.suspects())}
        chosen={@chosen}
        probe={@considered else @latest?.check}
        symptom={case.symptom}
        reading={@latest?.reading}
        on.choose={@chosen = value}
      />
      <Readout latest={@latest}/>
    }
    <Suspects
      symptom={case.symptom}
      left={case.suspects()}
      considered={@considered}
      chosen={edit @chosen}
    />
    <CheckMenu
      findings={case.findings()}
      supposed={@chosen}
      considered={@considered}
      on.point={@pointed_at = value}
      on.make={make(value)}
    >
      <button class="small end" disabled={case.suspects().size == 1} on.click={give_hint()}>
        <Icon name={icons.lightbulb}/>"Where next?"
      </button>
    </CheckMenu>
    <Notebook steps={@steps}/>
  </Desk>
}
