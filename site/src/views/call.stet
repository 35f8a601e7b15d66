// The screen for a case that's open.
import ../rules/cases { Case }
import ../rules/faults { Fault }
import ../rules/steps { steps_of }
import ./check_menu { CheckMenu }
import ./desk { Caller, Desk }
import ./machine { Machine, suspect_tones }
import ./notebook { Notebook }
import ./readout { Readout }
import ./suspects { Suspects }

pub view Call(case: Case, number: Int) {
  var chosen: Fault? = none
  live steps = steps_of(case)
  live latest = @steps.last()

  <Desk>
    view bench() {
      <Caller symptom={case.symptom} number={number}/>
      <Machine
        tones={suspect_tones(case.symptom, case.suspects())}
        chosen={@chosen}
        probe={@latest?.check}
        symptom={case.symptom}
        reading={@latest?.reading}
        on.choose={@chosen = value}
      />
      <Readout latest={@latest}/>
    }
    <Suspects symptom={case.symptom} findings={case.findings()} chosen={edit @chosen}/>
    <CheckMenu findings={case.findings()}/>
    <Notebook steps={@steps}/>
  </Desk>
}
