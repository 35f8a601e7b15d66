// The screen for a case that's open.
import ../rules/cases { Case }
import ../rules/faults { Fault }
import ./check_menu { CheckMenu }
import ./desk { Caller, Desk }
import ./machine { Machine, suspect_tones }
import ./suspects { Suspects }

pub view Call(case: Case, number: Int) {
  var chosen: Fault? = none
  live latest = case.findings().last()

  <Desk>
    view bench() {
      <Caller symptom={case.symptom} number={number}/>
      <Machine
        tones={suspect_tones(case.symptom, case.suspects())}
        chosen={@chosen}
        probe={@latest?.check}
        symptom={case.symptom}
        reading={@latest?.reading}
        on.choose={@chosen = value}
      />
    }
    <Suspects symptom={case.symptom} findings={case.findings()} chosen={edit @chosen}/>
    <CheckMenu findings={case.findings()}/>
  </Desk>
}
