// The screen for a case that's open.
import ../rules/cases { Case }
import ../rules/faults { Fault }
import ./check_menu { CheckMenu }
import ./desk { Caller, Desk }
import ./suspects { Suspects }

pub view Call(case: Case, number: Int) {
  var chosen: Fault? = none

  <Desk>
    view bench() {
      <Caller symptom={case.symptom} number={number}/>
    }
    <Suspects symptom={case.symptom} findings={case.findings()} chosen={edit @chosen}/>
    <CheckMenu findings={case.findings()}/>
  </Desk>
}
