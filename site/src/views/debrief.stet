// What the trainee is told once she has named a part.
import icons { Icon }
import ../rules/cases { Case }
import ../rules/diagnoses { Diagnosis }
import ../rules/faults { Fault }
import ../rules/progress { count_standing }
import ../rules/steps { steps_of }
import ../rules/visits { visit_of }
import ../session
import ./desk { Complaint, Desk }
import ./machine { Machine, Tone, suspect_tones }
import ./notebook { Notebook }
import ./part_card { PartCard }
import ./routes { Routes }
import ./wording { consequence, explanation, headline, why_dealt, why_judged }

pub view Debrief(diagnosis: Diagnosis) {
  <Desk>
    view bench() {
      <Complaint
        symptom={diagnosis.case.symptom}
        caller={diagnosis.case.caller}
        snag={diagnosis.case.snag}
        number={session.case_number}
      />
      <Machine tones={revealed(diagnosis.case)} symptom={diagnosis.case.symptom}/>
      <PartCard fault={diagnosis.case.fault}/>
    }
    <Report diagnosis={diagnosis}>
      if count_standing(:mastered, session.history) == Fault.all.size {
        <p class="alert success" id="finished">
          <Icon name={icons.award}/>"You've mastered every fault. More calls will keep you sharp."
        </p>
      }
      <button class="primary next" on.click={session.take_next_call()}>
        <Icon name={icons.phone_incoming}/>"Take the next call"
      </button>
    </Report>
  </Desk>
}

// `children` go below the verdict.
pub view Report(diagnosis: Diagnosis, children: view()) {
  <Judgment diagnosis={diagnosis}>children()</Judgment>
  <Routes case={diagnosis.case}/>
  <Notebook steps={steps_of(diagnosis.case)}/>
}

fn revealed(case: Case) -> Map<Fault, Tone> {
  var tones = suspect_tones(case.symptom, case.suspects())
  tones[case.fault] = :broken
  tones
}

// The focus goes to the verdict and not its button, so that a second Enter doesn't skip it.
view Judgment(diagnosis: Diagnosis, children: view()) {
  verdict = diagnosis.verdict()

  <section
    class="panel judgment verdict-{verdict.name}"
    aria-label="Verdict"
    tabindex="-1"
    autofocus
  >
    <p class="eyebrow">
      {verdict.label}
      if diagnosis.is_premature() { " · Premature" }
    </p>
    <h2>{headline(diagnosis)}</h2>
    <p id="explanation">{explanation(diagnosis)}</p>
    <CallerAndVisit case={diagnosis.case}/>
    <p id="consequence">{consequence(diagnosis)}</p>
    if why_dealt(diagnosis.case.purpose) is some(reason) {
      <p id="purpose"><b>"Why this case? "</b>{reason}</p>
    }
    children()
  </section>
}

view CallerAndVisit(case: Case) {
  <p id="who-called"><b>"Caller: "</b>"One who {case.caller.ability}."</p>
  if case.snag is some(check) {
    <p id="what-snagged"><b>"Snag: "</b>"They couldn't do “{check.label}” on this call."</p>
  }
  if visit_of(case) is some(visit) {
    <p id="visit"><b>"Visit: {visit.judgment()}. "</b>{why_judged(visit)}</p>
  }
}
