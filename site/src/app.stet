import icons { Icon }
import widgets/tooltips
import ./session
import ./views/call { Call }
import ./views/debrief { Debrief }

view Page() {
  <div class="page">
    <header class="masthead">
      <h1><Icon name={icons.washing_machine}/>"Where to Measure Next"</h1>
    </header>
    <main>
      if session.was_unreadable {
        <p class="alert warning" role="alert">
          "Your saved progress couldn't be read, so the drill has started over."
        </p>
      }
      <CurrentCase key={session.case_number}/>
    </main>
    <tooltips.Tooltips/>
  </div>
}

view CurrentCase() {
  if session.open_case is some(case) {
    <Call case={case} number={session.case_number}/>
  } else if session.history.last() is some(diagnosis) {
    <Debrief diagnosis={diagnosis}/>
  }
}
