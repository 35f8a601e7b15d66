import icons { Icon }
import widgets/dialog
import widgets/tabs
import widgets/tooltips
import ./rules/drill { Drill }
import ./rules/faults { Fault }
import ./rules/progress { count_standing }
import ./saving
import ./session
import ./views/call { Call }
import ./views/debrief { Debrief }
import ./views/manual { Manual }
import ./views/report_card { ReportCard }

claim before session.start_over() { dialog.confirm returned true }

// Short of starting over, no control can save without asking whether its tab is up to date.
claim never uses Storage.set except [
  saving.change_shown_case,
  session.start_over,
  saving.save_first_case,
  saving.retire_fallbacks,
]

// Nor can a press deal a new drill, to save in place of hers.
claim never uses Drill.new except [session.start_over, saving.spare, saving.retire_fallbacks]

table Screen | label: Str {
  drill      | "Drill"
  progress   | "Progress"
  manual     | "Manual"
}

view Page() {
  var screen = Screen.drill

  <div class="page">
    <header class="masthead">
      <h1><Icon name={icons.washing_machine}/>"Where to Measure Next"</h1>
      <tabs.Tabs
        id="screens"
        class="screens"
        aria-label="Screens"
        items={Screen.all}
        selected={@screen}
        on.select={@screen = value}
      >
        view label(item) { {item.label} }
      </tabs.Tabs>
      <Mastery/>
    </header>
    <main>
      if session.was_unreadable {
        <p class="alert warning" role="alert">
          "Your saved progress couldn't be read, so the drill has started over."
        </p>
      }
      <tabs.Panel id="screens" class="screen">
        match @screen {
          :drill => <CurrentCase key={session.case_number}/>
          :progress => <ReportCard/>
          :manual => <Manual/>
        }
      </tabs.Panel>
    </main>
    <dialog.ConfirmDialog/>
    <tooltips.Tooltips/>
  </div>
}

view CurrentCase() {
  if session.open_case is some(case) {
    <Call key={case.symptom} case={case} number={session.case_number}/>
  } else if session.history.last() is some(diagnosis) {
    <Debrief diagnosis={diagnosis}/>
  }
}

view Mastery() {
  live mastered = count_standing(:mastered, session.history)

  <label class="mastery">
    <progress value={@mastered} max={Fault.all.size}></progress>
    <span>"{@mastered} of {Fault.all.size} mastered"</span>
  </label>
}
