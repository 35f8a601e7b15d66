// The table of past cases, any of which can be reopened to read its debrief.
import fields
import extra/data_table { column }
import widgets/dialog
import ../rules/diagnoses { Diagnosis }
import ../rules/steps { average_points, steps_of }
import ../rules/visits { visit_of }
import ../session
import ./debrief { Report }

pub data Entry {
  number: Int,
  complaint: Text,
  fault: Text,
  sent: Text,
  verdict: Text,
  visit: Text?,
  score: Int?,
}

pub Entry is fields.Fields

fn entry_for(number: Int, past: Diagnosis) -> Entry {
  Entry {
    number,
    complaint: past.case.symptom.label,
    fault: past.case.fault.part,
    sent: past.named.part,
    verdict: past.verdict().label,
    visit: visit_of(past.case)?.judgment(),
    score: average_points(steps_of(past.case)),
  }
}

action ask_to_start_over() {
  skip if running

  detail = "This erases every case and all your mastery."
  if await dialog.confirm("Start over?", detail: detail, accept: "Erase", is_destructive: true) {
    session.start_over()
  }
}

pub view CaseLog() {
  var reopened: Int? = none

  live entries = List.filled_by(session.history.size, at => entry_for(at + 1, session.history[at]))
  live columns = [
    column("number", "Case"),
    column("complaint", "Complaint"),
    column("fault", "Fault"),
    column("sent", "You sent"),
    column("verdict", "Verdict"),
    column("visit", "Visit"),
    column("score", "Check score"),
  ]
  live table =
    data_table.table(@entries, entry => "{entry.number}", @columns, default_sort: "-number")

  <section class="panel">
    <header>
      <h2>"Past cases"</h2>
      <button class="small ghost end" disabled={@entries.is_empty()} on.click={ask_to_start_over()}>
        "Start over"
      </button>
    </header>
    <data_table.Table
      table={@table}
      label="Past cases"
      empty="Send your first part, and its case will be listed here."
    >
      view cell(entry, field) {
        match field {
          "number" => <button class="link" on.click={@reopened = entry.number}>
            "Case {entry.number}"
          </button>
          else => "{@table.cell_text(entry, field)}"
        }
      }
    </data_table.Table>
    if not @entries.is_empty() { <data_table.Footer table={@table}/> }
  </section>
  if @reopened is some(number) { <PastCase number={number} on.close={@reopened = none}/> }
}

view PastCase(number: Int, on.close) {
  // Another tab may have started over.
  past = session.history.get(number - 1) else return

  <dialog.Dialog class="past-case" aria-label="Debrief of case {number}" on.close={on.close()}>
    <div class="stack">
      <div class="row">
        <h2>"Case {number}: {past.case.symptom.label}"</h2>
        <button class="end" on.click={on.close()}>"Close"</button>
      </div>
      <Report diagnosis={past}/>
    </div>
  </dialog.Dialog>
}
