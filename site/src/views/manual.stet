// The screen that explains the drill, and lists what each fault does to the readings.
import fields { Fields }
import extra/data_table { column }
import ../rules/checks { reading_of, signs_of }
import ../rules/faults { Fault }
import ../session
import ./check_table { CheckTable }
import ./desk { Desk }
import ./machine { Machine, Tone }
import ./part_card { PartCard }

pub data Entry {
  fault: Fault,
  part: Text,
  complaints: Text,
  // This is never shown, since `Signs` draws its cell. It's what lets a search find a reading.
  signs: Text,
}

pub Entry is Fields

fn entry_for(fault: Fault) -> Entry {
  signs = signs_of(fault).map(check => "{check.label}: {reading_of(check, fault).label}")
  complaints = fault.symptoms().map(symptom => "{symptom.label}")
  Entry { fault, part: fault.part, complaints: complaints.join(", "), signs: signs.join(" · ") }
}

pub view Manual() {
  var chosen = Fault.inlet_hose

  live tones = Map.of(Fault.all, it => (it, if it == @chosen { Tone.suspect } else { Tone.plain }))

  <Desk>
    view bench() {
      <h2>"Inside the Eddy W7"</h2>
      <Machine tones={@tones} chosen={@chosen} on.choose={@chosen = value}/>
      <PartCard fault={@chosen} id="chosen-part" role="status"/>
    }
    <Instructions/>
    <FaultTable
      on.choose={
        @chosen = value
        Window.scroll_into_view("chosen-part")
      }
    />
    <CheckTable/>
  </Desk>
}

view Instructions() {
  <section class="panel">
    <header>
      <h2>"How the drill works"</h2>
      <p>"The machine is invented, so don't repair a real one by it."</p>
    </header>
    <div class="instructions">
      <p>
        <b>"Narrow it down"</b>
        "Each call hides one fault. Make checks until no other fits, and then send the part. "
        "A right guess doesn't count."
      </p>
      <p>
        <b>"Split the suspects"</b>
        "A check is scored by how many suspects it rules out on average, where the best on offer "
        "gets 100. One that can't rule out any is wasted."
      </p>
      <p>
        <b>"Master each fault"</b>
        "Prove it with the coach off, no check wasted and no unjustified visit. You may use this "
        "manual at any time."
      </p>
      <p>
        <b>"Know your caller"</b>
        "One who can look and listen does the checks under “Ask the caller”. One who can run tests "
        "also does the service tests, and one who has a meter does all 21."
      </p>
      <p>
        <b>"Book a technician"</b>
        "A visit puts every check on offer for the rest of the case, and can't be undone. It's "
        "neither a check nor help, and has no score."
      </p>
      <p>
        <b>"Justify the visit"</b>
        "It's justified if the caller's checks could tell none of the faults that still fit from "
        "all the others. Once only one fits, it's unjustified."
      </p>
      <p>
        <b>"Expect a snag"</b>
        "On half of all calls, the caller can't do one of their own checks. It's named from the "
        "start, and says nothing about the fault."
      </p>
      <p>
        <b>"Find another way"</b>
        "A snagged check keeps its forecast, but gives no reading. Scores, the coach and the "
        "judgment of a visit all leave it out of the caller's checks."
      </p>
      <p>
        <b>"If there's no other way"</b>
        "A technician can do the snagged check, so you can book one even for a caller who has a "
        "meter. That visit has to be justified too."
      </p>
    </div>
  </section>
}

view FaultTable(on.choose: Fault) {
  var is_narrowed = false

  live listed: List<Fault> = match session.open_case {
    some(case) if @is_narrowed => case.symptom.suspects()
    else => Fault.all
  }

  live columns = [
    column("part", "Part"),
    column("signs", "Readings that aren't normal", sortable: false, cell_class: "wrap"),
    column("complaints", "Complaints", sortable: false, cell_class: "wrap"),
  ]
  live table = data_table.table(@listed.map(entry_for), entry => entry.part, @columns)

  <section class="panel">
    <header>
      <h2>"What each fault reads"</h2>
      if session.open_case is not none {
        <label class="end">
          <input type="checkbox" checked={edit @is_narrowed}/>"Only this call's suspects"
        </label>
      }
    </header>
    <data_table.Search table={@table} label="Search the faults"/>
    <data_table.Table table={@table} label="Faults">
      view cell(entry, field) {
        if field == "part" {
          <button class="plain part" aria-label={entry.part} on.click={on.choose(entry.fault)}>
            <span class="part-number">{entry.fault.number()}</span>{entry.part}
          </button>
        } else if field == "signs" {
          <Signs fault={entry.fault}/>
        } else {
          "{@table.cell_text(entry, field)}"
        }
      }
    </data_table.Table>
  </section>
}

view Signs(fault: Fault) {
  <ul class="bare-list signs">
    for check in signs_of(fault) {
      <li>"{check.label}: "<b>{reading_of(check, fault).label}</b></li>
    }
  </ul>
}
