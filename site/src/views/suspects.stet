// The parts that could explain the complaint, and the button that sends one of them.
import icons { Icon }
import ../rules/evidence { Finding, fitting }
import ../rules/faults { Fault, Symptom }
import ../session

pub view Suspects(symptom: Symptom, findings: List<Finding>, edit chosen: Fault?) {
  live suspects = symptom.suspects()
  live left = fitting(symptom, findings)

  <section class="panel" aria-label="Suspects">
    <header>
      <h2>"Suspects"</h2>
      <p id="tally">{tally(@left.size, @suspects.size)}</p>
    </header>
    <ul class="bare-list suspects">
      for fault in @suspects {
        <li class.out={not @left.has(fault)}>
          <button
            class="plain suspect"
            aria-label={fault.part}
            aria-describedby="note-{fault.name}"
            aria-pressed={@chosen == fault}
            on.click={@chosen = fault}
          >
            <span class="part-number">{fault.number()}</span>
            <b>{fault.part}</b>
            <small id="note-{fault.name}">
              if @left.has(fault) { "Still fits" } else { "Ruled out" }
            </small>
          </button>
        </li>
      }
    </ul>
    <Dispatch chosen={@chosen}/>
  </section>
}

fn tally(left: Int, total: Int) -> Text {
  if left == total {
    return "One of these {total} has failed. Rule out the rest, and then send it."
  }

  if left == 1 { "Only 1 of {total} still fits. Send it." } else { "{left} of {total} still fit." }
}

view Dispatch(chosen: Fault?) {
  <footer class="dispatch">
    if chosen is some(fault) {
      <p><b>"If it's {fault.noun()}: "</b>{fault.trouble}</p>
      <button class="primary" on.click={session.name_part(fault)}>
        <Icon name={icons.package}/>"Send {fault.noun()}"
      </button>
    } else {
      <p class="muted">"Choose a suspect to see how it fails, or to send a new one."</p>
      <button disabled><Icon name={icons.package}/>"Send a part"</button>
    }
  </footer>
}
