// The parts that could explain the complaint, and the button that sends one of them.
import icons { Icon }
import ../rules/checks { Check, reading_of }
import ../rules/faults { Fault, Symptom }
import ../session

pub view Suspects(symptom: Symptom, left: List<Fault>, considered: Check?, edit chosen: Fault?) {
  live suspects = symptom.suspects()

  <section class="panel" aria-label="Suspects">
    <header>
      <h2>"Suspects"</h2>
      <p id="tally">{tally(left.size, @suspects.size)}</p>
    </header>
    <ul class="bare-list suspects">
      for fault in @suspects {
        <li class.out={not left.has(fault)}>
          <button
            class="plain suspect"
            aria-label={fault.part}
            aria-describedby="note-{fault.name}"
            aria-pressed={@chosen == fault}
            on.click={@chosen = fault}
          >
            <span class="part-number">{fault.number()}</span>
            <b>{fault.part}</b>
            <small id="note-{fault.name}">
              <Outlook fault={fault} fits={left.has(fault)} considered={considered}/>
            </small>
          </button>
        </li>
      }
    </ul>
    <Dispatch chosen={@chosen}/>
  </section>
}

view Outlook(fault: Fault, fits: Bool, considered: Check?) {
  if not fits {
    "Ruled out"
  } else if considered is some(check) {
    reading = reading_of(check, fault)
    <span class="forecast" class.abnormal={not reading.is_normal}>"If so: {reading.label}"</span>
  } else {
    "Still fits"
  }
}

fn tally(left: Int, total: Int) -> Text {
  if left == total { return "All {total} fit so far. Rule out all but one." }

  if left == 1 { "Only 1 of {total} still fits. Send it." } else { "{left} of {total} still fit." }
}

view Dispatch(chosen: Fault?) {
  <footer class="dispatch">
    if chosen is some(fault) {
      <p><b>"If it's {fault.noun()}: "</b>{fault.trouble}</p>
      <button class="primary" on.click={session.name_part(fault)}>
        <Icon name={icons.package}/>"Send {fault.noun()}"
      </button>
    } else {
      <p class="muted">"Choose a suspect to see how it fails, or to send a new one."</p>
      <button disabled><Icon name={icons.package}/>"Send a part"</button>
    }
  </footer>
}
