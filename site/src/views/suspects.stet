// The parts that could explain the complaint, and the button that sends one of them.
import icons { Icon }
import ../rules/checks { Check, reading_of }
import ../rules/faults { Fault, Symptom }
import ../session

pub view Suspects(symptom: Symptom, left: List<Fault>, considered: Check?, edit chosen: Fault?) {
  live suspects = symptom.suspects()

  <section class="panel" aria-label="Suspects">
    <header>
      <h2>"Suspects"</h2>
      <p id="tally">
        if session.has_coach {
          {tally(left.size, @suspects.size)}
        } else {
          "Cross them off yourself as you rule them out."
        }
      </p>
    </header>
    <ul class="bare-list suspects">
      for fault in @suspects {
        <li class.out={not left.has(fault)}>
          <Tile fault={fault} aria-pressed={@chosen == fault} on.click={@chosen = fault}>
            <Outlook fault={fault} is_left={left.has(fault)} considered={considered}/>
          </Tile>
          if not session.has_coach {
            <CrossOff fault={fault} is_crossed={not left.has(fault)}/>
          }
        </li>
      }
    </ul>
    <Dispatch chosen={@chosen}/>
  </section>
}

view Tile(fault: Fault, children: view(), ...button) {
  <button class="plain suspect" aria-label={fault.part} aria-describedby="note-{fault.name}" ...>
    <span class="part-number">{fault.number()}</span>
    <b>{fault.part}</b>
    <small id="note-{fault.name}">children()</small>
  </button>
}

view Outlook(fault: Fault, is_left: Bool, considered: Check?) {
  if not session.has_coach {
    if is_left { "On your list" } else { "Crossed off" }
  } else if not is_left {
    "Ruled out"
  } else if considered is some(check) {
    reading = reading_of(check, fault)
    <span class="forecast" class.abnormal={not reading.is_normal}>"If so: {reading.label}"</span>
  } else {
    "Still fits"
  }
}

view CrossOff(fault: Fault, is_crossed: Bool) {
  <button
    class="plain cross-off"
    aria-label="Cross off {fault.noun()}"
    aria-pressed={is_crossed}
    on.click={session.toggle_crossed_off(fault)}
  >
    if is_crossed { <Icon name={icons.undo_2}/> } else { <Icon name={icons.x}/> }
  </button>
}

fn tally(left: Int, total: Int) -> Text {
  if left == total { return "All {total} fit so far. Rule out all but one." }

  if left == 1 { "Only 1 of {total} still fits. Send it." } else { "{left} of {total} still fit." }
}

view Dispatch(chosen: Fault?) {
  <footer class="dispatch">
    if chosen is some(fault) {
      <p><b>"If it's {fault.noun()}: "</b>{fault.trouble}</p>
      <button class="primary" on.click={session.name_part(fault)}>
        <Icon name={icons.package}/>"Send {fault.noun()}"
      </button>
    } else {
      <p class="muted">"Choose a suspect to see how it fails, or to send a new one."</p>
      <button disabled><Icon name={icons.package}/>"Send a part"</button>
    }
  </footer>
}
