// A chart of how a case narrowed. Each suspect's line runs until a reading stops it.
import widgets/tabs
import ../rules/cases { Case }
import ../rules/faults { Fault }
import ../rules/steps { Step, steps_of, worked_example }

table Walker | label: Str {
  trainee    | "Your route"
  coach      | "The coach's route"
}

pub view Routes(case: Case) {
  var shown = Walker.trainee

  <section class="panel" aria-label="How the case narrowed">
    <tabs.Tabs
      id="routes"
      aria-label="Routes"
      items={Walker.all}
      selected={@shown}
      on.select={@shown = value}
    >
      view label(walker) { {walker.label} }
    </tabs.Tabs>
    <tabs.Panel id="routes" class="scroller">
      match @shown {
        :trainee => <Route case={case}/>
        :coach => <Route case={worked_example(case)}/>
      }
    </tabs.Panel>
  </section>
}

view Route(case: Case) {
  steps = steps_of(case)

  <div class="route" class.short={steps.size <= 4} style.--columns={steps.size + 1}>
    <div class="stops">
      <span></span>
      for step in steps {
        <span class="stop">{step.check.label}<b>{step.reading.label}</b></span>
      }
      <span class="finish">"At the end"</span>
    </div>
    for fault in case.symptom.suspects() {
      <Lane fault={fault} steps={steps} is_cause={fault == case.fault}/>
    }
  </div>
}

view Lane(fault: Fault, steps: List<Step>, is_cause: Bool) {
  stopped_at = steps.find_where(step => step.ruled_out().has(fault))

  <div class="lane" class.cause={is_cause} class.stopped={stopped_at is not none}>
    <span class="name"><span class="part-number">{fault.number()}</span>{fault.part}</span>
    <span class="track" style.--length={(stopped_at else steps.size) + 1}>
      if stopped_at is some(at) {
        <b role="img" aria-label="Ruled out by {steps[at].check.label}">"✕"</b>
      } else {
        <b>
          if is_cause { "The fault" } else { "Still fit" }
        </b>
      }
    </span>
  </div>
}
