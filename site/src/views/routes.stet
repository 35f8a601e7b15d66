// A chart of how a case narrowed. Each suspect's line runs until a reading stops it.
import widgets/tabs
import ../rules/cases { Case }
import ../rules/faults { Fault }
import ../rules/steps { Step, steps_of, worked_example }
import ../rules/visits { Visit, visit_of }

table Walker | label: Str {
  trainee    | "Your route"
  coach      | "The coach's route"
}

pub view Routes(case: Case) {
  var shown = Walker.trainee

  <section class="panel" aria-label="How the case narrowed">
    <tabs.Tabs
      id="routes"
      aria-label="Routes"
      items={Walker.all}
      selected={@shown}
      on.select={@shown = value}
    >
      view label(walker) { {walker.label} }
    </tabs.Tabs>
    <tabs.Panel id="routes" class="scroller">
      match @shown {
        :trainee => <Route case={case}/>
        :coach => <Route case={worked_example(case)}/>
      }
    </tabs.Panel>
  </section>
}

// One column of the chart.
type Stop = check(Step) | visit(Visit)

fn stops_of(case: Case) -> List<Stop> {
  var stops = steps_of(case).map(step => Stop.check(step))
  if case.booked_after is some(made) and visit_of(case) is some(visit) {
    stops.insert(made, :visit(visit))
  }

  stops
}

view Route(case: Case) {
  stops = stops_of(case)

  <div
    class="route"
    class.short={stops.size <= 8}
    class.crowded={stops.size <= 8 and (stops.size > 4 or case.booked_after is not none)}
    style.--columns={stops.size + 1}
  >
    if case.booked_after is some(made) { <div class="visit-band" style.--column={made + 2}></div> }
    <div class="stops">
      <span></span>
      for at, stop in stops key at {
        match stop {
          :check(step) => <span class="stop">{step.check.label}<b>{step.reading.label}</b></span>
          :visit(visit) => <span class="stop visit">"Visit"<b>{visit.judgment()}</b></span>
        }
      }
      <span class="finish">"At the end"</span>
    </div>
    for fault in case.symptom.suspects() {
      <Lane fault={fault} stops={stops} is_cause={fault == case.fault}/>
    }
  </div>
}

view Lane(fault: Fault, stops: List<Stop>, is_cause: Bool) {
  stopped_at = stops.find_where(stop => stop is :check(step) and step.ruled_out().has(fault))

  <div class="lane" class.cause={is_cause} class.stopped={stopped_at is not none}>
    <span class="name"><span class="part-number">{fault.number()}</span>{fault.part}</span>
    <span class="track" style.--length={(stopped_at else stops.size) + 1}>
      if stopped_at is some(at) and stops[at] is :check(step) {
        <b role="img" aria-label="Ruled out by {step.check.label}">"✕"</b>
      } else {
        <b>
          if is_cause { "The fault" } else { "Still fit" }
        </b>
      }
    </span>
  </div>
}
