// A chart of how a case narrowed. Each suspect's line runs until a reading stops it.
import widgets/tabs
import ../rules/cases { Case }
import ../rules/faults { Fault }
import ../rules/steps { Step, steps_of, worked_example }
import ../rules/visits { Visit, visit_of }

table Walker | label: Str {
  trainee    | "Your route"
  coach      | "The coach's route"
}

pub view Routes(case: Case) {
  var shown = Walker.trainee

  <section class="panel" aria-label="How the case narrowed">
    <tabs.Tabs
      id="routes"
      aria-label="Routes"
      items={Walker.all}
      selected={@shown}
      on.select={@shown = value}
    >
      view label(walker) { {walker.label} }
    </tabs.Tabs>
    <tabs.Panel id="routes" class="scroller">
      match @shown {
        :trainee => <Route case={case}/>
        :coach => <Route case={worked_example(case)}/>
      }
    </tabs.Panel>
  </section>
}

// One column of the chart.
type Stop = check(Step) | visit(Visit)

fn stops_of(case: Case) -> List<Stop> {
  var stops = steps_of(case).map(step => Stop.check(step))
  if case.booked_after is some(made) and visit_of(case) is some(visit) {
    stops.insert(made, :visit(visit))
  }

  stops
}

// The coach's longest route is seven checks and a visit. A phone fits that many stops by narrowing
// its columns, and a longer route scrolls sideways.
const most_stops_on_a_phone = 8

// With more than this, a phone has to turn the stops' names on end.
const most_level_names = 4

// CSS counts columns from 1, and the first has the suspects' names.
const first_stop_column = 2

view Route(case: Case) {
  stops = stops_of(case)
  fits_a_phone = stops.size <= most_stops_on_a_phone

  // A visit's judgment is too long a word for a narrow column, however few the stops.
  is_crowded = stops.size > most_level_names or case.booked_after is not none

  // There's a column for each stop, and one for "At the end".
  <div
    class="route"
    class.short={fits_a_phone}
    class.crowded={fits_a_phone and is_crowded}
    style.--columns={stops.size + 1}
  >
    if case.booked_after is some(made) {
      <div class="visit-band" style.--column={first_stop_column + made}></div>
    }
    <div class="stops">
      <span></span>
      for at, stop in stops key at {
        match stop {
          :check(step) => <span class="stop">{step.check.label}<b>{step.reading.label}</b></span>
          :visit(visit) => <span class="stop visit">"Visit"<b>{visit.judgment()}</b></span>
        }
      }
      <span class="finish">"At the end"</span>
    </div>
    for fault in case.symptom.suspects() {
      <Lane fault={fault} stops={stops} is_cause={fault == case.fault}/>
    }
  </div>
}

view Lane(fault: Fault, stops: List<Stop>, is_cause: Bool) {
  stopped_at = stops.find_where(stop => stop is :check(step) and step.ruled_out().has(fault))

  <div class="lane" class.cause={is_cause} class.stopped={stopped_at is not none}>
    <span class="name"><span class="part-number">{fault.number()}</span>{fault.part}</span>
    <span class="track" style.--length={(stopped_at else stops.size) + 1}>
      if stopped_at is some(at) and stops[at] is :check(step) {
        <b role="img" aria-label="Ruled out by {step.check.label}">"✕"</b>
      } else {
        <b>
          if is_cause { "The fault" } else { "Still fit" }
        </b>
      }
    </span>
  </div>
}
