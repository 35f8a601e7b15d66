// The checks that have been made, with what each ruled out and how well it was chosen.
import ../rules/evidence { outcomes }
import ../rules/scoring { Rating, best_check }
import ../rules/steps { Step, average_points }
import ./wording { list_parts }

pub view Notebook(steps: List<Step>) {
  average = average_points(steps) else return

  <section class="panel" aria-label="Your checks">
    <header>
      <h2>"Your checks"</h2>
      <p id="average">
        "{steps.size.with_noun("check", "checks")}, averaging {average} out of 100."
      </p>
    </header>
    <ol class="bare-list steps">
      for step in steps {
        <li>
          <div>
            <h3>"{step.check.label}: {step.reading.label}"</h3>
            <p class="comment">{comment_on(step)}</p>
          </div>
          <Split step={step}/>
          <Score step={step}/>
        </li>
      }
    </ol>
  </section>
}

fn comment_on(step: Step) -> Text {
  ruled_out = "It ruled out {list_parts(step.ruled_out())}."
  match step.rating() {
    :sharp => ruled_out
    :fair | :narrow =>
      "{ruled_out} On average, “{best_check(step.before, step.reach).label}” rules out more."
    :wasted if step.before.size == 1 => "Only one fault still fit, so there was nothing to learn."
    :wasted => "Every fault that still fit gives this reading, so it couldn't rule one out."
  }
}

// The suspects, grouped by what each would have read. The group that was left is lit.
view Split(step: Step) {
  <div class="outcomes">
    for outcome in outcomes(step.check, step.before) {
      <div class="outcome" class.seen={outcome.reading == step.reading}>
        <div>
          for fault in outcome.suspects {
            <span class="part-number" role="img" aria-label={fault.part} data-tip={fault.part}>
              {fault.number()}
            </span>
          }
        </div>
        <small>{outcome.reading.label}</small>
      </div>
    }
  </div>
}

table rating_class(rating: Rating) -> Literal {
  :sharp  => "success"
  :fair   => "primary"
  :narrow => "warning"
  :wasted => "danger"
}

pub view Score(step: Step) {
  rating = step.rating()

  <span class="badge score {rating_class(rating)}">"{rating.label} · {step.points()}"</span>
}
