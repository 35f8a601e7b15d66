// What "Where next?" shows. The advised button has the coach's mark for as long as the hint lasts.
// At first the hint also leads: the note, the forecasts and the probe follow it and nothing else.
import icons { Icon }
import ../rules/advice { Advice, advice_for }
import ../rules/callers { Reach }
import ../rules/cases { Case }
import ../rules/checks { Check }
import ../rules/evidence { Finding }
import ../session

pub helper hint_on(case: Case) {
  // What she had found when she last asked, and which checks were on offer.
  var asked_after: (List<Finding>, Reach)? = none

  // Whether she has moved neither the mouse nor the focus since then.
  var is_at_rest = false

  // A hint lasts until the next check or a visit, in any tab. Another tab may also have started
  // over on the same complaint, and that case has had no help.
  live is_current = case.was_coached and @asked_after == (case.findings(), case.reach())

  pub live advice: Advice? = if @is_current { advice_for(case) } else { none }

  // A hint can scroll any check under a mouse that's at rest, and that isn't pointing at it.
  pub live is_leading = @is_current and @is_at_rest

  // The check that the note, the forecasts and the probe are about.
  pub fn check_to_follow(pointed_at: Check?) -> Check? {
    if pointed_at is not none and not @is_leading { return pointed_at }
    if @advice is some(:make(check)) { check } else { none }
  }

  pub fn give() {
    // No press is let off from being counted as help.
    claim session.take_hint called

    if not session.take_hint() { return }
    @asked_after = (case.findings(), case.reach())
    @is_at_rest = true
    advised = advice_for(case) else return
    match advised {
      :make(check) => Window.focus("check-{check.name}")
      :book_visit => Window.focus("booking")
    }
  }

  pub fn stop_leading() { @is_at_rest = false }
}

// A button that takes a `step` which the coach may advise. It then has the class `advised`, a ring
// and a light bulb. `described_by` has the ids of whatever else describes it.
pub view AdvisableButton(
  step: Advice,
  hint: hint_on,
  children: view(),
  described_by: HtmlName? = none,
  ...button,
) {
  is_advised = hint.advice == step

  <button
    class="advisable"
    class.advised={is_advised}
    aria-describedby={if is_advised { "coach-mark {described_by else ""}" } else { described_by }}
    on.blur={if is_advised { hint.stop_leading() }}
    ...
  >
    children()
    if is_advised {
      <span id="coach-mark" class="coach-mark" role="img" aria-label="The coach's advice">
        <Icon name={icons.lightbulb}/>
      </span>
    }
  </button>
}
