// Every check. One that has been made shows its reading, and one that isn't on offer says why.
import icons { Icon }
import ../rules/callers { Reach }
import ../rules/checks { Check, Method, Reading, reading_of }
import ../rules/evidence { Finding }
import ../rules/faults { Fault }
import ./hint { AdvisableButton, hint_on }
import ./pointing { pointing_at_checks }

// The checks that the `supposed` fault would upset say how. `children` go in the heading's row.
pub view CheckMenu(
  findings: List<Finding>,
  reach: Reach,
  supposed: Fault?,
  considered: Check?,
  hint: hint_on,
  pointing: pointing_at_checks,
  on.make: Check,
  children: view(),
) {
  <section class="panel" aria-label="Checks">
    <header>
      <h2>"Checks"</h2>
      <How considered={considered} is_visit_advised={hint.advice == :book_visit}/>
      children()
    </header>
    <div class="methods">
      for method in Method.all {
        <div class="method" role="group" aria-label={method.label}>
          <h3 class="eyebrow"><MethodIcon method={method}/>{method.label}</h3>
          for check in Check.all.filter(it => it.method == method) {
            <CheckButton
              check={check}
              reading={findings.first_where(it => it.check == check)?.reading}
              expected={supposed.map(fault => reading_of(check, fault))}
              reach={reach}
              hint={hint}
              class.considered={considered == check}
              on.click={on.make(check)}
              on.pointerenter={pointing.reach(:pointer, check)}
              // The move that ends a hint's lead may be within the check that the mouse rested on.
              on.pointermove={if hint.is_leading { pointing.reach(:pointer, check) }}
              on.pointerleave={pointing.leave(:pointer)}
              on.focus={pointing.reach(:focus, check)}
              on.blur={pointing.leave(:focus)}
            />
          }
        </div>
      }
    </div>
  </section>
}

// Every note takes up its room, shown or not, so that a longer one can't push the checks away.
view How(considered: Check?, is_visit_advised: Bool) {
  <p id="how" class="notes">
    <span class.shown={considered is none and not is_visit_advised}>
      "The best one splits the suspects most evenly."
    </span>
    <span class.shown={considered is none and is_visit_advised}>
      "This caller can prove none, so book a technician."
    </span>
    for check in Check.all {
      <span class.shown={considered == check}>{check.how}</span>
    }
  </p>
}

view MethodIcon(method: Method) {
  match method {
    :ask => <Icon name={icons.phone}/>
    :run => <Icon name={icons.circle_play}/>
    :measure => <Icon name={icons.zap}/>
  }
}

// A check that has been made isn't `disabled`, since the keyboard would then lose its place. Nor is
// one that needs a technician, which still gives its forecast.
view CheckButton(
  check: Check,
  reading: Reading?,
  expected: Reading?,
  reach: Reach,
  hint: hint_on,
  ...AdvisableButton,
) {
  <AdvisableButton
    step={:make(check)}
    hint={hint}
    class="plain check"
    class.made={reading is not none}
    class.beyond={not reach.can_make(check)}
    class.snagged={reach.snag == check}
    id="check-{check.name}"
    aria-label={check.label}
    described_by="reading-{check.name} need-{check.name} how"
    ...
  >
    {check.label}
    <span id="reading-{check.name}">
      if reading is some(found) {
        <b class="reading" class.abnormal={not found.is_normal}>{found.label}</b>
      } else if expected is some(sign) and not sign.is_normal {
        <i class="sign">"{sign.label}?"</i>
      }
    </span>
    if reach.snag == check {
      <small id="need-{check.name}"><Icon name={icons.triangle_alert}/>"Snag on this call"</small>
    } else if not reach.can_make(check) {
      <small id="need-{check.name}"><Icon name={icons.lock}/>"Needs a technician"</small>
    }
  </AdvisableButton>
}
