// Every check on offer. One that has been made shows its reading.
import icons { Icon }
import ../rules/checks { Check, Method, Reading, reading_of }
import ../rules/evidence { Finding }
import ../rules/faults { Fault }

type Means = pointer | focus

// The checks that the `supposed` fault would upset say how. `children` go in the heading's row.
pub view CheckMenu(
  findings: List<Finding>,
  supposed: Fault?,
  considered: Check?,
  on.point: Check?,
  on.make: Check,
  children: view(),
) {
  // The checks that have the pointer or the focus, with the one that was reached last at the end.
  var reached: List<(Means, Check)> = []

  fn point(means: Means, target: Check?) {
    @reached.retain(it => it.0 != means)
    if target is some(check) { @reached.push((means, check)) }
    on.point(@reached.last().map(it => it.1))
  }

  <section class="panel" aria-label="Checks">
    <header>
      <h2>"Checks"</h2>
      <How considered={considered}/>
      children()
    </header>
    <div class="methods">
      for method in Method.all {
        <div class="method" role="group" aria-label={method.label}>
          <h3 class="eyebrow"><MethodIcon method={method}/>{method.label}</h3>
          for check in Check.all.filter(it => it.method == method) {
            <CheckButton
              check={check}
              reading={findings.first_where(it => it.check == check)?.reading}
              expected={supposed.map(fault => reading_of(check, fault))}
              class.considered={considered == check}
              on.click={on.make(check)}
              on.pointerenter={point(:pointer, check)}
              on.pointerleave={point(:pointer, none)}
              on.focus={point(:focus, check)}
              on.blur={point(:focus, none)}
            />
          }
        </div>
      }
    </div>
  </section>
}

// Every note takes up its room, shown or not, so that a longer one can't push the checks away.
view How(considered: Check?) {
  <p id="how" class="notes">
    <span class.shown={considered is none}>"The best one splits the suspects most evenly."</span>
    for check in Check.all {
      <span class.shown={considered == check}>{check.how}</span>
    }
  </p>
}

view MethodIcon(method: Method) {
  match method {
    :ask => <Icon name={icons.phone}/>
    :run => <Icon name={icons.circle_play}/>
    :measure => <Icon name={icons.zap}/>
  }
}

// A check that has been made isn't `disabled`, since the keyboard would then lose its place.
view CheckButton(check: Check, reading: Reading?, expected: Reading?, ...button) {
  <button
    class="plain check"
    class.made={reading is not none}
    id="check-{check.name}"
    aria-label={check.label}
    aria-describedby="reading-{check.name} how"
    ...
  >
    {check.label}
    <span id="reading-{check.name}">
      if reading is some(found) {
        <b class="reading" class.abnormal={not found.is_normal}>{found.label}</b>
      } else if expected is some(sign) and not sign.is_normal {
        <i class="sign">"{sign.label}?"</i>
      }
    </span>
  </button>
}
