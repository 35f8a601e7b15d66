// Every check on offer. One that has been made shows its reading.
import icons { Icon }
import ../rules/checks { Check, Method, Reading }
import ../rules/evidence { Finding }
import ../session

pub view CheckMenu(findings: List<Finding>) {
  <section class="panel" aria-label="Checks">
    <header>
      <h2>"Checks"</h2>
      <p>"The best one splits the suspects most evenly."</p>
    </header>
    <div class="methods">
      for method in Method.all {
        <div class="method" role="group" aria-label={method.label}>
          <h3 class="eyebrow"><MethodIcon method={method}/>{method.label}</h3>
          for check in Check.all.filter(it => it.method == method) {
            <CheckButton
              check={check}
              reading={findings.first_where(it => it.check == check)?.reading}
            />
          }
        </div>
      }
    </div>
  </section>
}

view MethodIcon(method: Method) {
  match method {
    :ask => <Icon name={icons.phone}/>
    :run => <Icon name={icons.circle_play}/>
    :measure => <Icon name={icons.zap}/>
  }
}

// A check that has been made isn't `disabled`, since the keyboard would then lose its place.
view CheckButton(check: Check, reading: Reading?) {
  <button
    class="plain check"
    class.made={reading is not none}
    id="check-{check.name}"
    aria-label={check.label}
    aria-describedby="reading-{check.name}"
    on.click={session.make_check(check)}
  >
    {check.label}
    <span id="reading-{check.name}">
      if reading is some(found) {
        <b class="reading" class.abnormal={not found.is_normal}>{found.label}</b>
      }
    </span>
  </button>
}
