// The screen that sums up the trainee's cases so far.
import ../rules/faults { Fault }
import ../rules/progress { Standing, favorite, misjudged, standing_of }
import ../rules/steps { average_points, count_wasted, steps_of }
import ../rules/visits { visit_of }
import ../session
import ./case_log { CaseLog }
import ./desk { Desk }
import ./machine { Machine, Tone }
import ./wording { list_parts }

table tone_of(standing: Standing) -> Tone {
  :mastered  => :mastered
  :proved    => :proved
  :misjudged => :broken
  :unseen    => :plain
}

pub view ReportCard() {
  live tones = Map.of(Fault.all, fault => (fault, tone_of(standing_of(fault, session.history))))

  <Desk>
    view bench() {
      <h2>"How well you know the machine"</h2>
      <Machine tones={@tones}/>
    }
    <Figures/>
    <div class="habits"><Favorite/><ComingBack/></div>
    <Standings/>
    <CaseLog key={session.history.is_empty()}/>
  </Desk>
}

view Figures() {
  live made = session.history.flat_map(past => steps_of(past.case))
  live booked = session.history.filter_map(past => visit_of(past.case))

  <dl class="figures">
    <div><dt>"Cases"</dt><dd>{session.history.size}</dd></div>
    <div>
      <dt>"Wrong parts sent"</dt>
      <dd>{session.history.count(past => past.named != past.case.fault)}</dd>
    </div>
    <div>
      <dt>"Premature guesses"</dt><dd>{session.history.count(past => past.is_premature())}</dd>
    </div>
    <div><dt>"Wasted checks"</dt><dd>"{count_wasted(@made)} of {@made.size}"</dd></div>
    <div>
      <dt>"Average check score"</dt>
      <dd>
        if average_points(@made) is some(points) { {points} } else { "–" }
      </dd>
    </div>
    <div><dt>"Technician visits"</dt><dd>{@booked.size}</dd></div>
    <div>
      <dt>"Unjustified visits"</dt><dd>{@booked.count(visit => not visit.is_justified())}</dd>
    </div>
  </dl>
}

view Favorite() {
  <section class="panel" id="favorite">
    <header><h2>"Your favorite diagnosis"</h2></header>
    if favorite(session.history) is some(part) {
      <p>
        "Lately you've leaned toward "<b>{part.noun()}</b>
        ". Some calls will sound like it, and turn out to be something else."
      </p>
    } else {
      <p class="muted">
        "You have none at the moment. A part that you send without proof will show up here."
      </p>
    }
  </section>
}

view ComingBack() {
  live waiting = misjudged(session.history)

  <section class="panel" id="coming-back">
    <header><h2>"Coming back"</h2></header>
    if @waiting.is_empty() {
      <p class="muted">
        "Nothing is waiting. A fault that you miss, or only guess, returns until you prove it."
      </p>
    } else {
      <p>"You'll get another try at "<b>{list_parts(@waiting)}</b>"."</p>
    }
  </section>
}

view Standings() {
  <section class="panel">
    <header><h2>"The faults"</h2><p>"Each is judged by its latest case."</p></header>
    for standing in Standing.all {
      parts = Fault.all.filter(fault => standing_of(fault, session.history) == standing)
      <div class="standing standing-{standing.name}">
        <h3>"{standing.label}: {parts.size}"</h3>
        <ul class="bare-list">
          for part in parts {
            <li><span class="part-number">{part.number()}</span><b>{part.part}</b></li>
          }
        </ul>
      </div>
    }
  </section>
}
