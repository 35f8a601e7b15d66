// The instrument on the bench, which shows the latest reading and its score.
import ../rules/steps { Step }
import ./notebook { Score }

pub view Readout(latest: Step?, shows_count: Bool) {
  <div class="readout" class.idle={latest is none} role="status">
    if latest is some(step) {
      <div class="display" class.abnormal={not step.reading.is_normal} key={step.check}>
        <small>{step.check.label}</small>
        <b>{step.reading.label}</b>
      </div>
      <div class="remarks">
        <p>{step.reading.report}</p>
        <p class="result">
          <Score step={step}/>
          if shows_count {
            <span>"Ruled out {step.ruled_out().size} of {step.before.size}"</span>
          }
        </p>
      </div>
    } else {
      <div class="display"><small>"No reading"</small><b aria-hidden="true">"----"</b></div>
      <p>"One part has failed. Choose a check to start narrowing it down."</p>
    }
  </div>
}
