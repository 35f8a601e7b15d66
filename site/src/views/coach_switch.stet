// Turns the coach on and off, and says what that means for this case.
import ../session

pub view CoachSwitch(was_coached: Bool) {
  <div class="coach">
    <label>
      <input
        type="checkbox"
        role="switch"
        checked={session.has_coach}
        on.change={session.set_coach(checked)}
      />
      "Coach"
    </label>
    <p id="coach-note">{note(session.has_coach, was_coached)}</p>
  </div>
}

table note(has_coach: Bool, was_coached: Bool) -> Str {
  true  | _     => "Point at a check or choose a suspect for a forecast. To master a fault, switch this off first."
  false | false => "You're on your own. Prove the fault, with no check wasted, to master it."
  false | true  => "The coach has helped on this case, so it can be proved but not mastered."
}
