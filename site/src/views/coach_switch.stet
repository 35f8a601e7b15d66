// Turns the coach on and off, and says what that means for this case.
import ../session

pub view CoachSwitch(allows_visit: Bool, was_coached: Bool) {
  <div class="coach">
    <label>
      <input
        type="checkbox"
        role="switch"
        checked={session.has_coach}
        on.change={session.set_coach(checked)}
      />
      "Coach"
    </label>
    <p id="coach-note">{note(session.has_coach, was_coached, allows_visit)}</p>
  </div>
}

table note(has_coach: Bool, was_coached: Bool, allows_visit: Bool) -> Str {
  true  | _     | _     => "Point at a check or choose a suspect for a forecast. To master a fault, switch this off first."
  false | false | false => "You're on your own. Prove the fault, with no check wasted, to master it."
  false | false | true  => "You're on your own. To master the fault, prove it with no wasted check or unjustified visit."
  false | true  | _     => "The coach has helped on this case, so it can be proved but not mastered."
}
