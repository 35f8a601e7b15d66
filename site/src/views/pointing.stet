// Which check the trainee is pointing at. The pointer and the focus may each be on one, and then
// it's the one that was reached last.
import ../rules/checks { Check }

pub type Means = pointer | focus

pub helper pointing_at_checks() {
  var reached: List<(Means, Check)> = []

  pub live check: Check? = @reached.last().map(it => it.1)

  pub fn reach(means: Means, target: Check) {
    leave(means)
    @reached.push((means, target))
  }

  pub fn leave(means: Means) { @reached.retain(it => it.0 != means) }
}
