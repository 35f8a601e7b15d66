// The ring and light bulb on the control that the coach advises, which has to be positioned.
import icons { Icon }

pub view CoachMark() {
  <span id="coach-mark" class="coach-mark" role="img" aria-label="The coach's advice">
    <Icon name={icons.lightbulb}/>
  </span>
}
