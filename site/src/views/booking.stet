// The button that books a technician, and then the judgment of that visit.
import icons { Icon }
import ../rules/visits { Visit }
import ../session
import ./coach_mark { CoachMark }

// The judgment takes the button's room and its focus, so a second press has nothing to land on.
pub view Booking(visit: Visit?, is_advised: Bool, on.leave_hint) {
  <div class="booking">
    if visit is some(booked) {
      <span id="booking" class="badge {tone_of(booked)}" role="status" tabindex="-1">
        <Icon name={icons.wrench}/>"Visit: {booked.judgment()}"
      </span>
    } else {
      <button
        id="booking"
        class="small"
        class.considered={is_advised}
        aria-label="Book a technician"
        aria-describedby={if is_advised { "coach-mark" } else { none }}
        on.blur={if is_advised { on.leave_hint() }}
        on.click={
          session.book_visit()
          Window.focus("booking")
        }
      >
        <Icon name={icons.wrench}/>"Book a technician"
        if is_advised { <CoachMark/> }
      </button>
    }
  </div>
}

pub fn tone_of(visit: Visit) -> Literal {
  if visit.is_justified() { "success" } else { "danger" }
}
