// The button that books a technician, and then the judgment of that visit.
import icons { Icon }
import ../rules/visits { Visit }
import ../session
import ./hint { AdvisableButton, hint_on }

// The judgment takes the button's room and its focus, so a second press has nothing to land on.
pub view Booking(visit: Visit?, hint: hint_on) {
  <div class="booking">
    if visit is some(booked) {
      <span id="booking" class="badge {judgment_class(booked)}" role="status" tabindex="-1">
        <Icon name={icons.wrench}/>"Visit: {booked.judgment()}"
      </span>
    } else {
      <AdvisableButton
        step={:book_visit}
        hint={hint}
        id="booking"
        class="small"
        aria-label="Book a technician"
        on.click={
          session.book_visit()
          Window.focus("booking")
        }
      >
        <Icon name={icons.wrench}/>"Book a technician"
      </AdvisableButton>
    }
  </div>
}

fn judgment_class(visit: Visit) -> Literal {
  if visit.is_justified() { "success" } else { "danger" }
}
