// A label for the bench, which says how one part fails.
import ../rules/faults { Fault }

pub view PartCard(fault: Fault, ...div) {
  <div class="part-card" ...>
    <h3>"{fault.number()}. {fault.part}"</h3>
    <p>{fault.trouble}</p>
  </div>
}
