// The frame that the screens share: a dark bench for the machine, and paperwork beside it.
import avatar { Avatar }
import ../rules/callers { Caller }
import ../rules/checks { Check }
import ../rules/faults { Symptom }

const names: List<Text> = [
  "Ada Okafor", "Tom Reyes", "Mei Lindqvist", "Omar Bell", "Priya Novak", "Sam Whitlock",
  "Inés Haddad", "Jonas Park", "Ruth Mbeki", "Leo Tanaka", "Nora Quinn",
]

pub view Desk(bench: view(), children: view(), ...div) {
  <div class="desk" ...>
    <div class="bench dark">bench()</div>
    <div class="paperwork">children()</div>
  </div>
}

pub view Complaint(symptom: Symptom, caller: Caller, snag: Check?, number: Int, ...section) {
  name = names[(number - 1) % names.size]

  <section class="caller" tabindex="-1" aria-label="The complaint" ...>
    <Avatar name={name}/>
    <div>
      <p class="eyebrow">"Case {number} · {name}"</p>
      <p id="ability">"This caller "<b>{caller.ability}</b></p>
      if snag is some(check) {
        <p id="snag">"Snag: can't do "<b>{check.label}</b>" on this call"</p>
      }
    </div>
    <q>{symptom.complaint}</q>
  </section>
}
