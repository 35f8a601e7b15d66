// The frame that the screens share: a dark bench for the machine, and paperwork beside it.
import avatar { Avatar }
import ../rules/faults { Symptom }

const callers: List<Text> = [
  "Ada Okafor", "Tom Reyes", "Mei Lindqvist", "Omar Bell", "Priya Novak", "Sam Whitlock",
  "Inés Haddad", "Jonas Park", "Ruth Mbeki", "Leo Tanaka", "Nora Quinn",
]

pub view Desk(bench: view(), children: view()) {
  <div class="desk">
    <div class="bench dark">bench()</div>
    <div class="paperwork">children()</div>
  </div>
}

pub view Caller(symptom: Symptom, number: Int, ...section) {
  name = callers[(number - 1) % callers.size]

  <section class="caller" tabindex="-1" aria-label="The complaint" ...>
    <Avatar name={name}/>
    <p class="eyebrow">"Case {number} · {name}"</p>
    <q>{symptom.complaint}</q>
  </section>
}
