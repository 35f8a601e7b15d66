// A cutaway drawing of the washing machine.
import ../rules/checks { Check, Reading }
import ../rules/faults { Fault, Symptom }
import ./shapes { is_line, outline, pin_spot, probe_spot }

pub type Tone = plain | suspect | cleared | broken | proved | mastered

// Lights up those of a complaint's suspects that are left.
pub fn suspect_tones(symptom: Symptom, left: [Fault]) -> Map<Fault, Tone> {
  Map.of(symptom.suspects(), it => (it, if left.has(it) { Tone.suspect } else { Tone.cleared }))
}

// The parts that are in `tones` get their numbers, and the rest fade into the background. The
// machine acts out the symptom, and then the latest reading.
pub view Machine(
  tones: Map<Fault, Tone>,
  on.choose: Fault,
  chosen: Fault? = none,
  probe: Check? = none,
  symptom: Symptom? = none,
  reading: Reading? = none,
) {
  <svg
    class="machine symptom-{symptom?.name else "none"} reading-{reading?.name else "none"}"
    viewBox="0 0 380 400"
    role="img"
    aria-label="A cutaway drawing of the washing machine"
  >
    // Each reading gets a new one, since an animation only plays again on a new element.
    <Cabinet key={reading}/>
    for part in Fault.all {
      tone = tones.get(part) else Tone.plain
      <path
        class="part tone-{tone.name}"
        class.line={is_line(part)}
        class.chosen={chosen == part}
        d={outline(part)}
      />
    }
    if probe is some(check) {
      (x, y) = probe_spot(check)
      <g class="probe" style.translate="{x}px {y}px">
        <circle r="19"/>
        <path d="M-26 0h12M26 0h-12M0-26v12M0 26v-12"/>
      </g>
    }
    for part in Fault.all {
      tone = tones.get(part) else continue
      (x, y) = pin_spot(part)

      // A pin is only a shortcut for the pointer, since each part has a button elsewhere.
      <g
        role="presentation"
        class="pin tone-{tone.name}"
        class.chosen={chosen == part}
        data-tip={part.part}
        on.click={on.choose(part)}
      >
        <circle cx={x} cy={y} r="11"/>
        <text x={x} y={y + 4}>{part.number()}</text>
      </g>
    }
  </svg>
}

// Everything that can't fail.
view Cabinet() {
  <g class="cabinet">
    <ellipse class="puddle" cx="200" cy="391" rx="165" ry="7"/>
    <rect class="body" x="50" y="20" width="300" height="362" rx="16"/>
    <path d="M50 76h300M76 382v8h26v-8M298 382v8h26v-8M10 130h20v12H10zM20 142v10H4"/>
    <path d="M128 133l-3-9-11 1 5-12-13 1 5-12-13 1 2-27M266 127l3-9 11 1-5-12 13 1-5-12 13 1-2-21"/>
    <path class="pipe" d="M98 48h16M149 63v52M190 299v28q0 18-18 18H134"/>
    <circle class="body" cx="200" cy="200" r="98"/>
    <circle class="water" cx="200" cy="200" r="96"/>
    <g class="drum">
      <circle cx="200" cy="200" r="76"/>
      <circle class="holes" cx="200" cy="200" r="67"/>
      <path d="M200 186v-20M212 207l17 10M188 207l-17 10"/>
    </g>
    <path class="sound" d="M357 185q7 15 0 30M364 175q11 25 0 50M371 165q14 35 0 70"/>
  </g>
}
