.machine { width: 100%; max-height: max(16rem, 100vh - 23rem); overflow: visible }

.tone-plain { --tone: #5b839c }
.tone-cleared { --tone: #5b839c }
.tone-suspect { --tone: var(--suspect) }
.tone-broken { --tone: var(--broken) }
.tone-proved { --tone: var(--proved) }
.tone-mastered { --tone: var(--mastered) }

.cabinet, .part { stroke-linecap: round; stroke-linejoin: round }
.cabinet { fill: none; stroke: #5b839c; stroke-width: 1.5 }
.body { fill: #143850; stroke: #a9cbde; stroke-width: 2 }
.pipe { stroke: #35607b; stroke-width: 7; stroke-linecap: butt }
.holes { stroke-width: 4; stroke-dasharray: 0 14.03 }

.part {
  fill: color-mix(in srgb, var(--tone) 22%, #143850);
  stroke: var(--tone);
  stroke-width: 2;
  transition: fill 0.6s, stroke 0.6s;
}

.part.line { fill: none; stroke-width: 4.5 }
.part.chosen, .part.tone-broken { filter: drop-shadow(0 0 6px var(--tone)) }

.pin { cursor: default }
.pin circle { fill: var(--tone); stroke: #0e2a3d; stroke-width: 2; transition: fill 0.6s }
.pin text { fill: #101c24; font-size: 12px; font-weight: 700; text-anchor: middle }
.pin.chosen circle { stroke: white; stroke-width: 3 }
.pin.tone-plain circle, .pin.tone-cleared circle { fill: #24495f }
.pin.tone-plain text, .pin.tone-cleared text { fill: #c3dbe8 }
.pin.tone-cleared text { text-decoration: line-through }

.probe { fill: none; stroke: #7ff0ff; stroke-width: 2; transition: translate 0.3s }

/* The machine acts out the complaint. */
.puddle, .sound { display: none }
.symptom-leak .puddle { display: inline; fill: #3fa9f5aa; stroke: none }
.symptom-noise .sound { display: inline; stroke: #eef7fb; stroke-width: 2 }
.machine { --air-at-first: 100%; --air: var(--air-at-first); --cold: #3fa9f555 }
.symptom-no_drain { --air-at-first: 55% }
.symptom-wet_load { --air-at-first: 82% }

.water {
  fill: var(--cold);
  stroke: none;
  clip-path: inset(var(--air) 0 0 0);
  animation: flow 1.2s;
}

/* A service test's result then takes the complaint's place. */
.reading-fills, .reading-water_stays, .reading-warms, .reading-cold,
.reading-shows_half, .reading-shows_full, .reading-shows_empty { --air: 50% }
.reading-overfills { --air: 8% }
.reading-no_water, .reading-empties,
.reading-full_speed, .reading-gives_up, .reading-still { --air: 100% }
.reading-warms .water { fill: #ff8a5c66 }

.drum { transform-origin: 200px 200px }
.reading-full_speed .drum, .reading-loose .drum { animation: turn 3s ease-in-out }
.reading-gives_up .drum, .reading-smooth .drum,
.reading-squeaks .drum { animation: nudge 1.4s ease-out }
.reading-grinds .drum { animation: nudge 1.4s steps(9) }
.reading-firm .drum, .reading-clunks .drum { animation: dip 0.4s }
.reading-bounces .drum { animation: dip 0.4s 4 }

@keyframes flow { from { fill: var(--cold); clip-path: inset(var(--air-at-first) 0 0 0) } }
@keyframes turn { to { rotate: 1440deg } }
@keyframes nudge { to { rotate: 120deg } }
@keyframes dip { 50% { translate: 0 8px } }

@media (max-width: 60rem) {
  .machine { max-height: 22rem }
}

@media (prefers-reduced-motion: reduce) {
  .machine .cabinet :is(.drum, .water) { animation: none }
  .probe { transition: none }
}
