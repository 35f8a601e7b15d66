#!/usr/bin/env node
// Watches the drawing act out each reading.
import assert from "node:assert/strict"
import { runTrials } from "./support/browser.mjs"

// Plays whatever is moving to its end, and returns how the drum and the water looked on the way.
function film() {
  const animations = document.querySelector(".cabinet").getAnimations({ subtree: true })
  const frames = [0, 100, 300, 700, 1100, 1500, 2900].map(time => {
    for (const animation of animations) animation.currentTime = time
    const [drum, water] = [".drum", ".water"].map(it => getComputedStyle(document.querySelector(it)))
    return { drum: `${drum.rotate} ${drum.translate}`, water: `${water.clipPath} ${water.fill}` }
  })

  for (const animation of animations) animation.finish()
  return frames
}

// Makes the checks on a new call, each once the drawing has stopped, and films them.
async function filmChecks(browser, call, checks) {
  await browser.openCase(call)

  // Time stands still, so that a slow machine can't miss a short animation.
  await browser.send("Animation.setPlaybackRate", { playbackRate: 0 })
  const films = []
  for (const check of checks) {
    await browser.press(check)
    films.push(await browser.run(film))
  }

  return films
}

const moves = (frames, part) => frames.some(frame => frame[part] != frames[0][part])

async function drumMovesEachTime(browser) {
  const turns = async (fault, checks) => {
    const films = await filmChecks(browser, { symptom: "wet_load", fault }, checks)
    return films.map(frames => moves(frames, "drum"))
  }

  assert.deepEqual(await turns("dampers", ["Turn the drum", "Spin test"]), [true, true])
  assert.deepEqual(await browser.texts(".made .reading"), ["Smooth", "Gives up"])
  assert.deepEqual(await turns("dampers", ["Spin test", "Turn the drum"]), [true, true])
  assert.deepEqual(await turns("belt", ["Turn the drum", "Spin test"]), [true, false])
  assert.deepEqual(await browser.texts(".made .reading"), ["No drag", "Still"])
}

// These are the checks that the drawing acts out, and one that it doesn't. In the eight orders, each
// comes first once, and straight after each of the others once.
const checks = [
  "Turn the drum", "Push the drum", "Spin test", "Fill test", "Drain test", "Heat test",
  "Level readout", "Door click",
]
const orders = checks.map((_, first) => [0, 1, 7, 2, 6, 3, 5, 4].map(at => checks[(first + at) % 8]))

// Between them, these give every reading that's acted out, from every complaint's level of water.
const calls = [
  { symptom: "no_drain", fault: "air_tube" },
  { symptom: "no_fill", fault: "level_sensor" },
  { symptom: "no_turn", fault: "belt" },
  { symptom: "wet_load", fault: "dampers" },
  { symptom: "noise", fault: "bearings" },
  { symptom: "leak", fault: "door_seal" },
]

async function eachReadingAsIfFirst(browser) {
  for (const call of calls) {
    const runs = []
    for (const order of orders) runs.push(await filmChecks(browser, call, order))
    assert.ok(runs.some(([first]) => moves(first, "water")))
    for (const [run, order] of orders.entries()) {
      for (const [at, check] of order.entries()) {
        const [ifFirst] = runs[checks.indexOf(check)]
        assert.deepEqual(runs[run][at], ifFirst, `${call.fault}: ${check} after ${order[at - 1]}`)
      }
    }
  }
}

async function nothingMovesWithReducedMotion(browser) {
  await browser.setMedia({ "prefers-reduced-motion": "reduce" })
  for (const call of calls) {
    const films = await filmChecks(browser, call, checks)
    assert.ok(films.every(frames => !moves(frames, "drum") && !moves(frames, "water")))
  }
}

await runTrials([drumMovesEachTime, eachReadingAsIfFirst, nothingMovesWithReducedMotion])
