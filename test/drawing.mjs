#!/usr/bin/env node
// Watches the drawing act out each reading.
import assert from "node:assert/strict"
import { runTrials } from "./support/browser.mjs"

// Plays whatever is moving to its end, and returns how the drum and the water looked on the way.
function film() {
  const animations = document.querySelector(".cabinet").getAnimations({ subtree: true })
  const frames = [0, 100, 300, 700, 1100, 1500, 2900].map(time => {
    for (const animation of animations) animation.currentTime = time
    const [drum, water] = [".drum", ".water"].map(it => getComputedStyle(document.querySelector(it)))
    return { drum: `${drum.rotate} ${drum.translate}`, water: `${water.clipPath} ${water.fill}` }
  })

  for (const animation of animations) animation.finish()
  return frames
}

// Makes the checks on a new call, each once the drawing has stopped, and films them.
async function filmChecks(browser, call, checks) {
  await browser.openCase(call)

  // Time stands still, so that a slow machine can't miss a short animation.
  await browser.send("Animation.setPlaybackRate", { playbackRate: 0 })
  const films = []
  for (const check of checks) {
    await browser.press(check)
    films.push(await browser.run(film))
  }

  return films
}

const moves = (frames, part) => frames.some(frame => frame[part] != frames[0][part])

async function drumMovesEachTime(browser) {
  const turns = async (fault, checks) => {
    const films = await filmChecks(browser, { symptom: "wet_load", fault }, checks)
    return films.map(frames => moves(frames, "drum"))
  }

  assert.deepEqual(await turns("dampers", ["Turn the drum", "Spin test"]), [true, true])
  assert.deepEqual(await browser.texts(".made .reading"), ["Smooth", "Gives up"])
  assert.deepEqual(await turns("dampers", ["Spin test", "Turn the drum"]), [true, true])
  assert.deepEqual(await turns("belt", ["Turn the drum", "Spin test"]), [true, false])
  assert.deepEqual(await browser.texts(".made .reading"), ["No drag", "Still"])
}

await runTrials([drumMovesEachTime])
