#!/usr/bin/env node
// Kills the browser two seconds after a press, and opens the page again.
import assert from "node:assert/strict"
import { setTimeout as sleep } from "node:timers/promises"
import { runTrials } from "./support/browser.mjs"

const anyCheck = ".check:not(.beyond, .made)"
const guess = [".suspect", ".dispatch button"]
const erase = ["Progress", "Start over", "Erase", "Drill"]

// What the page shows of the drill, and the drill as it's saved, which has the hidden fault.
async function look(browser) {
  const shown = await browser.texts(".mastery, .caller, .made, .out, .booking, .coach, .judgment")
  const saved = await browser.run(() => {
    return Object.entries(localStorage).filter(([key]) => /(^|\/)drill$/.test(key)).sort()
  })

  return { shown, saved }
}

async function expectToSurvive(browser, presses) {
  for (const target of presses) await browser.press(target)
  await sleep(2000)
  const before = await look(browser)
  await browser.kill()
  await browser.start()
  await browser.open()
  await sleep(1500)
  assert.deepEqual(await look(browser), before)
}

async function fourCasesAndACheck(browser) {
  await browser.open()
  for (let finished = 0; finished < 4; finished++) {
    if (finished > 0) await sleep(10_000)
    for (const target of [...guess, "Take the next call"]) await browser.press(target)
  }

  await expectToSurvive(browser, [anyCheck])
  assert.match((await browser.texts(".caller"))[0], /Case 5 ·/)
  await browser.press("Progress")
  assert.equal((await browser.texts("tbody tr")).length, 4)
  await expectToSurvive(browser, erase)
  assert.match((await browser.texts(".caller"))[0], /Case 1 ·/)
}

// Every press that changes a drill, in an order that any case with a snag allows.
const everyKindOfPress = [
  ["Where next?"], [anyCheck], ["Book a technician"], ["Coach"], [".cross-off"], guess,
  ["Take the next call"], erase,
]

// Pages before this one saved their drill where a crash could undo it.
const earlierDrill = JSON.stringify({
  history: [{ case: { symptom: "no_drain", fault: "filter" }, named: "pump" }],
  open: { symptom: "stalls", fault: "heater", caller: "looks", snag: "water_marks" },
})

// A crash goes back to what's on the disk, so that's where the earlier text has to be. A browser
// can quit before a long one has got there.
async function openOn(browser, text) {
  do {
    await browser.plant(text)
    await browser.quit()
    await browser.start()
    await browser.openBlank()
  } while (await browser.run(() => localStorage.drill?.length) != text.length)

  await browser.open()
}

async function killAfterEachPress(browser) {
  await openOn(browser, earlierDrill)
  for (const presses of everyKindOfPress) await expectToSurvive(browser, presses)
}

// The page saves as it opens, and that mustn't replace what the crash is about to give back.
async function killSoonAfterOpening(browser) {
  await browser.open()
  await expectToSurvive(browser, [])
  await openOn(browser, earlierDrill)
  await expectToSurvive(browser, erase)
  await openOn(browser, "not JSON")
  await expectToSurvive(browser, [])
  await expectToSurvive(browser, [anyCheck])
}

// This takes most of the 5 MB that a site may store, so there's no room for a second copy.
async function longestDrill(browser) {
  const { history: [past], open } = JSON.parse(earlierDrill)
  Object.assign(past.case, { purpose: "practice", caller: "has_meter", checks: ["open_filter"] })
  Object.assign(past.case, { was_coached: false, crossed_off: [] })
  await openOn(browser, JSON.stringify({ history: Array(28_000).fill(past), open }))
  await expectToSurvive(browser, [anyCheck])
  assert.match((await browser.texts(".caller"))[0], /Case 28001 ·/)
  assert.equal((await browser.texts(".made")).length, 1)
}

await runTrials([fourCasesAndACheck, killAfterEachPress, killSoonAfterOpening, longestDrill])
