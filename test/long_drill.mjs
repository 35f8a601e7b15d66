#!/usr/bin/env node
// Holds a press on a long drill to a limit of work. It counts the page's JavaScript calls, since
// their time would depend on how busy the machine is.
//
// The counts here were measured on the site from `stet build`. One from `stet build --dev` makes
// more calls, and a new version of Stet may need new counts.
import assert from "node:assert/strict"
import { runTrials } from "./support/browser.mjs"

// This leaves room for a view to change, but not for one more comparison of the past cases, which
// adds from 5% to 14% to a check.
const slack = 1.03

function expectWithin(measured, calls, what) {
  assert.ok(calls <= measured * slack, `${what}: ${calls} calls, up from ${measured}`)
}

const fourCases = [
  ["no_drain", "filter", ["open_filter"], "filter"],
  ["no_drain", "board", ["drain_test", "lock_click", "bucket"], "board"],
  ["no_drain", "pump", ["pump_sound"], "pump"],
  ["stalls", "heater", [], "pump"],
].map(([symptom, fault, checks, named]) => ({ case: { symptom, fault, checks }, named }))

// Optimized code doesn't count the calls that it has inlined, so this runs none.
async function startCounting(browser) {
  await browser.quit()
  await browser.start("--js-flags=--jitless")
  await browser.send("Profiler.enable")
  await browser.send("Profiler.startPreciseCoverage", { callCount: true })
}

async function callsSinceLastAsked(browser) {
  const { result: scripts } = await browser.send("Profiler.takePreciseCoverage")
  return sum(scripts.flatMap(script => script.functions).map(it => it.ranges[0].count))
}

const sum = numbers => numbers.reduce((total, number) => total + number, 0)

// The calls that each press makes, on "Never finishes" after this many past cases. Work that the
// page does by itself may fall within a press, so each gets its lower count from two runs.
async function callsOf(browser, presses, { pastCases, caller }) {
  const history = Array.from({ length: pastCases }, (_, at) => fourCases[at % 4])
  const fewest = presses.map(() => Infinity)
  for (let run = 0; run < 2; run++) {
    await browser.openCase({ symptom: "stalls", fault: "heater", caller }, history)
    await callsSinceLastAsked(browser)
    for (const [at, target] of presses.entries()) {
      await browser.press(target)
      fewest[at] = Math.min(fewest[at], await callsSinceLastAsked(browser))
    }
  }

  return fewest
}

const tenChecks = [
  "Door click", "Turn the drum", "Push the drum", "Water marks", "Open the filter", "Soap drawer",
  "Fill test", "Drain test", "Spin test", "Heat test",
]

async function checksOnALongDrill(browser) {
  await startCounting(browser)
  for (const [pastCases, measured] of [[10_000, 15_100_000], [28_000, 33_140_000]]) {
    const calls = sum(await callsOf(browser, tenChecks, { pastCases, caller: "has_meter" }))
    assert.deepEqual(await browser.texts("#tally"), ["2 of 15 still fit."])
    expectWithin(measured, calls, `Ten checks after ${pastCases} cases`)
  }
}

await runTrials([checksOnALongDrill])
