#!/usr/bin/env node
// Holds a press on a long drill to a limit of work. It counts the page's JavaScript calls, since
// their time would depend on how busy the machine is.
//
// The counts here were measured on the site from `stet build`. One from `stet build --dev` makes
// more calls, and a new version of Stet may need new counts.
import assert from "node:assert/strict"
import { runTrials } from "./support/browser.mjs"

// How many more calls a press may make. That leaves room for a view to change, but not for one more
// comparison of the past cases, which takes over 160,000.
const slack = 30_000

function expectWithin(measured, calls, what) {
  assert.ok(calls <= measured + slack, `${what}: ${calls} calls, up from ${measured}`)
}

const fourCases = [
  ["no_drain", "filter", ["open_filter"], "filter"],
  ["no_drain", "board", ["drain_test", "lock_click", "bucket"], "board"],
  ["no_drain", "pump", ["pump_sound"], "pump"],
  ["stalls", "heater", [], "pump"],
].map(([symptom, fault, checks, named]) => ({ case: { symptom, fault, checks }, named }))

// Optimized code doesn't count the calls that it has inlined, so this runs none.
async function startCounting(browser) {
  await browser.quit()
  await browser.start("--js-flags=--jitless")
  await browser.send("Profiler.enable")
  await browser.send("Profiler.startPreciseCoverage", { callCount: true })
}

async function callsSinceLastAsked(browser) {
  const { result: scripts } = await browser.send("Profiler.takePreciseCoverage")
  return sum(scripts.flatMap(script => script.functions).map(it => it.ranges[0].count))
}

const sum = numbers => numbers.reduce((total, number) => total + number, 0)

// The calls that each press makes, on "Never finishes" after this many past cases. Work that the
// page does by itself may fall within a press, so each gets its lower count from two runs.
async function callsOf(browser, presses, { pastCases, caller }) {
  const history = Array.from({ length: pastCases }, (_, at) => fourCases[at % 4])
  const fewest = presses.map(() => Infinity)
  for (let run = 0; run < 2; run++) {
    await browser.openCase({ symptom: "stalls", fault: "heater", caller }, history)
    await callsSinceLastAsked(browser)
    for (const [at, target] of presses.entries()) {
      await browser.press(target)
      fewest[at] = Math.min(fewest[at], await callsSinceLastAsked(browser))
    }
  }

  return fewest
}

const tenChecks = [
  "Door click", "Turn the drum", "Push the drum", "Water marks", "Open the filter", "Soap drawer",
  "Fill test", "Drain test", "Spin test", "Heat test",
]

async function checksOnALongDrill(browser) {
  await startCounting(browser)
  for (const [pastCases, measured] of [[10_000, 1_510_000], [28_000, 3_314_000]]) {
    const calls = await callsOf(browser, tenChecks, { pastCases, caller: "has_meter" })
    assert.deepEqual(await browser.texts("#tally"), ["2 of 15 still fit."])
    expectWithin(measured, sum(calls) / calls.length, `An average check after ${pastCases} cases`)
  }
}

// Every press of a call, with its count after 10,000 cases.
const everyKindOfPress = [
  ["Door click", 1_821_000], ["Where next?", 1_154_000], ["Book a technician", 1_457_000],
  ["Coach", 1_442_000], [".cross-off", 1_441_000], [".suspect", 9_000],
  [".dispatch button", 940_000], ["Take the next call", 2_650_000],
]

async function everyPressOnALongDrill(browser) {
  await startCounting(browser)

  // What a deal costs depends on the kind of case, so this deals the same one each time.
  const source = "crypto.getRandomValues = array => array.fill(0x55555555)"
  await browser.send("Page.enable")
  await browser.send("Page.addScriptToEvaluateOnNewDocument", { source })

  const presses = everyKindOfPress.map(([target]) => target)
  const calls = await callsOf(browser, presses, { pastCases: 10_000, caller: "looks" })
  for (const [at, [target, measured]] of everyKindOfPress.entries()) {
    expectWithin(measured, calls[at], target)
  }
}

await runTrials([checksOnALongDrill, everyPressOnALongDrill])
