#!/usr/bin/env node
// Forces the browser's colors, and judges the page by the pixels that it draws.
import assert from "node:assert/strict"
import { runTrials } from "./support/browser.mjs"

const pumpCall = { symptom: "no_drain", fault: "pump", caller: "looks" }

// Takes a picture, and gives the page `contrastOf(...boxes)` to ask of it. That's WCAG's ratio
// between the lightest and the darkest pixel in them, from 1 to 21. A box is [x, y, width, height].
async function photograph(browser) {
  await browser.run(() => document.getAnimations().forEach(animation => animation.finish()))
  const { data } = await browser.send("Page.captureScreenshot")
  await browser.run(async data => {
    const bytes = Uint8Array.from(atob(data), letter => letter.charCodeAt(0))
    const picture = await createImageBitmap(new Blob([bytes]))
    const pen = new OffscreenCanvas(picture.width, picture.height).getContext("2d")
    pen.drawImage(picture, 0, 0)
    const linear = part => part <= 10 ? part / 3294.6 : ((part / 255 + 0.055) / 1.055) ** 2.4
    const pixelsIn = box => [...pen.getImageData(...box.map(it => it * devicePixelRatio)).data]
    window.contrastOf = (...boxes) => {
      const pixels = boxes.flatMap(pixelsIn)
      let darkest = 1, lightest = 0
      for (let at = 0; at < pixels.length; at += 4) {
        const [red, green, blue] = pixels.slice(at, at + 3).map(linear)
        const light = 0.2126 * red + 0.7152 * green + 0.0722 * blue
        darkest = Math.min(darkest, light)
        lightest = Math.max(lightest, light)
      }

      return (lightest + 0.05) / (darkest + 0.05)
    }
  }, data)
}

// The words in these elements that are on show, but too faint against what's behind them.
function faintWords(selector) {
  const elements = [...document.querySelectorAll(selector)]
  const texts = elements.flatMap(it => [...it.childNodes]).filter(it => it.data?.trim())
  return texts.filter(text => {
    if (!text.parentElement.checkVisibility({ visibilityProperty: true })) return false
    const range = new Range()
    range.selectNode(text)
    const [box] = range.getClientRects()
    return box.bottom < innerHeight && contrastOf([box.x, box.y, box.width, box.height]) < 4.5
  }).map(text => text.data)
}

// The same for the icons of buttons, where WCAG asks for less.
function faintIcons() {
  return [...document.querySelectorAll("button:enabled svg")].filter(icon => {
    const { x, y, width, height, bottom } = icon.getBoundingClientRect()
    return width > 0 && bottom < innerHeight && contrastOf([x, y, width, height]) < 3
  }).map(icon => icon.closest("button").ariaLabel)
}

// The suspects whose tiles stand out from the sheet that they're on.
function filledTiles() {
  return [...document.querySelectorAll(".suspect")].filter(tile => {
    const { x, y, width } = tile.getBoundingClientRect()
    return contrastOf([x + width / 2, y + 4, 1, 1], [x + width / 2, y - 4, 1, 1]) >= 3
  }).map(tile => tile.ariaLabel)
}

// For each suspect in the chart, whether its line shows early and late in each column.
function chartLines() {
  const columns = [...document.querySelectorAll(".stop, .finish")]
  return [...document.querySelectorAll(".lane")].map(lane => {
    const { y, height } = lane.getBoundingClientRect()
    const top = y + height / 2 - 5
    const line = columns.map(it => it.getBoundingClientRect()).flatMap(({ x, width }) => {
      return [0.15, 0.85].map(part => contrastOf([x + part * width, top, 1, 10]) >= 3)
    })

    return line.map(isDrawn => isDrawn ? "-" : " ").join("").trimEnd()
  })
}

async function chooseAndSend(browser) {
  await browser.openCase(pumpCall)
  for (const control of ["Water marks", "Drain pump"]) await browser.press(control)
  await photograph(browser)
  assert.deepEqual(await browser.texts("[aria-pressed=true] *"), ["7", "Drain pump", "Still fits"])
  assert.deepEqual(await browser.run(faintWords, "[aria-pressed=true] *"), [])
  assert.deepEqual(await browser.run(filledTiles), ["Drain pump"])

  await browser.press("Send the drain pump")
  await photograph(browser)
  assert.deepEqual(await browser.run(chartLines), ["-", "-", "---", "-", "---"])
}

// This chooses suspects with a forecast, ruled out and crossed off, and then visits each screen.
async function everyScreen(browser) {
  await browser.openCase({ ...pumpCall, snag: "lock_click" })
  const tour = [
    "Drain pump", "Where next?", "Air tube", "Water marks", "Book a technician", "Coach",
    "Cross off the air tube", "Send the air tube", "The coach's route", "Progress", "Manual",
  ]

  const faint = []
  for (const control of tour) {
    await browser.press(control)
    await photograph(browser)
    const found = [...await browser.run(faintWords, "body *"), ...await browser.run(faintIcons)]
    faint.push(...found.map(it => `${it}, after ${control}`))
  }

  assert.deepEqual(faint, [])
}

function inTheme(theme, trial) {
  const name = `${trial.name}, ${theme}`
  return Object.defineProperty(async browser => {
    const screen = { width: 1366, height: 1600, deviceScaleFactor: 2, mobile: false }
    await browser.send("Emulation.setDeviceMetricsOverride", screen)
    await browser.setMedia({ "forced-colors": "active", "prefers-color-scheme": theme })
    await trial(browser)
  }, "name", { value: name })
}

const trials = [chooseAndSend, everyScreen]
await runTrials(["light", "dark"].flatMap(theme => trials.map(trial => inTheme(theme, trial))))
