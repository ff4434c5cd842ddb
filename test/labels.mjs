#!/usr/bin/env node
// Reads the colors of a string's label in the built page, which no page test can see.
import assert from "node:assert/strict"
import { test } from "node:test"
import { openTab, until } from "./support/chromium.mjs"

// A part enters on F4 as another leaves it. Greta can meet it only if that one goes to C5.
const ninth = top => `Ninth\nF: F2 C3 A3 - F4 p\nF9: F2 C3 A3 F4 ${top} p`

// Runs in the page, and gives the labels on the right from the bottom up.
function labelsAtSixSeconds() {
  const timeline = document.querySelector("[type=range]")
  if (!timeline) return
  timeline.value = 120
  timeline.dispatchEvent(new Event("input", { bubbles: true }))
  const labels = [...document.querySelectorAll(".coming")].map(label => {
    const { backgroundColor, boxShadow } = getComputedStyle(label)
    const plainOrFilled = backgroundColor === "rgba(0, 0, 0, 0)" ? "plain" : "filled"
    return [label.innerText.trim(), boxShadow === "none" ? plainOrFilled : "outlined"]
  })
  return labels.length > 0 && labels
}

for (const [top, look] of [["G4", "outlined"], ["C5", "filled"]]) {
  test(`at 700 pixels, F4's label is ${look} when its singers leave for ${top}`, async t => {
    const address = `/#begin-own${Buffer.from(ninth(top)).toString("hex")}-140-end`
    const tab = await openTab(t, { address })
    const screen = { width: 700, height: 800, deviceScaleFactor: 1, mobile: false }
    await tab.send("Emulation.setDeviceMetricsOverride", screen)
    const labels = await until("the labels", () => tab.run(labelsAtSixSeconds))
    assert.deepEqual(labels, [["F4", look], [`↑ ${top}`, "plain"]])
  })
}
