#!/usr/bin/env node
// Sound that comes late brings no knocks for the holes that passed in silence.
import assert from "node:assert/strict"
import { test } from "node:test"
import { openTab, until } from "./support/chromium.mjs"
import { countKnocks, hear, level, tapSpeakers } from "./support/listening.mjs"
import { ignoreFirstResume, refuseFirstContext } from "./support/refusals.mjs"

// Abe leaves three holes in the first second, and one more at 0:06.
const address = "/#evensong-140-2a48-2a41-2a48-2a41-2a48-2a41-108a48"

const passEarlyHoles = tab => until("the early holes to pass", () =>
  tab.run(() => document.querySelector("[type=range]").valueAsNumber >= 30))

async function tryAgain(tab) {
  await tab.click("Pause")
  await tab.click("Hear it again")
}

async function knocksUntilTheEnd(tab) {
  const start = await hear(tab, "the choir", samples => level(samples) > 0.02)
  const rest = await hear(tab, "silence at the end", samples => level(samples) < 0.001)
  return countKnocks(start.all.concat(rest.all))
}

// Runs in the page, and holds the synthesizer back until `finishLoading` is called.
function loadSlowly() {
  const { addModule } = Worklet.prototype
  const loading = new Promise(resolve => { window.finishLoading = resolve })
  Worklet.prototype.addModule = function (...args) {
    return loading.then(() => addModule.apply(this, args))
  }
}

// Each is a way to hold the sound back, and a way for it to come after all.
const delays = {
  "a second try opens the audio": [refuseFirstContext, tryAgain],
  "a second try gets an answer": [ignoreFirstResume, tryAgain],
  "the browser relents by itself": [ignoreFirstResume, tab => tab.run(() => contexts[0].resume())],
  "the synthesizer loads at last": [loadSlowly, tab => tab.run(() => finishLoading())],
}

for (const [event, [holdBack, release]] of Object.entries(delays)) {
  test(`when ${event}, the only knock is the one that's still to come`, async t => {
    const tab = await openTab(t, { address, prepare: [tapSpeakers, holdBack] })
    await tab.click("Hear it again")
    await passEarlyHoles(tab)
    await release(tab)
    assert.equal(await knocksUntilTheEnd(tab), 1)
  })
}
