#!/usr/bin/env node
// However a browser refuses to make sound, the page says so, and can still be conducted.
import assert from "node:assert/strict"
import { test } from "node:test"
import { openTab, until } from "./support/chromium.mjs"
import { hear, level, tapSpeakers } from "./support/listening.mjs"
import { ignoreFirstResume, refuseFirstContext, refuseFirstResume } from "./support/refusals.mjs"

const showsNotice = tab => tab.run(() => [...document.querySelectorAll("[role=alert]")]
  .some(alert => alert.checkVisibility() && alert.innerText.includes("won't play the choir")))
const isAudible = samples => level(samples) > 0.02
const isSynthScript = path => path.includes("/audio-")

const browsers = {
  "has no Web Audio": { prepare: [() => delete window.AudioContext] },
  "has no audio thread, as without https": {
    prepare: [() => delete BaseAudioContext.prototype.audioWorklet],
  },
  "can't load the synthesizer": { isMissing: isSynthScript },
  "won't open its audio": { prepare: [refuseFirstContext] },
  "won't start its audio": { prepare: [refuseFirstResume] },
  "never answers": { prepare: [ignoreFirstResume] },
}

for (const [fault, options] of Object.entries(browsers)) {
  test(`a browser that ${fault} gets the notice, and the choir still takes cues`, async t => {
    const tab = await openTab(t, options)
    await tab.click("Begin")
    await until("the notice", () => showsNotice(tab))
    await tab.click("Boris, C3, easy")
    await until("Boris's breath", () => tab.run(() => !!document.querySelector(".mood-breathing")))
  })
}

test("a browser that plays the choir gets no notice", async t => {
  const tab = await openTab(t, { prepare: [tapSpeakers] })
  await tab.click("Begin")
  await hear(tab, "the choir", isAudible)
  assert(!await showsNotice(tab))
})

for (const refuse of [refuseFirstContext, refuseFirstResume]) {
  test(`the notice goes once a second try brings the sound (${refuse.name})`, async t => {
    const tab = await openTab(t, { prepare: [tapSpeakers, refuse] })
    await tab.click("Begin")
    await until("the notice", () => showsNotice(tab))
    await tab.click("Pause")
    await tab.click("Carry on")
    await hear(tab, "the choir", isAudible)
    await until("the notice to go", async () => !await showsNotice(tab))
  })
}

test("the notice stays if a second try still has no synthesizer", async t => {
  const tab = await openTab(t, { isMissing: isSynthScript, prepare: [tapSpeakers] })
  await tab.click("Begin")
  await until("the notice", () => showsNotice(tab))
  await tab.click("Pause")
  await tab.click("Carry on")

  // This is answered after the page's own request is.
  await tab.run(() => contexts[0].resume().then(() => new Promise(requestAnimationFrame)))
  assert(await showsNotice(tab))
})

// None of these gives the page an error. `stop` runs in the page once the choir has been heard.
const silences = {
  "is blocked": { prepare: [ignoreFirstResume] },
  "never loads": { prepare: [() => { Worklet.prototype.addModule = () => new Promise(() => {}) }] },
  "is suspended": { stop: () => contexts[0].suspend() },
  "is closed": { stop: () => contexts[0].close() },
}

// Runs in the page. Hana tires after eight seconds.
function firstSign() {
  if (document.querySelector(".mood-tired")) return "a warning that nobody heard"
  const isPaused = !document.querySelector("main.moving")
  if (isPaused || document.querySelector(".alert.warning")) return "a pause or the notice"
}

for (const [fault, { prepare = [], stop }] of Object.entries(silences)) {
  for (const [address, start] of [["/", "Begin"], ["/#evensong-400", "Hear it again"]]) {
    test(`if the sound ${fault} after "${start}", the page doesn't just carry on`, async t => {
      const tab = await openTab(t, { address, prepare: [tapSpeakers, ...prepare] })
      await tab.click(start)
      if (stop) {
        await hear(tab, "the choir", isAudible)
        await tab.run(stop)
      }
      assert.equal(await until("a sign", () => tab.run(firstSign)), "a pause or the notice")
    })
  }
}
