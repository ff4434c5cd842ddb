#!/usr/bin/env node
// Listens to the built page, through the browser's real audio thread, which no page test reaches.
import assert from "node:assert/strict"
import { test } from "node:test"
import { openTab } from "./support/chromium.mjs"
import {
  countKnocks, hear, hiss, level, secondsAtFullVoice, strength, tapSpeakers,
} from "./support/listening.mjs"

// Evensong's first chord. Abe is alone on its F2, which stays for half a minute.
const [F2, C3, A3, F4, C5] = [41, 48, 57, 65, 72]
const sings = (...pitches) => samples => pitches.every(pitch => strength(samples, pitch) > 0.002)
const isSilent = samples => level(samples) < 0.0001

test("the chord reaches both speakers, with the basses on the left", async t => {
  const tab = await openTab(t, { prepare: [tapSpeakers] })
  await tab.click("Begin")
  await hear(tab, "the first sound", sings(F2))
  const fresh = await hear(tab, "the whole chord", sings(F2, C3, A3, F4, C5))
  assert(level(fresh.left) > 0.02 && level(fresh.right) > 0.02)
  assert(strength(fresh.left, F2) > 1.5 * strength(fresh.right, F2))
})

// Hana tires after eight seconds, and the performance ends before anyone breathes or gasps.
test("a warning reaches the speakers", async t => {
  const tab = await openTab(t, { address: "/#evensong-200", prepare: [tapSpeakers] })
  await tab.click("Hear it again")
  await hear(tab, "the first sound", sings(F2))
  const fresh = hiss((await hear(tab, "the fresh choir", sings(F2))).samples)
  await hear(tab, "Hana's warning", samples => hiss(samples) > 3 * fresh)
})

test("a friend's link plays, and its hole knocks once and takes its note away", async t => {
  const tab = await openTab(t, { address: "/#evensong-160-100a48", prepare: [tapSpeakers] })
  await tab.click("Hear it again")
  const whole = await hear(tab, "Abe's note", sings(F2))
  const broken = await hear(tab, "the others without Abe's note", samples =>
    sings(C3, A3)(samples) && strength(samples, F2) < 0.0003)
  const ended = await hear(tab, "silence at the end", isSilent)
  assert.deepEqual([whole, broken, ended].map(heard => countKnocks(heard.all)), [0, 1, 0])
})

test("a pause is silent, and resuming wakes speakers that the browser has suspended", async t => {
  const tab = await openTab(t, { prepare: [tapSpeakers] })
  await tab.click("Begin")
  await hear(tab, "the choir", sings(F2))
  await tab.click("Pause")
  await hear(tab, "silence", isSilent)
  await tab.run(() => contexts[0].suspend())
  await tab.click("Carry on")
  await hear(tab, "the choir again", sings(F2))
  assert.equal(await tab.run(() => contexts.length), 1)
})

test("the choir waits if the browser takes the sound away, and goes on with it", async t => {
  const tab = await openTab(t, { prepare: [tapSpeakers] })
  await tab.click("Begin")
  await hear(tab, "the choir", sings(F2))
  await tab.run(() => contexts[0].suspend())
  await tab.click("Carry on")
  await tab.run(() => { tape = [[], []] })
  await hear(tab, "the choir again", sings(F2))
})

test("Listen sings its chord for two seconds, even as the page's first sound", async t => {
  const tab = await openTab(t, { prepare: [tapSpeakers] })
  await tab.click("Write your own")
  await tab.click("Listen to F, line 1")
  const begun = await hear(tab, "the chord", sings(F2, C3, A3, F4, C5))
  const heard = begun.all.concat((await hear(tab, "silence", isSilent)).all)
  assert.equal(countKnocks(heard), 0)
  assert(secondsAtFullVoice(heard) > 1.7, `it lasted ${secondsAtFullVoice(heard)} s`)
})

test("Listen is louder at fff than at ff, and doesn't clip", async t => {
  const tab = await openTab(t, { prepare: [tapSpeakers] })
  await tab.click("Write your own")
  const levels = {}
  for (const loudness of ["ff", "fff"]) {
    await tab.run(line => {
      const field = document.querySelector("#chords")
      field.value = line
      field.dispatchEvent(new Event("input", { bubbles: true }))
    }, `${loudness}: G2 G3 D4 B4 ${loudness}`)
    await tab.click(`Listen to ${loudness}, line 1`)
    const begun = await hear(tab, "the chord", sings(43, 55, 62, 71))
    const heard = begun.all.concat((await hear(tab, "silence", isSilent)).all)
    assert(heard.every(sample => Math.abs(sample) < 0.85))
    levels[loudness] = Math.sqrt(heard.length) * level(heard)
  }
  assert(levels.fff > 1.05 * levels.ff, JSON.stringify(levels))
})
