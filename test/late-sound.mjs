#!/usr/bin/env node
// Sound that comes late brings no knocks for the holes that passed in silence.
import assert from "node:assert/strict"
import { test } from "node:test"
import { openTab, until } from "./support/chromium.mjs"
import { countKnocks, hear, level, tapSpeakers } from "./support/listening.mjs"
import { refuseFirstContext } from "./support/refusals.mjs"

// Abe leaves three holes in the first second, and one more at 0:06.
const address = "/#evensong-140-2a48-2a41-2a48-2a41-2a48-2a41-108a48"

const passEarlyHoles = tab => until("the early holes to pass", () =>
  tab.run(() => document.querySelector("[type=range]").valueAsNumber >= 30))

async function tryAgain(tab) {
  await tab.click("Pause")
  await tab.click("Hear it again")
}

async function knocksUntilTheEnd(tab) {
  const start = await hear(tab, "the choir", samples => level(samples) > 0.02)
  const rest = await hear(tab, "silence at the end", samples => level(samples) < 0.001)
  return countKnocks(start.all.concat(rest.all))
}

test("a second try brings the sound, and only the knock that's still to come", async t => {
  const tab = await openTab(t, { address, prepare: [tapSpeakers, refuseFirstContext] })
  await tab.click("Hear it again")
  await passEarlyHoles(tab)
  await tryAgain(tab)
  assert.equal(await knocksUntilTheEnd(tab), 1)
})
