#!/usr/bin/env node
// A page test's clipboard never refuses, so this one does in the built page.
import assert from "node:assert/strict"
import { test } from "node:test"
import { openTab, until } from "./support/chromium.mjs"

function refuseToCopy() {
  Clipboard.prototype.writeText = async () => {
    throw new DOMException("Write permission denied", "NotAllowedError")
  }
}

test("a browser that won't copy the link says so", async t => {
  const tab = await openTab(t, { address: "/#evensong-20", prepare: [refuseToCopy] })
  await tab.click("Copy link")
  const toast = await until("a toast", () =>
    tab.run(() => document.querySelector(".toast")?.innerText))
  assert.match(toast, /This browser wouldn't copy the link\./)
})
