#!/usr/bin/env node
// The parent looks at another page, and comes back.
import assert from "node:assert/strict"
import { inChromium, labeled } from "./support/chromium.mjs"

// Opens another page, takes some steps there, and goes Back to the page that the browser has cached.
async function detour(tab, address, steps = () => {}) {
  await tab.run(() => { window.wasCached = true })
  await tab.visit(address)
  await steps()
  await tab.run(() => history.back())
  await tab.until(() => window.wasCached)
  await tab.drawn()
}

inChromium("a cached page catches up with the work that was done since", async open => {
  const tab = await open("/?set=53-27")
  await detour(tab, "/?sum=53-27", () => tab.click(labeled("Break 1 ten")))
  await tab.click(labeled("Take 1 one"))
  assert.deepEqual(await tab.texts("#column-ones .tally b"), ["12 ones"])
  assert.deepEqual(await tab.note(), ["53 − 27: started."])
})
