#!/usr/bin/env node
// The parent looks at another page, and comes back.
import assert from "node:assert/strict"
import { inChromium, labeled } from "./support/chromium.mjs"

// Opens another page, takes some steps there, and goes Back to the page that the browser has cached.
async function detour(tab, address, steps = () => {}) {
  await tab.run(() => { window.wasCached = true })
  await tab.visit(address)
  await steps()
  await tab.run(() => history.back())
  await tab.until(() => window.wasCached)
  await tab.drawn()
}

inChromium("a cached page catches up with the work that was done since", async open => {
  const tab = await open("/?set=53-27")
  await detour(tab, "/?sum=53-27", () => tab.click(labeled("Break 1 ten")))
  await tab.click(labeled("Take 1 one"))
  assert.deepEqual(await tab.texts("#column-ones .tally b"), ["12 ones"])
  assert.deepEqual(await tab.note(), ["53 − 27: started."])
})

inChromium("after Back to a cached set, a new sum doesn't drop a finished one", async open => {
  const tab = await open("/?set=58-23_53-27")
  for (let press = 0; press < 5; press++) await tab.click(".coach .primary")
  for (let start = 101; start <= 129; start++) {
    await tab.visit(`/?sum=${start}-1`)
    await tab.click(labeled("Break 1 hundred"))
  }

  await tab.visit("/?set=58-23_53-27")
  await detour(tab, "/?set=7-7")
  await tab.click(labeled("Break 1 ten"))
  assert.deepEqual(await tab.texts(".summary"), ["1 of 2 done"])
  assert.deepEqual(await tab.note(), ["58 − 23: done. Show me: 4.", "53 − 27: started."])
  for (const [start, tens] of [[101, "0 tens"], [102, "10 tens"]]) {
    await tab.visit(`/?sum=${start}-1`)
    assert.deepEqual(await tab.texts("#column-tens .tally b"), [tens])
  }
})
