#!/usr/bin/env node
// Presses that come while the blocks are still moving.
import assert from "node:assert/strict"
import { setTimeout as sleep } from "node:timers/promises"
import { inChromium, labeled } from "./support/chromium.mjs"

const laptop = {
  name: "laptop",
  size: [1366, 650],
  down: (tab, point) => tab.mouse("mousePressed", point),
  up: (tab, point) => tab.mouse("mouseReleased", point),
}

const phone = {
  name: "phone",
  size: [390, 664],
  down: (tab, at) => tab.send("Input.dispatchTouchEvent", { type: "touchStart", touchPoints: [at] }),
  up: tab => tab.send("Input.dispatchTouchEvent", { type: "touchEnd", touchPoints: [] }),
}

async function openOn(device, open, address) {
  const tab = await open(address)
  await tab.resize(...device.size)
  await tab.send("Emulation.setTouchEmulationEnabled", { enabled: device === phone })
  await tab.drawn()
  return tab
}

// Presses one spot every 160 ms, for 60 ms. Like a hand, it doesn't wait for the page.
async function drum(device, tab, selector, times) {
  const point = await tab.middleOf(selector)
  const sent = []
  for (let press = 0; press < times; press++) {
    sent.push(device.down(tab, point))
    await sleep(60)
    sent.push(device.up(tab, point))
    await sleep(100)
  }

  await Promise.all(sent)
  await tab.drawn()
}

for (const device of [laptop, phone]) {
  inChromium(`on a ${device.name}, each quick press of Take or a tray counts`, async open => {
    const tab = await openOn(device, open, "/?sum=999-168")
    await drum(device, tab, labeled("Take 1 ten"), 6)
    assert.deepEqual(await tab.texts("#taken-tens"), ["6 of 6 taken"])
    await drum(device, tab, labeled("Take 1 one"), 8)
    assert.deepEqual(await tab.texts("#taken-ones"), ["8 of 8 taken"])
    await drum(device, tab, "#tray-tens", 3)
    assert.deepEqual(await tab.texts("#taken-tens"), ["3 of 6 taken"])
  })
}
