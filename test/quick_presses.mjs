#!/usr/bin/env node
// Presses that come while the blocks are still moving.
import assert from "node:assert/strict"
import { setTimeout as sleep } from "node:timers/promises"
import { inChromium, labeled } from "./support/chromium.mjs"

const laptop = {
  name: "laptop",
  size: [1366, 650],
  down: (tab, point) => tab.mouse("mousePressed", point),
  up: (tab, point) => tab.mouse("mouseReleased", point),
}

const phone = {
  name: "phone",
  size: [390, 664],
  down: (tab, at) => tab.send("Input.dispatchTouchEvent", { type: "touchStart", touchPoints: [at] }),
  up: tab => tab.send("Input.dispatchTouchEvent", { type: "touchEnd", touchPoints: [] }),
}

async function openOn(device, open, address) {
  const tab = await open(address)
  await tab.resize(...device.size)
  await tab.send("Emulation.setTouchEmulationEnabled", { enabled: device === phone })
  await tab.drawn()
  return tab
}

// Presses one spot every 160 ms, for 60 ms. Like a hand, it doesn't wait for the page.
async function drum(device, tab, selector, times) {
  const point = await tab.middleOf(selector)
  const sent = []
  for (let press = 0; press < times; press++) {
    sent.push(device.down(tab, point))
    await sleep(60)
    sent.push(device.up(tab, point))
    await sleep(100)
  }

  await Promise.all(sent)
  await tab.drawn()
}

for (const device of [laptop, phone]) {
  inChromium(`on a ${device.name}, each quick press of Take or a tray counts`, async open => {
    const tab = await openOn(device, open, "/?sum=999-168")
    await drum(device, tab, labeled("Take 1 ten"), 6)
    assert.deepEqual(await tab.texts("#taken-tens"), ["6 of 6 taken"])
    await drum(device, tab, labeled("Take 1 one"), 8)
    assert.deepEqual(await tab.texts("#taken-ones"), ["8 of 8 taken"])
    await drum(device, tab, "#tray-tens", 3)
    assert.deepEqual(await tab.texts("#taken-tens"), ["3 of 6 taken"])
  })
}

// Runs in the page. It presses a control and steps through the animations that follow. At each step,
// every point of the window has to belong to the same control as it does when they're over.
async function watchPress(selector) {
  function controls() {
    const found = new Map()
    for (let x = 0; x < innerWidth; x += 16) {
      for (let y = 0; y < innerHeight; y += 16) {
        found.set(`${x}, ${y}`, document.elementFromPoint(x, y)?.closest("button, input, .blocks"))
      }
    }
    return found
  }

  document.querySelector(selector).click()
  await new Promise(requestAnimationFrame)
  const animations = document.getAnimations()
  const moments = [0, 0.1, 0.25, 0.5, 0.75].map(share => {
    for (const it of animations) {
      it.pause()
      it.currentTime = share * it.effect.getComputedTiming().endTime
    }
    return controls()
  })

  const moving = animations.filter(it => it.effect.target.matches(".block, .slot")).length
  for (const it of animations) it.finish()
  const stolen = [...controls()].filter(([at, control]) => moments.some(then => then.get(at) !== control))
  return { moving, stolen: stolen.map(([at]) => at) }
}

for (const device of [laptop, phone]) {
  inChromium(`on a ${device.name}, the blocks move, and nothing that moves takes a press`, async open => {
    const tab = await openOn(device, open, "/?set=9999-8888")
    const moves = [
      ...["thousand", "hundred", "ten", "one"].flatMap(it => [`Take 1 ${it}`, `Put back 1 ${it}`]),
      ...["Break 1 thousand", "Join 10 hundreds", "Break 1 hundred", "Join 10 tens"],
      ...["Break 1 ten", "Join 10 ones"],
    ]

    for (const label of [...moves, "Cross out 9 tens"]) {
      const { moving, stolen } = await tab.run(watchPress, labeled(label))
      assert.equal(moving > 0, moves.includes(label), label)
      assert.equal(stolen.length, 0, `after ${label}, a press at ${stolen[0]} would go astray`)
    }
  })
}
