#!/usr/bin/env node
// The parent looks at another page, and comes back.
import assert from "node:assert/strict"
import { button, inChromium, labeled } from "./support/chromium.mjs"

// Opens another page, takes some steps there, and goes Back to the page that the browser has cached.
async function detour(tab, address, steps = () => {}) {
  await tab.run(() => { window.wasCached = true })
  await tab.visit(address)
  await steps()
  await tab.run(() => history.back())
  await tab.until(() => window.wasCached)
  await tab.drawn()
}

inChromium("a cached page catches up with the work that was done since", async open => {
  const tab = await open("/?set=53-27")
  await detour(tab, "/?sum=53-27", () => tab.click(labeled("Break 1 ten")))
  await tab.click(labeled("Take 1 one"))
  assert.deepEqual(await tab.texts("#column-ones .tally b"), ["12 ones"])
  assert.deepEqual(await tab.note(), ["53 − 27: started."])
})

inChromium("after Back to a cached set, a new sum doesn't drop a finished one", async open => {
  const tab = await open("/?set=58-23_53-27")
  await tab.click(button("Hint"))
  for (let press = 0; press < 4; press++) await tab.click(button("Show me"))
  for (let start = 101; start <= 129; start++) {
    await tab.visit(`/?sum=${start}-1`)
    await tab.click(labeled("Break 1 hundred"))
  }

  await tab.visit("/?set=58-23_53-27")
  await detour(tab, "/?set=7-7")
  await tab.click(labeled("Break 1 ten"))
  assert.deepEqual(await tab.texts(".summary"), ["1 of 2 done"])
  assert.deepEqual(await tab.note(), ["58 − 23: done. Show me: 4.", "53 − 27: started."])
  for (const [start, tens] of [[101, "0 tens"], [102, "10 tens"]]) {
    await tab.visit(`/?sum=${start}-1`)
    assert.deepEqual(await tab.texts("#column-tens .tally b"), [tens])
  }
})

// Goes to another tab, takes some steps there, and comes back.
async function lookAway(open, tab, address = "/", steps = () => {}) {
  const other = await open(address)
  await tab.until(() => !document.hasFocus())
  await steps(other)
  await tab.send("Page.bringToFront")
  await tab.until(() => document.hasFocus())
  await tab.drawn()
}

for (const [sum, block, crossed, place, second] of [
  ["53-27", "ten", "3", "ones", "3"],
  ["325-168", "hundred", "2", "tens", "2"],
]) {
  inChromium(`on ${sum}, a top number is typed on after a look at another tab`, async open => {
    const tab = await open(`/?set=${sum}`)
    await tab.click(labeled(`Break 1 ${block}`))
    await tab.click(labeled(`Cross out ${crossed} ${place}`))
    await tab.press("1")
    await lookAway(open, tab)
    await tab.press(second)
    assert.deepEqual(await tab.texts(`#written-${place} button.penciled`), [`1${second}`])
    assert.deepEqual(await tab.texts(`#written-${place} .tag`), ["A"])
    assert.deepEqual(await tab.note(), [`${sum.replace("-", " − ")}: started.`])
    await tab.click(button("Undo"))
    assert.deepEqual(await tab.texts(`#written-${place} .tag`), ["A"])
    assert.equal(await tab.run(id => document.getElementById(id).value, `rewrite-${place}`), "")
  })
}

for (const [key, slips] of [["Enter", " Slips: answer digit."], ["6", ""]]) {
  inChromium(`a wrong digit waits for ${key} through a look at another tab`, async open => {
    const tab = await open("/?set=53-27")
    await tab.click(labeled("Answer: ones"))
    await tab.press("7")
    await lookAway(open, tab)
    assert.equal(await tab.cursor(), "Answer: ones")
    await tab.run(() => document.activeElement.select())
    await tab.press(key)
    assert.deepEqual(await tab.note(), [`53 − 27: started.${slips}`])
  })
}

for (const [change, slips] of [["Take 1 one", " Slips: answer digit."], ["Answer: ones", ""]]) {
  inChromium(`a digit is judged only if it's still the one typed, after ${change}`, async open => {
    const tab = await open("/?set=53-27")
    await tab.click(labeled("Answer: ones"))
    await tab.press("7")
    await lookAway(open, tab, "/?set=53-27", async other => {
      await other.click(labeled(change))
      await other.press("1")
    })
    assert.deepEqual(await tab.note(), [`53 − 27: started.${slips}`])
  })
}
