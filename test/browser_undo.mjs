#!/usr/bin/env node
// The browser has an undo and redo of its own, with one list of edits for all the page's fields.
import assert from "node:assert/strict"
import { button, inChromium, labeled } from "./support/chromium.mjs"

// Picks Undo or Redo from the Edit menu, which presses no key that the page knows.
async function pick(tab, command) {
  await tab.send("Input.dispatchKeyEvent", { type: "rawKeyDown", commands: [command] })
  await tab.drawn()
}

async function pressUndoKey(tab) {
  const key = { key: "z", code: "KeyZ", windowsVirtualKeyCode: 90, modifiers: 2 }
  for (const type of ["rawKeyDown", "keyUp"]) await tab.send("Input.dispatchKeyEvent", { type, ...key })
  await tab.drawn()
}

// What's in the paper's fields, what's saved, and what has the focus.
const stateOf = tab => tab.run(() => [
  [...document.querySelectorAll(".paper input")].map(field => field.value),
  localStorage.getItem("place-blocks"),
  document.activeElement.cloneNode().outerHTML,
])

// Leaves a right answer, with a wrong 7 among the browser's edits.
async function withAnswer(open) {
  const tab = await open("/?set=53-27")
  await tab.click(labeled("Answer: ones"))
  await tab.press("7")
  await tab.run(() => document.activeElement.select())
  await tab.press("6")
  await tab.click(labeled("Answer: tens"))
  await tab.press("2")
  return tab
}

for (const [where, clicks, keys = []] of [
  ["at rest", []],
  ["in an answer box", [labeled("Answer: ones")]],
  ["in a half-typed number", [labeled("Cross out 3 ones")], ["1"]],
  ["on a button", [labeled("Break 1 ten")]],
  ["on nothing", ["h1"]],
  ["in a dialog", [button("Note for the teacher")]],
  ["in a dialog's text box", [button("New sum"), "dialog input"]],
]) {
  inChromium(`the Edit menu changes nothing with the focus ${where}`, async open => {
    const tab = await withAnswer(open)
    for (const target of clicks) await tab.click(target)
    await tab.press(...keys)
    const before = await stateOf(tab)
    for (const command of [...Array(5).fill("undo"), ...Array(5).fill("redo")]) {
      await pick(tab, command)
      assert.deepEqual(await stateOf(tab), before)
    }
  })
}

inChromium("a dialog's text box keeps its own undo, which stops short of the paper", async open => {
  const tab = await withAnswer(open)
  const typed = () => tab.run(() => document.querySelector("dialog input").value)
  for (const target of [button("New sum"), "dialog input"]) await tab.click(target)
  const before = await stateOf(tab)
  await tab.press("4", "2")
  await pressUndoKey(tab)
  assert.equal(await typed(), "")
  await pick(tab, "redo")
  assert.equal(await typed(), "42")
  for (let press = 0; press < 5; press++) await pressUndoKey(tab)
  assert.deepEqual(await stateOf(tab), before)
  await tab.press("9")
  assert.equal(await typed(), "9")
})

// A script's undo stands in for a browser that gives no warning of one.
inChromium("an undo that can't be refused leaves the paper as it was", async open => {
  const tab = await withAnswer(open)
  const [fields, saved] = await stateOf(tab)
  for (const command of ["undo", "undo", "undo", "redo", "redo", "redo"]) {
    await tab.run(command => document.execCommand(command), command)
    await tab.drawn()
    assert.deepEqual((await stateOf(tab)).slice(0, 2), [fields, saved])
  }
})
