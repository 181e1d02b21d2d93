#!/usr/bin/env node
// With forced colors on, as in a Windows contrast theme.
import assert from "node:assert/strict"
import { button, inChromium, labeled } from "./support/chromium.mjs"

// Runs in the page. For the words and strokes in these elements, it gives the contrast, from 1 to
// 21, with what's behind them, and that backdrop's color.
function inksIn(selector) {
  const over = (back, color) => {
    const [red, green, blue, alpha = 1] = color.match(/[\d.]+/g).map(Number)
    return [red, green, blue].map((part, at) => part * alpha + back[at] * (1 - alpha))
  }

  const behind = element => element
    ? over(behind(element.parentElement), getComputedStyle(element).backgroundColor)
    : [255, 255, 255]

  const brightness = color => color
    .map(part => part / 255)
    .map(part => part <= 0.04045 ? part / 12.92 : ((part + 0.055) / 1.055) ** 2.4)
    .reduce((sum, part, at) => sum + part * [0.2126, 0.7152, 0.0722][at], 0.05)

  function ink(name, element, color) {
    const back = behind(element)
    const ratio = brightness(over(back, color)) / brightness(back)
    return { name, back, contrast: Math.max(ratio, 1 / ratio) }
  }

  for (const animation of document.getAnimations()) animation.finish()
  return [...document.querySelectorAll(selector)].flatMap(element => [
    ...[...element.childNodes]
      .filter(node => node instanceof Text && node.data.trim())
      .map(words => ink(words.data, element, getComputedStyle(element).color)),
    ...element.matches(".crossed")
      ? [ink("a stroke", element, getComputedStyle(element, "::after").backgroundColor)]
      : [],
  ])
}

const pointAt = async (tab, selector) => tab.mouse("mouseMoved", await tab.middleOf(selector))

async function openIn(theme, open, address) {
  const tab = await open(address)
  await tab.send("Emulation.setEmulatedMedia", {
    features: [{ name: "forced-colors", value: "active" }, { name: "prefers-color-scheme", value: theme }],
  })
  return tab
}

for (const theme of ["light", "dark"]) {
  inChromium(`in a ${theme} theme, the open sum is as clear as the other, and stands out`, async open => {
    const tab = await openIn(theme, open, "/?set=403-168_53-27")
    for (const state of ["not started", "started", "done"]) {
      while ((await tab.texts("#sum-403-168 small"))[0] !== state) await tab.click(".coach .primary")
      for (const mouseOn of ["#sum-403-168", "#sum-53-27", "h1"]) {
        await pointAt(tab, mouseOn)
        const inks = await tab.run(inksIn, "#sum-403-168 *")
        const [other] = await tab.run(inksIn, "#sum-53-27 b")
        assert.deepEqual(inks.map(ink => ink.name), ["403 − 168", state])
        for (const { name, back, contrast } of inks) {
          assert.ok(contrast > other.contrast - 0.1, `${name} has a contrast of ${contrast}`)
          assert.notDeepEqual(back, other.back)
        }
      }
    }
  })

  inChromium(`in a ${theme} theme, a crossed-out number and its stroke can be seen`, async open => {
    const tab = await openIn(theme, open, "/?set=403-168_53-27")
    await tab.click(labeled("Cross out 4 hundreds"))
    for (const mouseOn of [".crossed", "h1"]) {
      await pointAt(tab, mouseOn)
      const [four, stroke] = await tab.run(inksIn, ".crossed")
      const [zero] = await tab.run(inksIn, labeled("Cross out 0 tens"))
      assert.ok(four.contrast > zero.contrast - 0.1, `the 4 has a contrast of ${four.contrast}`)
      assert.ok(stroke.contrast >= 7, `its stroke has a contrast of ${stroke.contrast}`)
    }
  })
}

for (const theme of ["light", "dark"]) {
  inChromium(`in a ${theme} theme, everything can be read, wherever the mouse is`, async open => {
    const tab = await openIn(theme, open, "/?set=403-168_53-27_7-7")

    async function sweep(part) {
      const buttons = await tab.run(part => document.querySelectorAll(`${part} button`).length, part)
      for (let nth = 0; nth < buttons; nth++) {
        await tab.mouse("mouseMoved", await tab.middleOf(`${part} button`, nth))
        const inks = await tab.run(inksIn, `${part} :not(:disabled, :disabled *, svg *)`)
        assert.ok(inks.length > 0)
        const faint = inks.filter(ink => ink.contrast < 7).map(ink => ink.name)
        assert.deepEqual(faint, [])
      }
    }

    // Every kind of mark, with a hint showing.
    for (const label of ["Break 1 hundred", "Take 1 ten", "Cross out 0 tens"]) await tab.click(labeled(label))
    await tab.press("1", "0")
    for (const label of ["Cross out 10 tens", "Cross out 4 hundreds"]) await tab.click(labeled(label))
    await tab.click(labeled("6 tens to take away: add a little 1"))
    await tab.click(button("Hint"))
    await sweep("main")
    for (const opener of ["Note for the teacher", "New sum", "How it works"]) {
      await tab.click(button(opener))
      await sweep("dialog")
      await tab.click(labeled("Close"))
    }
  })
}
