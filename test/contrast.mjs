#!/usr/bin/env node
// Looks at the page in forced colors, as a high contrast theme shows it.
import assert from "node:assert/strict"
import { check } from "./support/chromium.mjs"

// Runs in the page. For each control that can be chosen or switched on, this reads from a picture
// whether its ground stands out from the page's, and which of its words and icons are too faint.
async function readControls(png) {
  const bitmap = await createImageBitmap(new Blob([Uint8Array.from(atob(png), it => it.charCodeAt(0))]))
  const pen = new OffscreenCanvas(bitmap.width, bitmap.height).getContext("2d", { willReadFrequently: true })
  pen.drawImage(bitmap, 0, 0)

  const linear = value => value <= 10 ? value / 3294 : ((value / 255 + 0.055) / 1.055) ** 2.4
  const contrast = (a, b) => (Math.max(a, b) + 0.05) / (Math.min(a, b) + 0.05)
  const lights = ({ x, y, width, height }) => {
    const { data } = pen.getImageData(x, y, width, height)
    return Array.from({ length: data.length / 4 }, (_, i) =>
      0.2126 * linear(data[4 * i]) + 0.7152 * linear(data[4 * i + 1]) + 0.0722 * linear(data[4 * i + 2]))
  }

  const commonest = values => [...Map.groupBy(values, it => it).values()].sort((a, b) => b.length - a.length)[0][0]
  const isFaint = part => {
    const contents = new Range()
    contents.selectNodeContents(part)
    const all = lights((part.matches("svg") ? part : contents).getBoundingClientRect())
    const ground = commonest(all)
    return !all.some(light => contrast(light, ground) >= 4.5)
  }

  const screen = document.querySelector("dialog") ?? document.querySelector("main")
  const page = commonest(lights(screen.getBoundingClientRect()))
  return [...screen.querySelectorAll("[aria-pressed]:enabled, label:has(input)")].map(control => {
    const box = control.getBoundingClientRect()
    const ground = commonest(lights({ x: box.x + 4, y: box.y + 10, width: 2, height: box.height - 20 }))
    const parts = [...control.querySelectorAll("b, small, span, button > svg")]
    return {
      name: (control.querySelector("input") ?? control).ariaLabel,
      x: box.x + box.width / 2,
      y: box.y + box.height / 2,
      isOn: control.matches("[aria-pressed=true], :has(:checked)"),
      standsOut: contrast(ground, page) >= 3,
      faint: parts.filter(isFaint).map(part => part.textContent || "its icon"),
    }
  })
}

async function lookAt(tab) {
  await tab.run(() => Promise.all(document.getAnimations().map(it => it.finished)))
  const { data } = await tab.send("Page.captureScreenshot")
  return tab.run(readControls, data)
}

function expectChosen(controls, names) {
  assert.deepEqual({
    on: controls.filter(it => it.isOn).map(it => it.name),
    standingOut: controls.filter(it => it.standsOut).map(it => it.name),
    faint: controls.flatMap(it => it.faint.map(part => `${it.name}: ${part}`)),
  }, { on: names, standingOut: names, faint: [] })
}

// Clicks each control on the screen in turn, and looks while the pointer is still on it.
async function tryEachControl(tab) {
  const controls = await lookAt(tab)
  for (const { name, x, y } of controls) {
    for (const type of ["mouseMoved", "mousePressed", "mouseReleased"]) {
      await tab.send("Input.dispatchMouseEvent", { type, x, y, button: "left", clickCount: 1 })
    }

    const now = await lookAt(tab)
    const names = now.filter(it => it.isOn).map(it => it.name)
    assert(names.includes(name) || name === "Sound", `${name} wasn't chosen`)
    expectChosen(now, names)
  }

  return controls.length
}

for (const theme of ["dark", "light"]) {
  const media = { "forced-colors": "active", "prefers-color-scheme": theme, "prefers-reduced-motion": "reduce" }

  await check(`in a ${theme} theme, New game shows what Start will start`, async browser => {
    const tab = await browser.open({ media })
    for (const label of ["New game", "Narrow Gate", "Cunning"]) await tab.click(label)
    expectChosen(await lookAt(tab), ["Narrow Gate", "Cunning"])
    await tab.run(() => document.querySelector("dialog .primary").focus())
    expectChosen(await lookAt(tab), ["Narrow Gate", "Cunning"])
  })

  await check(`in a ${theme} theme, the picked hauler and the sound can be seen`, async browser => {
    const tab = await browser.open({ media })
    await tab.click("Bruno")
    expectChosen(await lookAt(tab), ["Sound", "Bruno"])
    await tab.click("Sound")
    expectChosen(await lookAt(tab), ["Bruno"])
  })

  await check(`in a ${theme} theme, every control stands out just while it's on, and can be read`, async browser => {
    const blank = await browser.open({ path: "/icon.svg" })
    await blank.run(() => { localStorage.ribbons = JSON.stringify([{ meadow: "path", level: "crafty" }]) })
    const tab = await browser.open({ media })
    await tab.click("New game")
    assert.equal(await tryEachControl(tab), 10)
    await tab.click("Start")
    assert.equal(await tryEachControl(tab), 4)
    await tab.pull("Wren", "Down")
    await tab.click("Marge")
    assert.equal(await tryEachControl(tab), 4)
  })
}
