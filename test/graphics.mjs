#!/usr/bin/env node
// Restarts the browser's graphics process, as a driver's reset does, which wipes every canvas.
import assert from "node:assert/strict"
import { becomes, check, sleep } from "./support/chromium.mjs"

const withGraphics = ["--enable-gpu", "--use-angle=swiftshader", "--enable-unsafe-swiftshader", "--ignore-gpu-blocklist"]

// With less motion, everyone stands still, so two pictures can be compared.
const openStill = browser => browser.open({ media: { "prefers-reduced-motion": "reduce" } })

// The meadow's red, green and blue, a few pixels to a cell. Reading the canvas itself would make
// the browser move it off the GPU, so this reads a copy.
function picture(tab) {
  return tab.run(async () => {
    for (let frame = 0; frame < 3; frame++) await new Promise(requestAnimationFrame)
    const pen = new OffscreenCanvas(85, 62).getContext("2d", { willReadFrequently: true })
    pen.imageSmoothingQuality = "high"
    pen.drawImage(document.querySelector("canvas"), 0, 0, 85, 62)
    return [...pen.getImageData(0, 0, 85, 62).data]
  })
}

async function expectPicture(tab, expected) {
  const wrong = (await picture(tab)).filter((value, i) => Math.abs(value - expected[i]) > 8)
  assert.equal(wrong.length, 0, `${wrong.length} of the picture's ${expected.length} values are wrong`)
}

async function resetGraphics(browser, tab, meanwhile = () => {}) {
  await tab.run(() => {
    globalThis.isRestored = false
    document.querySelector("canvas").oncontextrestored = () => { globalThis.isRestored = true }
  })
  await browser.send("Browser.crashGpuProcess")
  await meanwhile()
  await becomes(() => tab.run(() => globalThis.isRestored), true)
  await sleep(1000)
}

await check("the puddle game looks the same with a reset after its first move", async browser => {
  const tab = await openStill(browser)
  const play = async interruption => {
    await tab.start("Frozen Puddle", "A friend")
    await tab.pull("Wren", "Down")
    await interruption()
    for (const hauler of ["Marge", "Pip"]) await tab.pull(hauler, "Down")
    await becomes(() => tab.texts(".share b"), ["21", "2"])
  }

  await play(() => {})
  const expected = await picture(tab)
  await play(() => resetGraphics(browser, tab))
  await expectPicture(tab, expected)
}, withGraphics)

// Each of these gets the page ready, and then does something while the graphics are away.
const situations = [
  ["in a puzzle", async tab => { for (const label of ["Puzzles", "Snap!"]) await tab.click(label) }],
  ["in a tall window, with a move in view", async tab => {
    await tab.resize(360, 640)
    await tab.click("Next move")
  }],
  ["while the window changes its shape and back", () => {}, async tab => {
    await tab.resize(360, 640)
    await sleep(100)
    await tab.resize(1000, 700)
  }],
  ["while the tab has no frames", () => {}, async tab => {
    await tab.send("Page.setWebLifecycleState", { state: "frozen" })
    await sleep(1500)
    await tab.send("Page.setWebLifecycleState", { state: "active" })
    await tab.send("Emulation.setFocusEmulationEnabled", { enabled: true })
  }],
]

for (const [title, prepare, meanwhile] of situations) {
  await check(`one reset after another leaves the picture as it was, ${title}`, async browser => {
    const tab = await openStill(browser)
    await prepare(tab)
    const expected = await picture(tab)
    for (let reset = 0; reset < 2; reset++) {
      await resetGraphics(browser, tab, () => meanwhile?.(tab))
      await expectPicture(tab, expected)
    }
  }, withGraphics)
}
