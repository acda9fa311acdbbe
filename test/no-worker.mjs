#!/usr/bin/env node
// Plays on a site that has lost the worker's script, so that the page has to search by itself.
import assert from "node:assert/strict"
import { becomes, check, withhold } from "./support/chromium.mjs"

let refusals = 0
withhold(path => {
  const isWorker = path.includes("/worker")
  if (isWorker) refusals++
  return isWorker
})

await check("a rival, a puzzle's hint and its answer all come without the worker", async browser => {
  const tab = await browser.openSaved({ rival: "crafty", moves: ["wren south", "marge west", "bruno north"] })
  await becomes(() => tab.texts(".story li:first-child"), ["Dot pulls left. The crumb turns clockwise."])
  assert.ok(refusals > 0, "the page never asked for the worker's script")

  for (const label of ["Puzzles", "Snap!", "Hint"]) await tab.click(label)
  await becomes(() => tab.texts(".prompt h2 small"), ["Heave to confirm"])
  assert.match((await tab.texts(".prompt [role=status] p"))[0], /^Wren pulls left\./)
  await tab.click("Heave!")
  await becomes(() => tab.texts(".round"), ["Move 2 of 2"])
})
