#!/usr/bin/env node
// Kills the browser, and opens the page again.
import assert from "node:assert/strict"
import { becomes, check, sleep } from "./support/chromium.mjs"

const standing = tab => tab.texts(".matchup, .share b, .prompt h2")

async function crashSoon(browser) {
  await sleep(3000)
  await browser.kill()
  browser.start()
}

await check("the last move outlasts a crash", async browser => {
  const before = await browser.open()
  await before.start("Frozen Puddle", "A friend")
  for (const hauler of ["Wren", "Marge"]) await before.pull(hauler, "Down")

  // Chromium writes a site's texts to disk five seconds after the first change, and then seldom.
  await sleep(5000)
  await before.pull("Pip", "Down")
  await crashSoon(browser)
  const tab = await browser.open()
  await becomes(() => standing(tab), ["Frozen Puddle, against a friend", "21", "2", "Poppy's turn"])
})

await check("a win, its ribbon and a star outlast a crash", async browser => {
  const moves = ["wren south", "marge south", "pip south", "otto east"]
  const before = await browser.openSaved({ meadow: "puddle", rival: "dozy", moves })
  for (const label of ["Puzzles", "On the Doorstep"]) await before.click(label)
  await before.pull("Bruno", "Left")
  for (const label of ["Back to game", "Hint"]) await before.click(label)
  await becomes(() => before.texts(".prompt h2 small"), ["Heave to confirm"])
  await before.click("Heave!")
  await crashSoon(browser)

  const tab = await browser.open()
  await becomes(() => tab.texts(".matchup, .prompt h2"), ["Frozen Puddle, against Dozy", "You win!"])
  await tab.click("New game")
  await becomes(() => tab.texts(".choice:has(.ribbon) :is(b, .ribbon)"), ["Frozen Puddle", "Beat Dozy"])
  for (const label of ["Cancel", "Puzzles"]) await tab.click(label)
  await becomes(() => tab.texts(".puzzles li:has(.star) b"), ["On the Doorstep"])
})

// Keeps all of the site's databases busy, as a slow disk would, until `isReleased` is set.
async function holdDatabases() {
  for (const { name } of await indexedDB.databases()) {
    const database = await new Promise(resolve => {
      indexedDB.open(name).onsuccess = event => resolve(event.target.result)
    })
    const stores = [...database.objectStoreNames]
    const store = database.transaction(stores, "readwrite").objectStore(stores[0])
    const keepBusy = () => { if (!globalThis.isReleased) store.count().onsuccess = keepBusy }
    keepBusy()
  }
}

await check("a game that's slow to come back doesn't replace one that was started meanwhile", async browser => {
  const before = await browser.open()
  await before.start("Frozen Puddle", "A friend")
  await crashSoon(browser)
  const blank = await browser.open({ path: "/icon.svg" })
  await blank.run(holdDatabases)
  const tab = await browser.open()
  await tab.start("Garden Path", "Crafty")
  await blank.run(() => { globalThis.isReleased = true })
  await sleep(2000)

  const started = ["Garden Path, against Crafty", "13", "12", "Your turn, Bluebell"]
  assert.deepEqual(await standing(tab), started)
  assert.deepEqual(await standing(await browser.open()), started)
})
