#!/usr/bin/env node
// Looks at the scoreboard's type and icon as the light fades.
import { becomes, check } from "./support/chromium.mjs"

// The game is still going on after three times through these.
const cycle = ["wren north", "otto west", "pip east", "dot west", "wren east", "otto north", "pip north", "dot north"]
const moves = [...cycle, ...cycle, ...cycle]

// Runs in the page. The sun's drawing has a whole circle, and the setting sun's has a horizon.
function readRound() {
  const round = document.querySelector(".round")
  const { color, fontWeight } = getComputedStyle(round)
  const drawing = round.querySelector("path").getAttribute("d")
  const icon = drawing.includes("M22 22H2") ? "setting sun" : drawing.startsWith("M8 12a4 4") ? "sun" : drawing
  return { text: round.textContent.trim(), color, fontWeight, icon }
}

const looks = [
  [23, { text: "Round 12 of 15", color: "rgb(109, 92, 71)", fontWeight: "400", icon: "sun" }],
  [24, { text: "Round 13 of 15", color: "rgb(165, 64, 11)", fontWeight: "700", icon: "setting sun" }],
]

for (const [turns, look] of looks) {
  await check(`after ${turns} turns, the scoreboard has a ${look.icon}`, async browser => {
    const tab = await browser.openSaved({ moves: moves.slice(0, turns) })
    await becomes(() => tab.run(readRound), look)
  })
}
