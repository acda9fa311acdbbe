// Frozen Puddle, played on the page.
import test_tabs { BrowserTab, becomes_true, css, wait }
import ./playing {
  advice, crumb_map, open_page, pick_puzzle, pull, score, settle, start_game, totals, try_move,
}
import ./rules/contest { Contest }
import ./rules/game { Move, aim }
import ./rules/opponent { Level }

with test_tabs

fn open_puddle(moves: List<Move> = [], rival: Level? = none) -> BrowserTab {
  open_page(Contest { meadow: :puddle, rival, moves })
}

// Makes a move, and expects the same sums, story and score of its preview and of the heave.
fn expect_heave(tab: BrowserTab, hauler: Str, way: Str, sums: [Text], story: Str, leaves: Str) {
  try_move(tab, hauler, way)
  expect totals(tab) == sums and advice(tab) == "{story} The score would be {leaves}."
  tab.press("enter")
  settle()
  expect tab.texts(css(".story li"))[0] == story and score(tab) == leaves
}

test "a skid is one heave, which outlasts a reload and is taken back by one Undo" {
  set_time_limit(120s)
  tab = open_page()
  start_game(tab, "Frozen Puddle")
  expect score(tab) == "12 to 11"
  expect_heave(
    tab,
    "1",
    "right",
    ["10 right", "0", "0"],
    "Bruno pulls right. The crumb skids two cells toward Poppy.",
    "0 to 23",
  )
  skidded: List<Text> = [".......#..", ".....###..", ".....####.", "......###."]
  expect crumb_map(tab, 2, 5) == skidded and tab.is_visible("Poppy's turn")

  tab.reload()
  settle()
  expect tab.texts(css(".matchup")) == ["Frozen Puddle, against a friend"]
  expect crumb_map(tab, 2, 5) == skidded and score(tab) == "0 to 23"

  tab.click("Undo")
  wait(400ms)
  expect crumb_map(tab, 2, 5) == [".....#....", "...###....", "...####...", "....###..."]
  expect score(tab) == "12 to 11" and tab.is_disabled("Undo")
}

test "the sums say what pull makes it skid, at its present weight" {
  expect open_puddle().texts(css(".needs")) == [
    "At a weight of 23, a twist of 10 turns it. Failing that, a pull of 2 slides it. "
      + "A pull of 8 makes it skid two cells.",
  ]

  // It skids up to the wall, and then its tip breaks off.
  tab = open_puddle([aim(:wren, :north), aim(:marge, :north), aim(:bruno, :north)])
  expect tab.texts(css(".needs")) == [
    "At a weight of 21, a twist of 9 turns it. Failing that, a pull of 2 slides it. "
      + "A pull of 7 makes it skid two cells.",
  ]
}

test "a puzzle that's opened from the ice has no skids" {
  tab = open_puddle()
  pick_puzzle(tab, "Swing It In")
  expect not tab.has_text(css(".sums"), "skid")
  tab.click("Back to game")
  expect tab.has_text(css(".sums"), "skid")
}

test "New game lists it last and tells of the skid, and so does How to play" {
  tab = open_page()
  tab.click("New game")
  expect tab.texts(css(".meadows b")).last() == "Frozen Puddle"
  expect tab.texts(css(".meadows small"))[4] == "Pull hard together, and it skids two cells."
  tab.click("Cancel")
  tab.click("How to play")
  expect tab.has_text(css(".help"), "a third of the crumb's weight or more skids two cells.")
}

test "a pull of 8 is just enough" {
  tab = open_puddle()
  expect_heave(
    tab,
    "3",
    "down",
    ["2 right", "2 down", "4 ↺"],
    "Pip pulls down. The crumb slides toward Poppy.",
    "4 to 19",
  )
  expect_heave(
    tab,
    "1",
    "left",
    ["8 left", "2 down", "4 ↺"],
    "Marge pulls left. The crumb skids two cells toward Bluebell.",
    "20 to 3",
  )
}

test "a pull of 7 is just short" {
  tab = open_puddle([aim(:wren, :south)])
  expect score(tab) == "4 to 19"
  expect_heave(
    tab,
    "1",
    "left",
    ["7 left", "3 down", "3 ↺"],
    "Marge pulls left. The crumb slides toward Bluebell.",
    "12 to 11",
  )
}

test "it skids sideways too" {
  tab = open_puddle([aim(:wren, :north)])
  expect score(tab) == "4 to 19"
  expect_heave(
    tab,
    "1",
    "up",
    ["2 left", "8 up", "6 ↺"],
    "Marge pulls up. The crumb skids two cells up.",
    "4 to 19",
  )
  expect crumb_map(tab, 0, 3) == ["......#...", "....###...", "....####..", ".....###.."]
}

test "twist comes first, and a turn is still a quarter round the raisin" {
  tab = open_puddle([aim(:wren, :south)])
  expect_heave(
    tab,
    "1",
    "down",
    ["2 left", "8 down", "12 ↻"],
    "Marge pulls down. The crumb turns clockwise.",
    "5 to 18",
  )
  expect crumb_map(tab, 3, 6) == [".....##...", "....###...", "....####..", "....##...."]
}

test "two skids reach Poppy's barnyard in the first round" {
  tab = open_puddle([aim(:bruno, :east)])
  pull(tab, "3", "up")
  settle()
  expect tab.texts(css(".story li"))[0]
    == "Dot pulls up. The crumb skids two cells toward Poppy. It reaches Poppy's barnyard!"
  expect tab.is_visible("Poppy wins!") and score(tab) == "0 to 23"
  expect tab.texts(css(".round")) == ["Round 1 of 15"]
}

test "a rival answers Bruno's pull toward Poppy with a skid that wins" {
  set_time_limit(120s)
  tab = open_puddle(rival: each(Level.hasty, Level.crafty, Level.cunning))
  pull(tab, "1", "right")
  expect becomes_true(10s, () => tab.is_visible("Poppy wins!"))
  expect tab.texts(css(".story li"))[0].contains("The crumb skids two cells toward Poppy.")
}

test "Hint finds a skid that wins, and the ribbon is Frozen Puddle's" {
  set_time_limit(120s)
  moves: List<Move> = [
    aim(:wren, :south), aim(:marge, :south), aim(:pip, :south), aim(:otto, :east),
  ]
  tab = open_puddle(moves, rival: :dozy)
  tab.click("Hint")
  expect becomes_true(5s, () => tab.is_visible("Heave to confirm"))
  expect advice(tab).contains("skids two cells toward Bluebell. It reaches Bluebell's barnyard!")
  tab.click("Heave!")
  settle()
  tab.click("New game")
  expect tab.texts(css(".ribbon")) == ["Beat Dozy"]
  expect tab.count(css(".choice:has(.ribbon)"), showing: "Frozen Puddle") == 1
}

test "on Picnic Lawn, the same pull still slides it one cell" {
  tab = open_page()
  expect_heave(
    tab,
    "1",
    "right",
    ["10 right", "0", "0"],
    "Bruno pulls right. The crumb slides toward Poppy.",
    "4 to 19",
  )
  expect not tab.has_text(css(".sums"), "skid")
}
