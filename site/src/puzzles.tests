import test_tabs { BrowserTab, css, wait }
import ./playing {
  advice, click, comes_to, crumb_map, follow_hints, open_page, pick_puzzle, pull, settle, tap,
}

with test_tabs

fn page_at(title: Str) -> BrowserTab {
  tab = open_page()
  pick_puzzle(tab, title)
  tab
}

test "the list has all twelve, each with its name, its length and its clue" {
  tab = open_page()
  tab.click("Puzzles")
  expect tab.texts(css(".puzzles li b")) == Puzzle.all.map(it => "{it.title}")
  expect tab.texts(css(".clue")) == Puzzle.all.map(it => "{it.clue}")
  lengths = tab.texts(css(".puzzles small"))
  expect lengths[0] == "1 move, Garden Path" and lengths[11] == "3 moves, The Rockery"
  tab.click("Close")
  expect tab.is_visible("Round 1 of 15") and not tab.is_visible("Back to game")
}

test "a puzzle of one move is solved by either of Bruno's, by mouse or by finger" {
  set_time_limit(120s)
  (x, y) = each((2.4, 6.0), (0.45, 5.0))
  tab = page_at("On the Doorstep")
  expect tab.texts(css(".round")) == ["Move 1 of 1"] and tab.is_visible("Your turn, Bluebell")
  expect advice(tab) == "On the Doorstep {Puzzle.doorstep.clue}"
  expect tab.has_text("Wren", "resting") and tab.is_disabled("Undo")
  if each(false, true) {
    tap(tab, 3.0, 6.0)
    for _ in 0..2 { tap(tab, x, y) }
  } else {
    click(tab, 3.0, 6.0)
    click(tab, x, y)
  }

  expect tab.count(css(".ending")) == 0
  settle()
  expect tab.is_visible("Puzzle solved!") and tab.texts(css(".round")) == ["Move 1 of 1"]
  expect tab.texts(css(".share")) == ["Bluebell 25", "Poppy 0"]
  expect tab.texts(css(".ending button")) == ["Next puzzle", "Try again"]
}

test "a last move that misses fails with no answer, and can be undone" {
  tab = page_at("On the Doorstep")
  pull(tab, "3", "left")
  wait(6s)
  expect tab.is_visible("Puzzle failed") and tab.texts(css(".round")) == ["Move 1 of 1"]
  expect tab.texts(css(".ending button")) == ["Try again", "Undo"]

  // Nor can Poppy's move be made by hand.
  for key in ["h", "n", "1", "up", "enter"] { tab.press(key) }
  settle()
  expect tab.texts(css(".story li")) == ["Pip pulls left. The crumb slides down."]

  tab.click("Undo")
  pull(tab, "1", "left")
  expect comes_to(tab, "Puzzle solved!")
}

test "in a puzzle of two moves, Hint shows the one way, and Poppy answers it" {
  tab = page_at("Snap!")
  wait(400ms)
  expect tab.texts(css(".matchup")) == ["Narrow Gate, puzzle “Snap!”"]
  expect crumb_map(tab, 2, 4) == ["##........", ".###......", "###......."]
  tab.click("Hint")
  expect comes_to(tab, "Heave to confirm")
  expect advice(tab).starts_with(
    "Wren pulls left. The crumb tries to slide toward Bluebell, and 1 of its weight breaks off."
  )

  tab.click("Heave!")
  expect comes_to(tab, "Poppy's turn") and tab.texts(css(".round")) == ["Move 1 of 2"]
  expect comes_to(tab, "Move 2 of 2") and tab.count(css(".story li")) == 2
  tab.click("Hint")
  expect comes_to(tab, "Heave to confirm")
  tab.click("Heave!")
  expect comes_to(tab, "Puzzle solved!") and tab.texts(css(".round")) == ["Move 2 of 2"]
}

test "after a mistake, Hint suggests Undo, which goes back to the start and no further" {
  tab = page_at("Snap!")
  start = tab.screen()
  pull(tab, "1", "up")
  expect comes_to(tab, "Move 2 of 2")
  tab.click("Next move")
  tab.click("Hint")
  expect comes_to(tab, "It can't be solved from here in the moves that are left. Try Undo.")
  for _ in 0..2 {
    tab.press("u")
    settle()
    expect tab.screen() == start
  }
}

test "Undo works during your heave, Poppy's thinking, and Poppy's heave in a puzzle" {
  set_time_limit(120s)
  tab = page_at("Snap!")
  start = tab.screen()
  pull(tab, "2", "left")
  wait(each(600ms, 1800ms, 2800ms))
  tab.click("Undo")
  wait(4s)
  expect tab.screen() == start
}

test "following three hints solves a puzzle of three, and only the last has no next" {
  set_time_limit(120s)
  (title, buttons) = each<(Str, List<Text>)>(
    ("The Long Way Round", ["Next puzzle", "Try again"]),
    ("The Last Scraps", ["Try again"]),
  )

  tab = page_at(title)
  follow_hints(tab, 3)
  expect comes_to(tab, "Puzzle solved!") and tab.texts(css(".ending button")) == buttons
}

fn tab_to(tab: BrowserTab, target: Str) {
  for _ in 0..30 {
    if tab.is_focused(target) { break }
    tab.press("tab")
  }

  expect tab.is_focused(target)
  tab.press("enter")
}

test "the keyboard alone can open a puzzle, try it again, go on to the next and leave" {
  set_time_limit(120s)
  tab = open_page()
  tab_to(tab, "Puzzles")
  tab_to(tab, css(".puzzles button", showing: "On the Doorstep"))
  pull(tab, "3", "left")
  settle()
  tab_to(tab, "Try again")
  pull(tab, "1", "left")
  settle()
  tab_to(tab, "Next puzzle")
  expect advice(tab).starts_with("Swing It In") and tab.count(css(".story li")) == 0
  tab_to(tab, "Back to game")
  expect tab.is_visible("Round 1 of 15")
}

test "on a small phone, Try again is in view when a puzzle ends" {
  tab = page_at("On the Doorstep")
  tab.resize(320, 568)
  pull(tab, "3", "down")
  settle()
  tab.scroll_by(css("canvas"), 0.0, -1000.0)
  wait(400ms)
  button = tab.bounding_box("Try again")
  expect tab.bounding_box(css("h1")).y >= 0.0 and button.y + button.height <= 568.0
}

test "How to play mentions them" {
  tab = open_page()
  tab.click("How to play")
  expect tab.has_text(css(".help"), "Puzzles teach that trick.")
}
