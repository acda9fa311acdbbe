import json
import test_tabs { BrowserTab, css, open_tab }
import ./playing { follow_hints, open_page, pick_puzzle, pull, settle, stored_game }
import ./rules/contest { Contest }
import ./rules/game { aim }

with test_tabs

// The list's stars and ticks, by the puzzles' titles.
fn listed(tab: BrowserTab) -> List<Text> {
  tab.click("Puzzles")
  stars = tab.texts(css(".puzzles li:has(.star) b")).map(title => "star {title}")
  ticks = tab.texts(css(".puzzles li:has(.tick) b")).map(title => "tick {title}")
  tab.click("Close")
  stars + ticks
}

fn on_the_doorstep() -> BrowserTab {
  tab = open_page(Contest { rival: :dozy })
  pick_puzzle(tab, "On the Doorstep")
  tab
}

fn solve(tab: BrowserTab) {
  pull(tab, "1", "left")
  settle()
  expect tab.is_visible("Puzzle solved!")
}

fn miss(tab: BrowserTab) {
  pull(tab, "3", "left")
  settle()
  expect tab.is_visible("Puzzle failed")
}

test "a star is saved as the solving move is made, and there's no ribbon" {
  tab = on_the_doorstep()
  expect listed(tab).is_empty()
  pull(tab, "1", "left")
  expect listed(tab) == ["star On the Doorstep"] and not tab.is_visible("Puzzle solved!")
  tab.reload()
  expect listed(tab) == ["star On the Doorstep"] and tab.is_visible("Round 1 of 15")
  tab.click("New game")
  expect tab.count(css(".ribbon")) == 0
}

test "Undo makes it a tick, which a fresh try raises to a star, and nothing lowers" {
  set_time_limit(120s)
  tab = on_the_doorstep()
  miss(tab)
  expect listed(tab).is_empty()
  tab.click("Undo")
  solve(tab)
  expect listed(tab) == ["tick On the Doorstep"] and tab.has_text(css(".ending"), "earns a tick.")

  if each(false, true) { tab.click("Try again") } else { pick_puzzle(tab, "On the Doorstep") }
  solve(tab)
  expect listed(tab) == ["star On the Doorstep"] and tab.has_text(css(".ending"), "earns a star.")

  tab.click("Try again")
  miss(tab)
  tab.click("Undo")
  solve(tab)
  expect listed(tab) == ["star On the Doorstep"]
}

test "asking for a hint makes it a tick, but a key that did nothing doesn't" {
  (key, mark) = each(("h", "tick"), ("u", "star"))
  tab = on_the_doorstep()
  tab.press(key)
  solve(tab)
  expect listed(tab) == ["{mark} On the Doorstep"]
}

test "two tabs' marks are all kept, with the game and the ribbons from before puzzles" {
  set_time_limit(120s)
  game = Contest { meadow: :gate, moves: [aim(:pip, :north)] }
  (first, second) = (open_page(game), open_tab("/"))
  second.set_frame_rate(5)
  first.store(:local, "ribbons", `[{"meadow":"path","level":"crafty"}]`)
  pick_puzzle(first, "On the Doorstep")
  pick_puzzle(second, "Snap!")
  solve(first)
  follow_hints(second, 2)

  // A lesser mark from the other tab doesn't replace the star.
  pick_puzzle(second, "On the Doorstep")
  follow_hints(second, 1)

  third = open_tab("/")
  for tab in [first, second, third] { expect listed(tab) == ["star On the Doorstep", "tick Snap!"] }

  expect stored_game(third) == json.encode(game) and third.is_visible("Poppy's turn")
  third.click("New game")
  expect third.texts(css(".ribbon")) == ["Beat Crafty"]
}

test "a tab that hasn't heard of another's marks doesn't undo them" {
  tab = on_the_doorstep()
  for key in ["mark/doorstep/star", "mark/snap/tick"] {
    tab.store(:unsent, key, "earned", is_heard: false)
  }

  follow_hints(tab, 1)
  tab.reload()
  expect listed(tab) == ["star On the Doorstep", "tick Snap!"]
}

test "a mark that can't be saved still shows, and the page says so" {
  tab = on_the_doorstep()
  is_full = each(false, true)
  tab.set_storage_full(is_full)
  solve(tab)
  expect tab.has_text(css(".ending"), "couldn't save it") == is_full
  expect listed(tab) == ["star On the Doorstep"]
}

test "the keys that marks have been saved under are still read" {
  tab = open_page()
  names = "doorstep swing lever snap thanks borrowed tide trim roundabout squeeze whirl scraps"
  for name in names.split(' ') { tab.store(:unsent, "mark/{name}/tick", "earned") }
  expect listed(tab) == Puzzle.all.map(puzzle => "tick {puzzle.title}")
}
