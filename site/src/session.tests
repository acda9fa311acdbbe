import json
import random
import test_tabs { BrowserTab, becomes_true, css, open_tab, wait }
import ./playing {
  click, crumb_map, gets_your_turn_in, open_page, open_saved, pick_puzzle, pull, pull_up_with_wren,
  settle, store_game, stored_game, type_keys,
}
import ./rules/game { aim, grab }

with test_tabs

test "on a first visit the page plays Poppy, and its haulers can't be borrowed" {
  tab = open_saved(none)
  expect tab.is_visible("Your turn, Bluebell")
  pull_up_with_wren(tab)
  expect becomes_true(3s, () => tab.is_visible("Poppy's turn"))
  expect tab.is_disabled("Marge") and tab.is_disabled("Otto") and tab.is_disabled("Dot")
  expect gets_your_turn_in(tab, 2) and tab.count(css(".story li")) == 2
}

// After these moves, each depth of search has a different best answer.
const crossroads: List<Move> = [aim(:wren, :south), aim(:marge, :west), aim(:bruno, :north)]

fn answer_at_crossroads(tab: BrowserTab) -> Move {
  expect gets_your_turn_in(tab, 3)
  text = stored_game(tab) else panic("nothing was saved")
  json.decode<Contest>(text).moves[3]
}

test "the page plays as the rival that was chosen" {
  set_time_limit(120s)
  (level, answer) = each(
    (Level.hasty, grab(:dot, -1, -1, :north)),
    (Level.crafty, aim(:dot, :west)),
    (Level.cunning, grab(:otto, 2, 1, :south)),
  )

  expect answer_at_crossroads(open_page(Contest { rival: level, moves: crossroads })) == answer
}

test "Dozy's answer varies, where every other rival has just one" {
  set_time_limit(120s)
  unanswered = Contest { rival: :dozy, moves: crossroads }
  tab = open_page(unanswered)
  var answers = Set<Move>()
  for _ in 0..4 {
    answers.add(answer_at_crossroads(tab))
    store_game(tab, json.encode(unanswered))
    tab.reload()
  }

  expect answers.size > 1
}

test "a hint is Cunning's move, whoever the rival is" {
  // Only a search of four turns has Bruno keep his handhold here.
  moves: List<Move> = [aim(:pip, :south), aim(:otto, :north), aim(:wren, :west), aim(:marge, :west)]
  tab = open_page(Contest { rival: each<Level?>(none, :dozy), moves })
  tab.click("Hint")
  expect becomes_true(5s, () => tab.is_visible("Heave to confirm"))
  expect tab.has_text(css(".prompt [role=status] p"), "Bruno pulls down.")
}

test "a game goes on after a reload, even one in the middle of the page's turn" {
  set_time_limit(120s)
  tab = open_page(Contest { rival: :cunning })
  pull_up_with_wren(tab)
  expect becomes_true(3s, () => tab.is_visible("Poppy's turn"))
  tab.reload()
  expect gets_your_turn_in(tab, 2)
  expect tab.texts(css(".story li"))[1] == "Wren pulls up. The crumb slides toward Poppy."
}

test "a move is kept if the page is left while its heave plays out" {
  tab = open_page()
  pull_up_with_wren(tab)
  wait(600ms)

  // A hidden tab has no frames, so its heave never ends.
  tab.hide()
  wait(1m)
  tab.close()
  later = open_tab("/")
  expect later.texts(css(".story li")) == ["Wren pulls up. The crumb slides toward Poppy."]
}

test "a saved game is kept up to its first impossible move" {
  wren = `{"hauler":"wren","change":{"aim":"north"}}`
  tab = open_saved("\{\"moves\":[{wren},{wren}]}")
  expect tab.is_visible("Poppy's turn") and crumb_map(tab, 4, 4) == ["....####.."]
  tab.click("Marge")
  click(tab, 8.4, 4.0)
  settle()
  expect tab.is_visible("Round 2 of 15")
}

test "a save that can't be read gives a new game" {
  tab = open_saved("crumbs")
  expect tab.is_visible("Your turn, Bluebell") and tab.is_visible("Round 1 of 15")
}

test "a game can be played when nothing can be saved" {
  tab = open_page(Contest { rival: :dozy })
  tab.set_storage_full(true)
  pull_up_with_wren(tab)
  expect gets_your_turn_in(tab, 2)
}

test "Undo takes back the page's answer along with your move" {
  tab = open_page(Contest { rival: :hasty })
  expect tab.is_disabled("Undo")
  pull_up_with_wren(tab)
  expect gets_your_turn_in(tab, 2)
  tab.click("Undo")
  expect tab.is_visible("Round 1 of 15") and tab.is_enabled("Wren") and tab.is_disabled("Undo")
}

test "Undo works during your heave, the page's thinking, and the page's heave" {
  set_time_limit(120s)
  tab = open_page(Contest { rival: :hasty })
  pull_up_with_wren(tab)
  wait(each(600ms, 1800ms, 2800ms))
  tab.click("Undo")
  wait(4s)
  expect tab.is_visible("Your turn, Bluebell") and tab.count(css(".story li")) == 0
  expect crumb_map(tab, 4, 4) == ["...####..."]
}

test "between friends, Undo takes back one move" {
  tab = open_page()
  pull_up_with_wren(tab)
  settle()
  tab.click("Marge")
  click(tab, 8.4, 4.0)
  settle()
  tab.click("Undo")
  expect tab.is_visible("Poppy's turn") and tab.count(css(".story li")) == 1
}

test "a game that's left for a puzzle before its answer comes waits, and is answered once" {
  set_time_limit(120s)
  tab = open_page(Contest { rival: :cunning })
  pull(tab, "2", "up")
  left = stored_game(tab)

  // That's in mid-heave, and then while Cunning is thinking.
  wait(each(400ms, 1800ms))
  pick_puzzle(tab, "On the Doorstep")
  wait(5s)
  expect tab.is_visible("Move 1 of 1") and tab.count(css(".story li")) == 0
  pull(tab, "1", "left")
  settle()
  expect tab.is_visible("Puzzle solved!") and stored_game(tab) == left

  if each(false, true) { tab.reload() } else { tab.click("Back to game") }
  expect gets_your_turn_in(tab, 2)
  wait(4s)
  expect tab.texts(css(".matchup")) == ["Picnic Lawn, against Cunning"]
  expect tab.texts(css(".story li"))[1] == "Wren pulls up. The crumb slides toward Poppy."
  expect json.decode<Contest>(stored_game(tab) else "").moves.size == 2
}

test "no move, answer or hint of a puzzle lands in the game" {
  set_time_limit(120s)
  tab = open_page(Contest { rival: :hasty })
  start = tab.screen()
  pick_puzzle(tab, "Snap!")
  match each<Duration?>(none, 600ms, 1800ms, 2800ms) {
    none => tab.press("h")
    some(time) => {
      pull(tab, "2", "left")
      wait(time)
    }
  }

  tab.click("Back to game")
  wait(4s)
  expect tab.screen() == start
}

test "a new game leaves the puzzle, and Cancel doesn't" {
  tab = open_page(Contest { meadow: :rockery, rival: :hasty })
  pick_puzzle(tab, "Snap!")
  tab.click("New game")
  tab.click("Cancel")
  expect tab.is_visible("Move 1 of 2")
  pull(tab, "2", "left")
  tab.click("New game")
  tab.click("Start")
  wait(4s)
  expect tab.texts(css(".matchup")) == ["The Rockery, against Hasty"]
  expect tab.is_visible("Round 1 of 15") and tab.count(css(".story li")) == 0
}

type PuzzleDeed = pick | undo | move | follow_hint | pause

test "whatever is done in puzzles, another tab's saved game and the ribbons are left alone" {
  set_time_limit(120s)
  var rng = random.new(each(0..3))
  tab = open_page(Contest { rival: :dozy })
  tab.resize(667, 375)
  others = json.encode(Contest { meadow: :gate, moves: [aim(:pip, :north)] })
  store_game(tab, others)
  pick_puzzle(tab, "On the Doorstep")
  pull(tab, "1", "left")
  for _ in 0..20 {
    match PuzzleDeed.all[rng.below(PuzzleDeed.all.size)] {
      :pick => pick_puzzle(tab, Puzzle.all[rng.below(8)].title)
      :undo => tab.press("u")
      :move => type_keys(tab, ["n", "enter"])
      :follow_hint => {
        tab.press("h")
        wait(400ms)
        if tab.is_visible("Heave to confirm") { tab.press("enter") }
      }
      :pause => settle()
    }
  }

  tab.click("Back to game")
  expect tab.texts(css(".matchup")) == ["Picnic Lawn, against Dozy"]
  expect stored_game(tab) == others and tab.stored(:local, "ribbons") is none
  expect not tab.stored_keys(:unsent).any(key => key.starts_with("ribbon/"))
}
