import random
import test_tabs { BrowserTab, becomes_true, css, open_tab, wait }
import ./picture/layout { Point }
import ./picture/playback { scene_during }
import ./playing {
  click, comes_to, open_page, pick_puzzle, pull, ribbons_shown, score, settle, start_game,
}
import ./rules/contest { Contest }
import ./rules/game { Game, Move, aim }
import ./rules/opponent { choose_move }
import ./rules/turn { after_move }

with test_tabs

// Poppy has been pulling the wrong way, and one more heave will reach Bluebell's barnyard.
fn nearly_home(rival: Level?) -> Contest {
  moves: List<Move> = [
    aim(:pip, :north),
    aim(:marge, :west),
    aim(:wren, :south),
    aim(:otto, :west),
    aim(:pip, :west),
    aim(:dot, :west),
  ]

  Contest { meadow: :picnic, rival, moves }
}

fn haul_it_home(tab: BrowserTab) {
  tab.click("Wren")
  click(tab, -0.6, 3.0)
  settle()
}

test "a win earns a ribbon that lasts, and the offer of a harder rival" {
  tab = open_page(nearly_home(:hasty))
  haul_it_home(tab)
  expect tab.is_visible("You win!")
  expect tab.is_visible("The crumb is in Bluebell's barnyard, and the feast is theirs by 23 to 0.")

  tab.click("Take on Crafty")
  expect tab.texts(css(".matchup")) == ["Picnic Lawn, against Crafty"]
    and tab.is_visible("Your turn, Bluebell")
  tab.reload()
  tab.click("New game")
  expect tab.texts(css(".ribbon")) == ["Beat Hasty"]
  expect tab.count(css(".choice:has(.ribbon)"), showing: "Picnic Lawn") == 1
}

test "a win earns its ribbon even if the page is reloaded during the last heave" {
  tab = open_page(nearly_home(:hasty))
  tab.click("Wren")
  click(tab, -0.6, 3.0)
  wait(600ms)
  tab.reload()
  expect tab.is_visible("You win!")
  tab.click("New game")
  expect tab.texts(css(".ribbon")) == ["Beat Hasty"]
}

// A game on the Garden Path against Dozy, in which Bluebell's next move can win.
fn nearly_up_the_path() -> Contest {
  var contest = Contest { meadow: :path, rival: :dozy }, game = Game(:path)
  loop {
    level: Level = if game.to_move() == :bluebell { :crafty } else { :dozy }
    move = choose_move(game, level, 1) else panic("the game ended on Poppy's turn")
    _ = game.play(move)
    if game.winner() == Village.bluebell and level == :crafty { return contest }
    contest.moves.push(move)
  }
}

test "the ribbon and the next game are for the meadow that was played" {
  set_time_limit(120s)
  (button, rival) = each(("Play again", "Dozy"), ("Take on Hasty", "Hasty"))
  tab = open_page(nearly_up_the_path())
  tab.click("Hint")
  expect becomes_true(5s, () => tab.is_visible("Heave to confirm"))
  tab.click("Heave!")
  settle()
  tab.click(button)
  expect tab.texts(css(".matchup")) == ["Garden Path, against {rival}"]
  tab.click("New game")
  expect tab.texts(css(".ribbon")) == ["Beat Dozy"]
  expect tab.count(css(".choice:has(.ribbon)"), showing: "Garden Path") == 1
}

test "beating a friend earns no ribbon" {
  tab = open_page(nearly_home(none))
  haul_it_home(tab)
  expect tab.is_visible("Bluebell wins!")
  tab.click("Play again")
  expect tab.texts(css(".share")) == ["Bluebell 12", "Poppy 11"]
  tab.click("New game")
  expect tab.count(css(".ribbon")) == 0
}

test "losing to the page earns no ribbon" {
  moves: List<Move> = [aim(:pip, :east), aim(:dot, :north), aim(:wren, :east)]
  tab = open_page(Contest { rival: :hasty, moves })
  expect becomes_true(5s, () => tab.is_visible("Poppy wins!"))
  expect tab.texts(css(".ending button")) == ["Play again", "Undo"]
  tab.click("New game")
  expect tab.count(css(".ribbon")) == 0
}

test "a game that Poppy's move ends stays in the round that it ended in" {
  moves: List<Move> = [aim(:pip, :east), aim(:dot, :north), aim(:wren, :east), aim(:otto, :south)]
  tab = open_page(Contest { moves })
  expect tab.is_visible("Poppy wins!") and tab.texts(css(".round")) == ["Round 2 of 15"]
}

test "at sunset the crumb and its pieces are weighed where they lie" {
  var contest = Contest { meadow: :rockery }, game = Game(:rockery)
  while choose_move(game, :hasty, contest.moves.size) is some(move) {
    contest.moves.push(move)
    _ = game.play(move)
  }

  var west = game.pieces.filter(piece => piece.cell.x <= 5).sum(piece => piece.weight)
  for morsel in game.crumb.morsels {
    if game.crumb.pose.cell_of(morsel.offset).x <= 5 { west += morsel.weight }
  }

  expect contest.moves.size == 30 and not game.pieces.is_empty()
  (winner, most) = if west > 10 { ("Bluebell", west) } else { ("Poppy", 21 - west) }
  tab = open_page(contest)
  expect tab.texts(css(".share")) == ["Bluebell {west}", "Poppy {21 - west}"]
  expect tab.texts(css(".ending p"))
    == ["The sun sets, and {winner} has more on its side of the line: {most} to {21 - most}."]
  expect tab.is_visible("Round 15 of 15")
}

test "two tabs play their own games, and neither loses the other's ribbon" {
  set_time_limit(120s)
  first = open_page(nearly_home(:crafty))
  second = open_page(nearly_home(:dozy))
  first.click("Wren")
  second.click("Wren")
  click(first, -0.6, 3.0)
  wait(600ms)
  click(second, -0.6, 3.0)
  settle()
  expect first.is_visible("Take on Cunning") and second.is_visible("Take on Hasty")
  second.click("New game")
  expect second.texts(css(".ribbon")) == ["Beat Crafty"]
}

// A game against Dozy that Bluebell wins at Poppy's next heave, whatever Poppy does.
fn lost_for_poppy() -> Contest {
  var rng = random.new(1)
  loop {
    var contest = Contest { rival: :dozy }, game = Game(:picnic)
    while not game.is_over() {
      moves = game.moves()
      is_lost = moves.all(move => after_move(game, move).winner() == Village.bluebell)
      if is_lost and contest.is_rivals_turn() { return contest }
      move = moves[rng.below(moves.size)]
      contest.moves.push(move)
      _ = game.play(move)
    }
  }
}

test "a game that's no longer the kept one still earns its ribbon at the rival's heave" {
  set_time_limit(120s)
  first = open_page(lost_for_poppy())
  pick_puzzle(first, "On the Doorstep")
  second = open_tab("/")
  start_game(second, "Narrow Gate")
  second.close()
  first.click("Back to game")
  expect becomes_true(5s, () => first.is_visible("You win!"))
  first.reload()
  expect first.texts(css(".matchup")) == ["Narrow Gate, against Dozy"]
  first.click("New game")
  expect ribbons_shown(first) == ["Picnic Lawn", "Beat Dozy"]
}

test "a village that's outweighed by the pieces is told why it lost" {
  expect describe_ending(:poppy, :bluebell, "12 to 9")
    == "Bluebell has the crumb, but Poppy's pieces outweigh it, 12 to 9."
}

test "a tip that swings over a barnyard in a turn doesn't end the game" {
  set_time_limit(120s)
  tab = open_page(Contest { meadow: :path })
  for (hauler, way) in [("2", "right"), ("2", "up"), ("3", "right"), ("1", "up")] {
    pull(tab, hauler, way)
    settle()
  }

  expect tab.texts(css(".story li"))[0] == "Marge pulls up. The crumb turns counterclockwise."
  expect score(tab) == "0 to 25"
  expect tab.texts(css(".round, .prompt h2")) == ["Round 3 of 15", "Bluebell's turn"]

  // A square's middle does pass over the straw, which begins at 10.5.
  moves: List<Move> = [aim(:wren, :east), aim(:otto, :north), aim(:pip, :east), aim(:marge, :north)]
  turn = (Contest { meadow: :path, moves }).turns()[3]
  expect List.filled_by(20, step => scene_during(turn, F64(step) / 20.0)).any(scene => {
    scene.crumb.morsels.any(morsel => scene.stance.point_of(Point.of(morsel.offset)).x > 10.5)
  })
}

test "a win outranks an earlier version's ribbon, and leaves the other meadow's alone" {
  set_time_limit(120s)
  tab = open_page(nearly_home(:cunning))
  old_ribbons = `[{"meadow":"picnic","level":"hasty"},{"meadow":"path","level":"crafty"}]`
  tab.store(:local, "ribbons", old_ribbons)
  tab.reload()
  pull(tab, "2", "left")
  settle()
  expect tab.is_visible("You win!") and score(tab) == "23 to 0"
  expect tab.texts(css(".ending button")) == ["Play again"]
  for _ in 0..2 {
    tab.click("New game")
    expect ribbons_shown(tab) == ["Picnic Lawn", "Beat Cunning", "Garden Path", "Beat Crafty"]
    tab.reload()
  }
}

test "Undo after a loss takes back the rival's winning move and yours, for good" {
  set_time_limit(120s)
  tab = open_page(Contest { rival: :hasty, moves: [aim(:pip, :east), aim(:dot, :north)] })
  pull(tab, "2", "right")
  expect comes_to(tab, "Poppy wins!")
  tab.click(css(".ending button", text: "Undo"))
  for _ in 0..2 {
    wait(4s)
    expect tab.texts(css(".round, .prompt h2")) == ["Round 2 of 15", "Your turn, Bluebell"]
    expect score(tab) == "0 to 23" and tab.has_text("Pip", "resting") and tab.is_enabled("Wren")
    tab.reload()
  }
}
