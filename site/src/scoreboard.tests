import random
import test_tabs { css }
import ./playing { open_page }
import ./rules/contest { Contest }
import ./rules/meadow { Meadow }
import ./rules/sample_games { picked_moves }

with test_tabs

// A random game that's still going on after this many turns.
fn game_of(turns: Int, meadow: Meadow) -> Contest {
  var rng = random.new(1)
  loop {
    moves = picked_moves(meadow, rng.bytes(turns + 1))
    if moves.size > turns { return Contest { meadow, moves: moves[..turns] } }
  }
}

// test/sunset.mjs checks the type and the icon.
test "the light fades as round 13 begins" {
  set_time_limit(120s)
  (turns, round, is_late) = each((23, "Round 12 of 15", false), (24, "Round 13 of 15", true))
  tab = open_page(game_of(turns, each(Meadow.all)))
  expect tab.texts(css(".round")) == [round]
  expect (tab.count(css(".round.late")) == 1) == is_late
}
