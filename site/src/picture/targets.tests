import ../rules/game { aim }
import ../rules/meadow { Meadow }
import ../rules/sample_games { after_choices, game_after }

test "every marker has room, and pointing at it finds its own move" (
  meadow: Meadow,
  choices: List<u8>,
) {
  game = after_choices(meadow, choices)
  for hauler in Hauler.all {
    markers = markers_of(game, hauler)
    expect markers.size == game.moves_of(hauler).size
    expect game.moves_of(hauler).all(move => markers.any(marker => marker.move == move))
    for marker in markers {
      expect markers.count(other => (other.at - marker.at).length() < 0.5) == 1
      expect target_at(Layout.tall.place(marker.at), :tall, game, markers)
        == Target.move(marker.move)
    }
  }
}

test "only the moves that would turn the crumb are marked so" {
  // Bruno's 5 needs two cells of leverage to make a twist of 10.
  aims = markers_of(Game(:picnic), :bruno).filter(marker => marker.move.change is :aim(_))
  expect aims.map(marker => (marker.move.change, marker.turns_crumb))
    == [(:aim(:north), true), (:aim(:east), false), (:aim(:south), true)]
}

test "a turn that a pebble would stop isn't marked as one" {
  game = game_after(:rockery, [aim(:wren, :east)])
  markers = markers_of(game, :marge)
  turns = markers.map(marker => Turn.of(game, marker.move) else panic("the move isn't allowed"))
  expect turns.any(turn => turn.outcome.snag()?.motion is some(:turn(_)))
  expect markers.map(marker => marker.turns_crumb)
    == turns.map(turn => turn.after.crumb.pose.facing != game.crumb.pose.facing)
}
