import random
import ../rules/contest { Contest }
import ../rules/game { Game }
import ../rules/meadow { Meadow }

fn some_turns(meadow: Meadow, choices: [u8]) -> List<Turn> {
  var contest = Contest { meadow }, game = Game(meadow)
  for choice in choices {
    moves = game.moves()
    if moves.is_empty() { break }
    contest.moves.push(moves[Int(choice) % moves.size])
    _ = game.play(moves[Int(choice) % moves.size])
  }

  contest.turns()
}

fn squares_of(scene: Scene) -> List<Point> {
  scene.crumb.morsels.map(morsel => scene.stance.point_of(Point.of(morsel.offset)))
}

fn look_alike(one: Scene, other: Scene) -> Bool {
  places = squares_of(one) + one.figures.map(figure => figure.at)
  others = squares_of(other) + other.figures.map(figure => figure.at)
  one.lumps == other.lumps
    and places.size == others.size
    and every i in 0..places.size { (places[i] - others[i]).length() < 0.001 }
}

test "a turn's playback begins and ends just as the game does" (meadow: Meadow, choices: [u8; 12]) {
  for turn in some_turns(meadow, choices) {
    expect look_alike(scene_during(turn, 0.0), scene_of(turn.before))
    expect look_alike(scene_during(turn, 1.0), scene_of(turn.after))
  }
}

test "the crumb is never shown sinking into a stone" {
  var rng = random.new(each(0..4))
  for turn in some_turns(each(Meadow.all), rng.bytes(20)) {
    for step in 8..=20 {
      for square in squares_of(scene_during(turn, F64(step) / 20.0)) {
        expect turn.before.obstacles.value.all(stone => (square - Point.of(stone)).length() > 0.82)
      }
    }
  }
}
