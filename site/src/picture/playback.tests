import random
import ../rules/contest { Contest }
import ../rules/game { Game, aim }
import ../rules/meadow { Meadow }
import ../rules/sample_games { picked_moves }

fn some_turns(meadow: Meadow, choices: [u8]) -> List<Turn> {
  (Contest { meadow, moves: picked_moves(meadow, choices) }).turns()
}

fn squares_of(scene: Scene) -> List<Point> {
  scene.crumb.morsels.map(morsel => scene.stance.point_of(Point.of(morsel.offset)))
}

fn look_alike(one: Scene, other: Scene) -> Bool {
  places = squares_of(one) + one.figures.map(figure => figure.at)
  others = squares_of(other) + other.figures.map(figure => figure.at)
  one.lumps == other.lumps
    and places.size == others.size
    and every i in 0..places.size { (places[i] - others[i]).length() < 0.001 }
}

test "a turn's playback begins and ends just as the game does" (meadow: Meadow, choices: [u8; 12]) {
  for turn in some_turns(meadow, choices) {
    expect look_alike(scene_during(turn, 0.0), scene_of(turn.before))
    expect look_alike(scene_during(turn, 1.0), scene_of(turn.after))
  }
}

test "the crumb is never shown sinking into a stone" {
  var rng = random.new(each(0..4))
  for turn in some_turns(each(Meadow.all), rng.bytes(20)) {
    for step in 8..=20 {
      for square in squares_of(scene_during(turn, F64(step) / 20.0)) {
        expect turn.before.obstacles.value.all(stone => (square - Point.of(stone)).length() > 0.82)
      }
    }
  }
}

test "a skid is one glide that doesn't slacken in the middle, and the haulers ride along" {
  turn = Turn.of(Game(:puddle), aim(:bruno, :east)) else panic("refused")
  scenes = List.filled_by(11, i => scene_during(turn, heave_begins + 0.06 * F64(i)))
  gone = scenes.map(scene => scene.stance.raisin.x - 5.0)
  expect gone[0] == 0.0 and (gone[10] - 2.0).abs() < 0.001

  // It gathers speed all through the first cell, and loses it all through the second.
  strides = List.filled_by(10, i => gone[i + 1] - gone[i])
  for i in 0..4 {
    expect 0.0 < strides[i] < strides[i + 1] and strides[i + 5] > strides[i + 6] > 0.0
  }

  for i, scene in scenes {
    for j, figure in scene.figures {
      expect (figure.at - scenes[0].figures[j].at.shifted(gone[i], 0.0)).length() < 0.001
    }
  }
}
