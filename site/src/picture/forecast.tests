import random
import ../rules/game { Game }
import ../rules/meadow { Meadow }
import ./scene { figure_of }

fn expect_room(layout: Layout, turn: Turn) {
  stance = Stance.of(turn.before.crumb.pose)
  standing = Hauler.all.map(hauler => {
    figure_of(hauler, turn.grips.first_where(grip => grip.hauler == hauler), stance)
  })

  pulls = turned_pulls(layout, turn, standing)
  expect pulls.size == turn.after.grips.size
  for pull in pulls {
    grip = turn.after.grip_of(pull.hauler) else panic("an arrow is nobody's")
    pose = turn.after.crumb.pose
    from_cell = pull.at - layout.place_cell(pose.cell_of(grip.handhold.spot()))
    expect from_cell.x.abs() < 50.0 and from_cell.y.abs() < 50.0
    way = layout.on_screen(grip.pull.facing(pose.facing))
    expect (Point.polar(pull.angle, 1.0) - Point.of(way.step)).length() < 0.001

    expect pulls.count(other => (other.at - pull.at).length() < 3.0 * tag_radius) == 1
    expect standing.all(figure => (layout.place(figure.at) - pull.at).length() > 50.0)
    tip = pull.at + Point.polar(pull.angle, pull.length())
    expect 0.0 < tip.x < layout.width and 0.0 < tip.y < layout.height
  }
}

test "each pull is shown in the cell that a turn would leave it in, clear of every other number" {
  var rng = random.new(each(0..5)), game = Game(each(Meadow.all))
  while not game.is_over() {
    moves = game.moves()
    for turn in moves.filter_map(move => Turn.of(game, move)) {
      if turn.outcome is not :moved(:turn(_)) { continue }
      for layout in Layout.all { expect_room(layout, turn) }
    }

    _ = game.play(moves[rng.below(moves.size)])
  }
}
