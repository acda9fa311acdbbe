import random
import ../rules/crew { Village }
import ../rules/game { Game }
import ../rules/grid { Direction }
import ../rules/meadow { Meadow }
import ./layout { angle_of }
import ./scene { Hold, scene_of }

// The crumb stays inside the wall, so nobody stands farther out than on it. The button for an aim
// lies along its arrow, and is nearer.
test "wherever a hauler stands and however they pull, their arrow ends in the picture" {
  (layout, hauler, way) = (each(Layout.all), each(Hauler.all), each(Direction.all))
  angle = layout.angle() + angle_of(way)
  for cell in meadow.wall() {
    tip = layout.place_cell(cell) + Point.polar(angle, ordinary_length(hauler, angle))
    expect 0.0 < tip.x < layout.width and 0.0 < tip.y < layout.height
  }
}

// The head's point, its two barbs and its middle.
fn head_of(arrow: Arrow) -> List<Point> {
  width = arrow.half_width + barb
  spots = [(0.0, 0.0), (1.25, -1.0), (1.25, 1.0), (0.8, 0.0)]
  spots.map(((back, across)) => {
    arrow.tail + Point { x: arrow.length - back * width, y: across * width }.rotated(arrow.angle)
  })
}

fn covers(arrow: Arrow, place: Point) -> Bool {
  at = (place - arrow.tail).rotated(-arrow.angle)
  width = (arrow.length - at.x) / 1.25
  is_in_head = width <= arrow.half_width + barb
  at.x >= 0.0 and at.y.abs() <= if is_in_head { width } else { arrow.half_width }
}

fn is_in_cell(place: Point, middle: Point) -> Bool {
  (place - middle).x.abs() < 50.0 and (place - middle).y.abs() < 50.0
}

fn expect_plain_arrows(layout: Layout, figures: [Figure]) {
  arrows = arrows_of(layout, figures)
  expect arrows.map(it => it.hauler)
    == figures.filter(it => it.hold is not none).map(it => it.hauler)
  for arrow in arrows {
    owner = figures.first_where(it => it.hauler == arrow.hauler) else panic("an arrow is nobody's")
    standing = layout.place(owner.at)
    expect some(arrow.angle) == owner.hold.map(hold => layout.angle() + hold.angle)

    // It starts in its hauler's cell, and passes within reach of their shirt.
    from_tail = (standing.shifted(0.0, 8.0) - arrow.tail).rotated(-arrow.angle)
    expect is_in_cell(arrow.tail, standing) and from_tail.x > -10.0
    expect from_tail.y.abs() < 26.0 * scale_of(owner.hauler) + arrow.half_width

    head = head_of(arrow)
    for other in figures.filter(other => other.at != owner.at) {
      expect not is_in_cell(head[0], layout.place(other.at))
    }

    for place in head {
      expect 0.0 < place.x < layout.width and 0.0 < place.y < layout.height
      expect arrows.all(other => other == arrow or not covers(other, place))
      for figure in figures {
        scale = scale_of(figure.hauler)
        expect (layout.place(figure.at).shifted(0.0, 13.0 * scale) - place).length() > 16.0 * scale
      }
    }
  }
}

fn pulling(hauler: Hauler, x: Int, y: Int, way: Direction) -> Figure {
  at = Point { x: F64(x), y: F64(y) }
  Figure { hauler, at, hold: Hold { peg: at, angle: angle_of(way) } }
}

test "however two haulers stand and pull, each arrow is at its own one's side with its head clear" {
  (one, other) = (each(Village.bluebell.haulers()), each(Village.poppy.haulers()))
  (way, other_way) = (each(Direction.all), each(Direction.all))
  for x in 3..=7 {
    for y in 2..=6 {
      if (x, y) == (5, 4) { continue }
      figures = [pulling(one, 5, 4, way), pulling(other, x, y, other_way)]
      for layout in Layout.all { expect_plain_arrows(layout, figures) }
    }
  }
}

test "all through random games, each arrow is at its own hauler's side with its head clear" {
  var rng = random.new(each(0..20)), game = Game(each(Meadow.all))
  while not game.is_over() {
    moves = game.moves()
    _ = game.play(moves[rng.below(moves.size)])
    for layout in Layout.all { expect_plain_arrows(layout, scene_of(game).figures) }
  }
}
