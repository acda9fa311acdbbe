// A picture of what a move would do, before it's made.
import browser
import math { pi }
import ../rules/crew { Hauler }
import ../rules/motion { Motion }
import ../rules/turn { Turn }
import ./bread { trace_crumb }
import ./brush { Pen, cream, disc, fill, ink, line, placed, stroke }
import ./ground { colors_of_ground }
import ./layout { Layout, Point, angle_of }
import ./scene { Figure, Stance, scene_of }

const alarm = "#c81e3a"

// Where the crumb would come to lie, as a pale shape on the ground.
pub fn paint_landing(pen: Pen, layout: Layout, turn: Turn) {
  if turn.outcome is not :moved(_) { return }
  stance = Stance.of(turn.after.crumb.pose)
  placed(pen, layout.place(stance.raisin), angle: layout.angle() + stance.angle, paint: () => {
    trace_crumb(pen, turn.after.crumb)
    stroke(pen, cream, 13.0)
    fill(pen, colors_of_ground(turn.before.ground).landing)
  })
}

// The edge of that shape, which goes over whatever is there now.
pub fn paint_outline(pen: Pen, layout: Layout, turn: Turn) {
  if turn.outcome is not :moved(_) { return }
  stance = Stance.of(turn.after.crumb.pose)
  pen.begin_path()
  for edge in turn.after.crumb.handholds() {
    middle = Point.of(edge.offset) + Point.of(edge.side.step) * 0.5
    along = Point.of(edge.side.turned(:clockwise).step) * 0.5
    from = layout.place(stance.point_of(middle - along))
    to = layout.place(stance.point_of(middle + along))
    pen.move_to(from.x, from.y)
    pen.line_to(to.x, to.y)
  }

  stroke(pen, cream, 7.5)
  stroke(pen, ink, 4.5)
}

// A hauler's pull as a turn would leave it, at a place and an angle in the picture.
data TurnedPull { hauler: Hauler, at: Point, angle: F64 }

const tag_radius = 21.0

fn TurnedPull.length(self) -> F64 { 60.0 + 4.0 * F64(@hauler.strength) }

// One that would hide the number of someone who stands there now moves to that cell's corner.
fn turned_pulls(layout: Layout, turn: Turn, standing: [Figure]) -> List<TurnedPull> {
  if turn.outcome is not :moved(:turn(_)) { return [] }
  scene_of(turn.after).figures.filter_map(figure => {
    hold = try figure.hold
    is_taken = standing.any(other => (other.at - figure.at).length() < 0.5)
    aside = if is_taken { 36.0 } else { 0.0 }
    TurnedPull {
      hauler: figure.hauler,
      at: layout.place(figure.at).shifted(aside, -aside),
      angle: layout.angle() + hold.angle,
    }
  })
}

// A turn swings everyone's pull round, which is hard to foresee. So each new pull is shown in its
// village's pale color, with its hauler's number at its tail.
pub fn paint_turned_pulls(pen: Pen, layout: Layout, turn: Turn, standing: [Figure]) {
  pulls = turned_pulls(layout, turn, standing)
  for pull in pulls {
    colors = brush.colors_of(pull.hauler.village)
    placed(pen, pull.at, angle: pull.angle, paint: () => {
      brush.arrow(pen, 0.0, pull.length(), 4.0 + F64(pull.hauler.strength), 10.0, colors.pale)
      stroke(pen, colors.dark, 4.0)
    })
  }

  for pull in pulls {
    colors = brush.colors_of(pull.hauler.village)
    corner = pull.at.shifted(-tag_radius, -tag_radius)
    brush.box(
      pen,
      corner.x,
      corner.y,
      2.0 * tag_radius,
      2.0 * tag_radius,
      colors.pale,
      radius: 11.0,
    )
    stroke(pen, colors.dark, 4.0)
    brush.label(pen, "{pull.hauler.strength}", pull.at, 34, colors.dark)
  }
}

// The motion that would be tried, and whatever would stop it or break.
pub fn paint_forecast(pen: Pen, layout: Layout, turn: Turn) {
  motion = turn.outcome.motion() else return
  color = if turn.outcome is :moved(_) { ink } else { alarm }
  placed(
    pen,
    layout.place_cell(turn.before.crumb.pose.raisin),
    angle: layout.angle(),
    paint: () => { paint_motion(pen, motion, color) },
  )

  for stone in turn.struck_stones() { paint_cross(pen, layout.place_cell(stone)) }
  for piece in turn.outcome.pieces() { paint_crack(pen, layout.place_cell(piece.cell)) }
}

fn paint_motion(pen: Pen, motion: Motion, color: Str) {
  match motion {
    :slide(direction) | :skid(direction) => {
      pen.rotate(angle_of(direction))
      brush.arrow(pen, 32.0, if motion is :skid(_) { 212.0 } else { 112.0 }, 9.0, 15.0, color)
      stroke(pen, cream, 4.0)
    }
    :turn(spin) => {
      if spin == :counterclockwise { pen.scale(-1, 1) }
      pen.begin_path()
      pen.arc(0, 0, 62, pi * 0.75, pi * 2.0)
      stroke(pen, cream, 22.0)
      stroke(pen, color, 14.0)
      placed(pen, Point { x: 62.0 }, angle: pi * 0.56, paint: () => {
        brush.arrow(pen, 0.0, 32.0, 7.0, 17.0, color)
      })
    }
  }
}

// The cross is off to one side, since a hauler may be standing on the stone.
fn paint_cross(pen: Pen, stone: Point) {
  pen.begin_path()
  pen.arc(stone.x, stone.y, 47, 0, 2.0 * pi)
  stroke(pen, alarm, 6.0)
  at = stone.shifted(-36.0, -36.0)
  disc(pen, at, 17.0, alarm)
  stroke(pen, cream, 3.0)
  for y in [-6.0, 6.0] {
    line(pen, at.shifted(-6.0, y), at.shifted(6.0, -y), cream, 4.5)
  }
}

fn paint_crack(pen: Pen, at: Point) {
  pen.begin_path()
  for i in -2..=2 {
    pen.line_to(at.x + F64(i) * 17.0, at.y + F64(i * 11 + i.floor_mod(2) * 26 - 13))
  }

  stroke(pen, alarm, 7.0)
}
