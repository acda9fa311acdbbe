// A picture of what a move would do, before it's made.
import browser
import math { pi }
import ../rules/motion { Motion }
import ../rules/turn { Turn }
import ./bread { trace_crumb }
import ./brush { Pen, cream, disc, fill, ink, line, placed, stroke }
import ./folk { paint_pull }
import ./layout { Layout, Point, angle_of }
import ./scene { Stance, scene_of }

const alarm = "#c81e3a"

// Where the crumb would come to lie, as a pale shape on the grass.
pub fn paint_landing(pen: Pen, layout: Layout, turn: Turn) {
  if turn.outcome is not :moved(_) { return }
  stance = Stance.of(turn.after.crumb.pose)
  placed(pen, layout.place(stance.raisin), angle: layout.angle() + stance.angle, paint: () => {
    trace_crumb(pen, turn.after.crumb)
    stroke(pen, cream, 13.0)
    fill(pen, "#dcebb4")
  })
}

// A turn swings everyone's pull round, which is hard to foresee, so the new pulls are shown
// faintly.
pub fn paint_turned_pulls(pen: Pen, layout: Layout, turn: Turn) {
  if turn.outcome is not :moved(:turn(_)) { return }
  pen.global_alpha = 0.6
  for figure in scene_of(turn.after).figures { paint_pull(pen, layout, figure) }
  pen.global_alpha = 1.0
}

// The motion that would be tried, and whatever would stop it or break.
pub fn paint_forecast(pen: Pen, layout: Layout, turn: Turn) {
  motion = turn.outcome.motion() else return
  color = if turn.outcome is :moved(_) { ink } else { alarm }
  placed(
    pen,
    layout.place_cell(turn.before.crumb.pose.raisin),
    angle: layout.angle(),
    paint: () => { paint_motion(pen, motion, color) },
  )

  for stone in turn.struck_stones() { paint_cross(pen, layout.place_cell(stone)) }
  for piece in turn.outcome.pieces() { paint_crack(pen, layout.place_cell(piece.cell)) }
}

fn paint_motion(pen: Pen, motion: Motion, color: Str) {
  match motion {
    :slide(direction) => {
      pen.rotate(angle_of(direction))
      brush.arrow(pen, 32.0, 112.0, 9.0, 15.0, color)
      stroke(pen, cream, 4.0)
    }
    :turn(spin) => {
      if spin == :counterclockwise { pen.scale(-1, 1) }
      pen.begin_path()
      pen.arc(0, 0, 62, pi * 0.75, pi * 2.0)
      stroke(pen, cream, 22.0)
      stroke(pen, color, 14.0)
      placed(pen, Point { x: 62.0 }, angle: pi * 0.56, paint: () => {
        brush.arrow(pen, 0.0, 32.0, 7.0, 17.0, color)
      })
    }
  }
}

// The cross is off to one side, since a hauler may be standing on the stone.
fn paint_cross(pen: Pen, stone: Point) {
  pen.begin_path()
  pen.arc(stone.x, stone.y, 47, 0, 2.0 * pi)
  stroke(pen, alarm, 6.0)
  at = stone.shifted(-36.0, -36.0)
  disc(pen, at, 17.0, alarm)
  stroke(pen, cream, 3.0)
  for y in [-6.0, 6.0] {
    line(pen, at.shifted(-6.0, y), at.shifted(6.0, -y), cream, 4.5)
  }
}

fn paint_crack(pen: Pen, at: Point) {
  pen.begin_path()
  for i in -2..=2 {
    pen.line_to(at.x + F64(i) * 17.0, at.y + F64(i * 11 + i.floor_mod(2) * 26 - 13))
  }

  stroke(pen, alarm, 7.0)
}
