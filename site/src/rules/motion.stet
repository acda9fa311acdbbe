// How the crumb moves, and which cells each part of it passes over on the way.
import ./grid { Direction, Spin, Vector }

// A slide goes one cell, and a skid goes two.
pub type Motion = slide(Direction) | skid(Direction) | turn(Spin)

// Where the crumb lies. It turns round its raisin, and `facing` is where its own east now points.
// Everything on the crumb is given as an offset from the raisin, so it's all carried along.
pub data Pose { raisin: Vector, facing: Direction = :east }

pub fn Pose.cell_of(self, offset: Vector) -> Vector { @raisin.plus(offset.facing(@facing)) }

pub fn Pose.after(self, motion: Motion) -> Pose {
  match motion {
    :slide(direction) => Pose { ..self, raisin: @raisin.plus(direction.step) }
    :skid(direction) => Pose { ..self, raisin: @raisin.plus(direction.step.times(2)) }
    :turn(spin) => Pose { ..self, facing: @facing.turned(spin) }
  }
}

// The way that one square of the crumb goes in one motion.
pub data Path { motion: Motion, pivot: Vector, from: Vector, to: Vector }

pub fn Pose.path_of(self, offset: Vector, motion: Motion) -> Path {
  Path { motion, pivot: @raisin, from: @cell_of(offset), to: @after(motion).cell_of(offset) }
}

// Whether the square would strike an obstacle in `cell`, at the end of its path or on the way.
pub fn Path.strikes(self, cell: Vector) -> Bool {
  claim if cell == @to { result }
  claim if @motion is :slide(_) { result == (cell == @to) }
  claim if @motion is :skid(way) { result == (cell == @to or cell == @from.plus(way.step)) }

  if cell == @to { return true }
  (from, to, target) = (@from.minus(@pivot), @to.minus(@pivot), cell.minus(@pivot))
  match @motion {
    :slide(_) => false
    :skid(direction) => cell == @from.plus(direction.step)
    :turn(:clockwise) => is_near_arc(target, from, to)
    :turn(:counterclockwise) => is_near_arc(target, to, from)
  }
}

// Whether `target` is less than one cell from the clockwise quarter circle from `from` to `to`.
// That's the room that a square needs, since its corners reach 0.71 from its middle, and a stone
// is taken to reach 0.29.
fn is_near_arc(target: Vector, from: Vector, to: Vector) -> Bool {
  if from.cross(target) < 0 or target.cross(to) < 0 { return false }

  // This is |√a - √b| < 1, squared twice to keep it in whole numbers.
  (a, b) = (from.length_squared(), target.length_squared())
  (a + b - 1) * (a + b - 1) < 4 * a * b
}
