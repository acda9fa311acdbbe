// What it means for the crumb to pass clear of a stone, at every instant of a motion. This is plain
// geometry that owes nothing to `Path.strikes`, and the lemmas here prove that check against it.
import ./grid { Direction, Spin, Vector }
import ./motion { Motion, Path, Pose }

part proofs/sweep

// A slide or a skid that has gone `done / whole` cells.
pub spec data Fraction { done: Int, whole: Int }

// An angle whose cosine is `cos / unit` and whose sine is `sin / unit`. Such angles come as close
// as you like to any other, so a gap that's kept at all of them is kept all the way round.
pub spec data Angle { cos: Int, sin: Int, unit: Int }

spec fn is_within_a_quarter(angle: Angle) -> Bool {
  angle.unit > 0
    and angle.cos >= 0
    and angle.sin >= 0
    and angle.cos * angle.cos + angle.sin * angle.sin == angle.unit * angle.unit
}

// Whether the way (x, y), which is counted in parts of a cell, is at least one cell long.
spec fn is_a_cell_or_more(x: Int, y: Int, parts: Int) -> Bool { x * x + y * y >= parts * parts }

// Whether a square at (x, y) from the raisin, once it has swung by this angle, is a cell or more
// from a stone at (stone_x, stone_y). As y grows southward, a positive sine is clockwise.
spec fn is_clear_at(angle: Angle, spin: Spin, x: Int, y: Int, stone_x: Int, stone_y: Int) -> Bool {
  sin = if spin == :clockwise { angle.sin } else { -angle.sin }
  is_a_cell_or_more(
    x * angle.cos - y * sin - stone_x * angle.unit,
    x * sin + y * angle.cos - stone_y * angle.unit,
    angle.unit,
  )
}

// Whether a square that starts at (x, y) from a stone is a cell or more from it all along this many
// cells.
spec fn slides_clear(x: Int, y: Int, way: Direction, cells: Int) -> Bool {
  every part: Fraction {
    if 0 <= part.done <= cells * part.whole {
      is_a_cell_or_more(
        x * part.whole + way.step.x * part.done,
        y * part.whole + way.step.y * part.done,
        part.whole,
      )
    }
  }
}

// The middle of a square that starts in the cell `from` is never less than a cell from the middle
// of the stone. Its corners reach 0.71, so no part of it comes within 0.29.
pub spec fn passes_clear(from: Vector, raisin: Vector, motion: Motion, stone: Vector) -> Bool {
  match motion {
    :slide(way) => slides_clear(from.x - stone.x, from.y - stone.y, way, 1)
    :skid(way) => slides_clear(from.x - stone.x, from.y - stone.y, way, 2)
    :turn(spin) => every angle: Angle {
      if is_within_a_quarter(angle) {
        is_clear_at(
          angle,
          spin,
          from.x - raisin.x,
          from.y - raisin.y,
          stone.x - raisin.x,
          stone.y - raisin.y,
        )
      }
    }
  }
}

// The way that `passes_clear` follows is the one that takes each square to its new place.
pub proof fn a_motion_is_rigid(pose: Pose, offset: Vector, motion: Motion) {
  spec (from, to) = (pose.cell_of(offset), pose.after(motion).cell_of(offset))
  claim match motion {
    :slide(way) => to.x == from.x + way.step.x and to.y == from.y + way.step.y
    :skid(way) => to.x == from.x + 2 * way.step.x and to.y == from.y + 2 * way.step.y
    :turn(:clockwise) => to.x - pose.raisin.x == pose.raisin.y - from.y
      and to.y - pose.raisin.y == from.x - pose.raisin.x
    :turn(:counterclockwise) => to.x - pose.raisin.x == from.y - pose.raisin.y
      and to.y - pose.raisin.y == pose.raisin.x - from.x
  }
}

pub proof fn no_strike_is_missed(pose: Pose, offset: Vector, motion: Motion, stone: Vector) {
  require stone != pose.cell_of(offset)
  require not pose.path_of(offset, motion).strikes(stone)
  claim passes_clear(pose.cell_of(offset), pose.raisin, motion, stone)

  from = pose.cell_of(offset)
  (x, y) = (from.x - pose.raisin.x, from.y - pose.raisin.y)
  (stone_x, stone_y) = (stone.x - pose.raisin.x, stone.y - pose.raisin.y)
  match motion {
    :slide(way) => way_is_clear(from.x - stone.x, from.y - stone.y, way, 1)
    :skid(way) => way_is_clear(from.x - stone.x, from.y - stone.y, way, 2)
    :turn(spin) => {
      a_miss_is_off_the_arc(pose.path_of(offset, motion), spin, stone, x, y, stone_x, stone_y)
      prove every angle: Angle {
        if is_within_a_quarter(angle) { is_clear_at(angle, spin, x, y, stone_x, stone_y) }
      } by {
        swing_is_clear(angle, spin, x, y, stone_x, stone_y)
      }
    }
  }
}
