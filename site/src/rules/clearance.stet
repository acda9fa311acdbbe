// What it means for the crumb to pass clear of a stone, at every instant of a motion. This is plain
// geometry that owes nothing to `Path.strikes`, and the lemmas here prove that check against it.
import ./grid { Spin, Vector }
import ./motion { Motion, Path, Pose }

// A slide that has gone `done / whole` of the way.
pub spec data Fraction { done: Int, whole: Int }

// An angle whose cosine is `cos / unit` and whose sine is `sin / unit`. Such angles come as close
// as you like to any other, so a gap that's kept at all of them is kept all the way round.
pub spec data Angle { cos: Int, sin: Int, unit: Int }

spec fn is_within_a_quarter(angle: Angle) -> Bool {
  angle.unit > 0
    and angle.cos >= 0
    and angle.sin >= 0
    and angle.cos * angle.cos + angle.sin * angle.sin == angle.unit * angle.unit
}

// Whether the way (x, y), which is counted in parts of a cell, is at least one cell long.
spec fn is_a_cell_or_more(x: Int, y: Int, parts: Int) -> Bool { x * x + y * y >= parts * parts }

// Whether a square at (x, y) from the raisin, once it has swung by this angle, is a cell or more
// from a stone at (stone_x, stone_y). As y grows southward, a positive sine is clockwise.
spec fn is_clear_at(angle: Angle, spin: Spin, x: Int, y: Int, stone_x: Int, stone_y: Int) -> Bool {
  sin = if spin == :clockwise { angle.sin } else { -angle.sin }
  is_a_cell_or_more(
    x * angle.cos - y * sin - stone_x * angle.unit,
    x * sin + y * angle.cos - stone_y * angle.unit,
    angle.unit,
  )
}

// The middle of a square that starts in the cell `from` is never less than a cell from the middle
// of the stone. Its corners reach 0.71, so no part of it comes within 0.29.
pub spec fn passes_clear(from: Vector, raisin: Vector, motion: Motion, stone: Vector) -> Bool {
  match motion {
    :slide(way) => every part: Fraction {
      if 0 <= part.done <= part.whole {
        is_a_cell_or_more(
          (from.x - stone.x) * part.whole + way.step.x * part.done,
          (from.y - stone.y) * part.whole + way.step.y * part.done,
          part.whole,
        )
      }
    }
    :turn(spin) => every angle: Angle {
      if is_within_a_quarter(angle) {
        is_clear_at(
          angle,
          spin,
          from.x - raisin.x,
          from.y - raisin.y,
          stone.x - raisin.x,
          stone.y - raisin.y,
        )
      }
    }
  }
}

// The way that `passes_clear` follows is the one that takes each square to its new place.
pub proof fn a_motion_is_rigid(pose: Pose, offset: Vector, motion: Motion) {
  spec (from, to) = (pose.cell_of(offset), pose.after(motion).cell_of(offset))
  claim match motion {
    :slide(way) => to.x == from.x + way.step.x and to.y == from.y + way.step.y
    :turn(:clockwise) => to.x - pose.raisin.x == pose.raisin.y - from.y
      and to.y - pose.raisin.y == from.x - pose.raisin.x
    :turn(:counterclockwise) => to.x - pose.raisin.x == from.y - pose.raisin.y
      and to.y - pose.raisin.y == pose.raisin.x - from.x
  }
}

pub proof fn no_strike_is_missed(pose: Pose, offset: Vector, motion: Motion, stone: Vector) {
  require stone != pose.cell_of(offset)
  require not pose.path_of(offset, motion).strikes(stone)
  claim passes_clear(pose.cell_of(offset), pose.raisin, motion, stone)

  from = pose.cell_of(offset)
  a_motion_is_rigid(pose, offset, motion)
  (x, y) = (from.x - pose.raisin.x, from.y - pose.raisin.y)
  (stone_x, stone_y) = (stone.x - pose.raisin.x, stone.y - pose.raisin.y)
  match motion {
    :slide(way) => {
      prove every part: Fraction {
        if 0 <= part.done <= part.whole {
          is_a_cell_or_more(
            (from.x - stone.x) * part.whole + way.step.x * part.done,
            (from.y - stone.y) * part.whole + way.step.y * part.done,
            part.whole,
          )
        }
      } by {
        slide_is_clear(from.x - stone.x, from.y - stone.y, way.step.x, way.step.y, part)
      }
    }
    :turn(spin) => {
      prove x != stone_x or y != stone_y
      prove if spin == :clockwise {
        -y != stone_x or x != stone_y
      } else {
        y != stone_x or -x != stone_y
      }

      a_miss_is_off_the_arc(pose.path_of(offset, motion), spin, stone, x, y, stone_x, stone_y)
      prove every angle: Angle {
        if is_within_a_quarter(angle) { is_clear_at(angle, spin, x, y, stone_x, stone_y) }
      } by {
        swing_is_clear(angle, spin, x, y, stone_x, stone_y)
      }
    }
  }
}

proof fn slide_is_clear(x: Int, y: Int, step_x: Int, step_y: Int, part: Fraction) {
  require 0 <= part.done <= part.whole and step_x.abs() + step_y.abs() == 1
  require (x != 0 or y != 0) and (x + step_x != 0 or y + step_y != 0)
  claim is_a_cell_or_more(
    x * part.whole + step_x * part.done,
    y * part.whole + step_y * part.done,
    part.whole,
  )

  (across, down) = (x * part.whole + step_x * part.done, y * part.whole + step_y * part.done)
  prove across.abs() >= part.whole or down.abs() >= part.whole
  product_grows(part.whole, part.whole, across.abs(), across.abs())
  product_grows(part.whole, part.whole, down.abs(), down.abs())
}

spec fn is_off_arc(spin: Spin, x: Int, y: Int, stone_x: Int, stone_y: Int) -> Bool {
  (a, b) = (x * x + y * y, stone_x * stone_x + stone_y * stone_y)
  along = x * stone_x + y * stone_y
  ahead = if spin == :clockwise { x * stone_y - y * stone_x } else { y * stone_x - x * stone_y }
  along < 0 or ahead < 0 or (a + b - 1) * (a + b - 1) >= 4 * a * b
}

proof fn a_miss_is_off_the_arc(
  path: Path,
  spin: Spin,
  stone: Vector,
  x: Int,
  y: Int,
  stone_x: Int,
  stone_y: Int,
) {
  require path.motion == :turn(spin) and not path.strikes(stone)
  require path.from.x - path.pivot.x == x and path.from.y - path.pivot.y == y
  require stone.x - path.pivot.x == stone_x and stone.y - path.pivot.y == stone_y
  require path.to.x - path.pivot.x == if spin == :clockwise { -y } else { y }
  require path.to.y - path.pivot.y == if spin == :clockwise { x } else { -x }
  claim is_off_arc(spin, x, y, stone_x, stone_y)

  (from, to, target) =
    (path.from.minus(path.pivot), path.to.minus(path.pivot), stone.minus(path.pivot))
  prove from.x == x and from.y == y and target.x == stone_x and target.y == stone_y
  if spin == :clockwise {
    prove to.x == -y and to.y == x
    prove from.cross(target) == x * stone_y - y * stone_x
    prove target.cross(to) == x * stone_x + y * stone_y
    prove is_off_arc(:clockwise, x, y, stone_x, stone_y)
  } else {
    prove to.x == y and to.y == -x
    prove to.cross(target) == x * stone_x + y * stone_y
    prove target.cross(from) == y * stone_x - x * stone_y
    prove to.length_squared() == x * x + y * y
    prove is_off_arc(:counterclockwise, x, y, stone_x, stone_y)
  }
}

// `along` and `ahead` are the stone's dot products with where the square starts and where it ends.
proof fn swing_is_clear(angle: Angle, spin: Spin, x: Int, y: Int, stone_x: Int, stone_y: Int) {
  spec (a, b) = (x * x + y * y, stone_x * stone_x + stone_y * stone_y)
  spec along = x * stone_x + y * stone_y
  spec ahead = if spin == :clockwise {
    x * stone_y - y * stone_x
  } else {
    y * stone_x - x * stone_y
  }

  require is_within_a_quarter(angle)
  require x != stone_x or y != stone_y
  require if spin == :clockwise {
    -y != stone_x or x != stone_y
  } else {
    y != stone_x or -x != stone_y
  }

  require is_off_arc(spin, x, y, stone_x, stone_y)

  claim is_clear_at(angle, spin, x, y, stone_x, stone_y)

  (cos, sin, unit) = (angle.cos, angle.sin, angle.unit)
  reach = cos * along + sin * ahead
  prove a + b >= 1
  prove a + b - 2 * along >= 1
  prove a + b - 2 * ahead >= 1
  prove along * along + ahead * ahead == a * b
  reach_is_bounded(angle, along, ahead, a + b - 1)
  prove 2 * unit * reach <= unit * unit * (a + b - 1)
  prove (cos * cos + sin * sin) * a == unit * unit * a
}

proof fn reach_is_bounded(angle: Angle, along: Int, ahead: Int, limit: Int) {
  require is_within_a_quarter(angle)
  require 0 <= limit and 2 * along <= limit and 2 * ahead <= limit
  require along < 0 or ahead < 0 or 4 * (along * along + ahead * ahead) <= limit * limit
  claim 2 * (angle.cos * along + angle.sin * ahead) <= angle.unit * limit

  (cos, sin, unit) = (angle.cos, angle.sin, angle.unit)
  reach = cos * along + sin * ahead
  if along < 0 or ahead < 0 {
    prove cos <= unit and sin <= unit
    mul_monotonic(2 * along, if along < 0 { 0 } else { limit }, cos)
    mul_monotonic(2 * ahead, if ahead < 0 { 0 } else { limit }, sin)
    mul_monotonic(cos, unit, limit)
    mul_monotonic(sin, unit, limit)
  } else {
    // This is the Cauchy-Schwarz inequality.
    aside = cos * ahead - sin * along
    prove reach * reach + aside * aside == unit * unit * (along * along + ahead * ahead)
    mul_monotonic(4 * (along * along + ahead * ahead), limit * limit, unit * unit)
    prove (2 * reach) * (2 * reach) <= (unit * limit) * (unit * limit)
    mul_nonnegative(unit, limit)
    roots_keep_order(2 * reach, unit * limit)
  }
}

proof fn roots_keep_order(low: Int, high: Int) {
  require 0 <= high and low * low <= high * high
  claim low <= high

  product_grows(high + 1, high + 1, low, low)
}
