// The algebra behind `no_strike_is_missed`.
part of clearance

// The stone is in none of the cells that the square starts in, crosses or ends in.
spec fn is_off_line(x: Int, y: Int, step_x: Int, step_y: Int, cells: Int) -> Bool {
  (x != 0 or y != 0)
    and (x + step_x != 0 or y + step_y != 0)
    and (cells == 1 or (cells == 2 and (x + 2 * step_x != 0 or y + 2 * step_y != 0)))
}

proof fn way_is_clear(x: Int, y: Int, way: Direction, cells: Int) {
  require is_off_line(x, y, way.step.x, way.step.y, cells)
  claim slides_clear(x, y, way, cells)

  prove every part: Fraction {
    if 0 <= part.done <= cells * part.whole {
      is_a_cell_or_more(
        x * part.whole + way.step.x * part.done,
        y * part.whole + way.step.y * part.done,
        part.whole,
      )
    }
  } by {
    slide_is_clear(x, y, way.step.x, way.step.y, cells, part)
  }
}

proof fn slide_is_clear(x: Int, y: Int, step_x: Int, step_y: Int, cells: Int, part: Fraction) {
  require 0 <= part.done <= cells * part.whole and step_x.abs() + step_y.abs() == 1
  require is_off_line(x, y, step_x, step_y, cells)
  claim is_a_cell_or_more(
    x * part.whole + step_x * part.done,
    y * part.whole + step_y * part.done,
    part.whole,
  )

  (across, down) = (x * part.whole + step_x * part.done, y * part.whole + step_y * part.done)
  prove across.abs() >= part.whole or down.abs() >= part.whole
  product_grows(part.whole, part.whole, across.abs(), across.abs())
  product_grows(part.whole, part.whole, down.abs(), down.abs())
}

spec fn is_off_arc(spin: Spin, x: Int, y: Int, stone_x: Int, stone_y: Int) -> Bool {
  (a, b) = (x * x + y * y, stone_x * stone_x + stone_y * stone_y)
  along = x * stone_x + y * stone_y
  ahead = if spin == :clockwise { x * stone_y - y * stone_x } else { y * stone_x - x * stone_y }
  along < 0 or ahead < 0 or (a + b - 1) * (a + b - 1) >= 4 * a * b
}

proof fn a_miss_is_off_the_arc(
  path: Path,
  spin: Spin,
  stone: Vector,
  x: Int,
  y: Int,
  stone_x: Int,
  stone_y: Int,
) {
  require path.motion == :turn(spin) and not path.strikes(stone)
  require path.from.x - path.pivot.x == x and path.from.y - path.pivot.y == y
  require stone.x - path.pivot.x == stone_x and stone.y - path.pivot.y == stone_y
  require path.to.x - path.pivot.x == if spin == :clockwise { -y } else { y }
  require path.to.y - path.pivot.y == if spin == :clockwise { x } else { -x }
  claim is_off_arc(spin, x, y, stone_x, stone_y)

  (from, to, target) =
    (path.from.minus(path.pivot), path.to.minus(path.pivot), stone.minus(path.pivot))
  if spin == :clockwise {
    prove from.cross(target) == x * stone_y - y * stone_x
    prove target.cross(to) == x * stone_x + y * stone_y
    prove is_off_arc(:clockwise, x, y, stone_x, stone_y)
  } else {
    prove to.x == y and to.y == -x
    prove to.cross(target) == x * stone_x + y * stone_y
    prove target.cross(from) == y * stone_x - x * stone_y
    prove to.length_squared() == x * x + y * y
    prove is_off_arc(:counterclockwise, x, y, stone_x, stone_y)
  }
}

// `along` and `ahead` are the stone's dot products with where the square starts and where it ends.
proof fn swing_is_clear(angle: Angle, spin: Spin, x: Int, y: Int, stone_x: Int, stone_y: Int) {
  spec (a, b) = (x * x + y * y, stone_x * stone_x + stone_y * stone_y)
  spec along = x * stone_x + y * stone_y
  spec ahead = if spin == :clockwise {
    x * stone_y - y * stone_x
  } else {
    y * stone_x - x * stone_y
  }

  require is_within_a_quarter(angle)
  require x != stone_x or y != stone_y
  require if spin == :clockwise {
    -y != stone_x or x != stone_y
  } else {
    y != stone_x or -x != stone_y
  }

  require is_off_arc(spin, x, y, stone_x, stone_y)

  claim is_clear_at(angle, spin, x, y, stone_x, stone_y)

  (cos, sin, unit) = (angle.cos, angle.sin, angle.unit)
  reach = cos * along + sin * ahead
  reach_is_bounded(angle, along, ahead, a + b - 1)
  prove 2 * unit * reach <= unit * unit * (a + b - 1)
}

proof fn reach_is_bounded(angle: Angle, along: Int, ahead: Int, limit: Int) {
  require is_within_a_quarter(angle)
  require 0 <= limit and 2 * along <= limit and 2 * ahead <= limit
  require along < 0 or ahead < 0 or 4 * (along * along + ahead * ahead) <= limit * limit
  claim 2 * (angle.cos * along + angle.sin * ahead) <= angle.unit * limit

  (cos, sin, unit) = (angle.cos, angle.sin, angle.unit)
  reach = cos * along + sin * ahead
  if along < 0 or ahead < 0 {
    prove cos <= unit and sin <= unit
  } else {
    // This is the Cauchy-Schwarz inequality.
    aside = cos * ahead - sin * along
    prove reach * reach + aside * aside == unit * unit * (along * along + ahead * ahead)
    prove (2 * reach) * (2 * reach) <= (unit * limit) * (unit * limit)
    roots_keep_order(2 * reach, unit * limit)
  }
}

proof fn roots_keep_order(low: Int, high: Int) {
  require 0 <= high and low * low <= high * high
  claim low <= high
}
