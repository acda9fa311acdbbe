import math { pi }

const origin = Pose { raisin: Vector {} }

fn struck_cells(offset: Vector, motion: Motion) -> List<(Int, Int)> {
  path = origin.path_of(offset, motion)
  var cells = List<(Int, Int)>()
  for y in -6..=6 {
    for x in -6..=6 {
      cell = Vector { x, y }
      if cell != offset and path.strikes(cell) { cells.push((x, y)) }
    }
  }

  cells
}

test "a slide strikes only the next cell" {
  expect struck_cells(Vector { x: 2, y: 1 }, :slide(:north)) == [(2, 0)]
}

test "a skid strikes the cell that it crosses, as well as the one that it ends in" {
  expect struck_cells(Vector { x: 2, y: 1 }, :skid(:north)) == [(2, -1), (2, 0)]
}

test "a turn strikes the cells along its arc, and none behind it" {
  expect struck_cells(Vector { x: 1 }, :turn(:clockwise)) == [(0, 1), (1, 1)]
  expect struck_cells(Vector { x: 1 }, :turn(:counterclockwise)) == [(0, -1), (1, -1)]
  expect struck_cells(Vector { x: 2 }, :turn(:clockwise))
    == [(1, 1), (2, 1), (0, 2), (1, 2), (2, 2)]
}

test "the raisin turns on the spot" { expect struck_cells(Vector {}, :turn(:clockwise)).is_empty() }

test "four quarter turns bring the crumb back" (facing: Direction, spin: Spin) {
  start = Pose { raisin: Vector { x: 4, y: 2 }, facing }
  half = start.after(:turn(spin)).after(:turn(spin))
  expect half.cell_of(Vector { x: 2, y: 1 }) == start.cell_of(Vector { x: -2, y: -1 })
  expect half.after(:turn(spin)).after(:turn(spin)) == start
}

// The least distance from the middle of `stone` to a real square as it swings, a degree at a time.
// In the square's own frame, it's the stone that swings, the other way.
fn closest_approach(offset: Vector, spin: Spin, stone: Vector) -> F64 {
  var closest = F64.infinity()
  for degrees in 0..=90 {
    angle = F64(degrees) * pi / (if spin == :clockwise { -180.0 } else { 180.0 })
    x = F64(stone.x) * angle.cos() - F64(stone.y) * angle.sin() - F64(offset.x)
    y = F64(stone.x) * angle.sin() + F64(stone.y) * angle.cos() - F64(offset.y)
    closest = min(closest, max(x.abs() - 0.5, 0.0).hypot(max(y.abs() - 0.5, 0.0)))
  }

  closest
}

test "the whole-number sweep agrees with a square that really swings" {
  spin = each(Spin.clockwise, Spin.counterclockwise)
  offset = Vector { x: each(-3..=3), y: each(-3..=3) }
  struck = struck_cells(offset, :turn(spin))
  for y in -6..=6 {
    for x in -6..=6 {
      if (Vector { x, y }) == offset { continue }
      gap = closest_approach(offset, spin, Vector { x, y })
      expect if struck.has((x, y)) { gap < 0.5 } else { gap > 0.29 }
    }
  }
}
