fn is_at(point: Point, x: F64, y: F64) -> Bool { (point - Point { x, y }).length() < 0.001 }

test "a wide picture has the meadow in its middle, with north at the top" {
  expect is_at(Layout.wide.place_cell(Vector {}), 300.0, 225.0)
  expect is_at(Layout.wide.place_cell(Vector { x: 11, y: 8 }), 1400.0, 1025.0)
}

test "a tall picture has Bluebell's end at the bottom" {
  expect is_at(Layout.tall.place_cell(Vector {}), 225.0, 1400.0)
  expect Layout.tall.on_screen(:west) == :south
}

test "a step in the meadow shows as a step in the direction that the screen names" {
  (layout, direction) = (each(Layout.all), each(Direction.all))
  step = layout.place_cell(direction.step) - layout.place_cell(Vector {})
  expected = Point.of(layout.on_screen(direction).step) * cell_size
  expect is_at(step, expected.x, expected.y)
}
