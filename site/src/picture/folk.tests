import ../rules/grid { Direction }
import ../rules/meadow
import ./layout { angle_of }

// The crumb stays inside the wall, so nobody stands farther out than on it. The button for an aim
// lies along its arrow, and is nearer.
test "wherever a hauler stands and however they pull, their arrow ends in the picture" {
  (layout, hauler, way) = (each(Layout.all), each(Hauler.all), each(Direction.all))
  angle = layout.angle() + angle_of(way)
  for cell in meadow.wall() {
    tip = layout.place_cell(cell) + Point.polar(angle, arrow_length(hauler, angle))
    expect 0.0 < tip.x < layout.width and 0.0 < tip.y < layout.height
  }
}
