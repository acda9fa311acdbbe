// Where things go in the picture, whose units are hundredths of a cell.
import math { pi }
import ../rules/grid { Direction, Vector }
import ../rules/meadow

pub const cell_size = 100.0

// There's room for a village at each end, and along each side for the wall and the arrow of a
// hauler who stands on it.
const long_side = F64(meadow.width + 5) * cell_size
const short_side = (F64(meadow.height) + 3.5) * cell_size

const meadow_middle = Point { x: F64(meadow.width - 1) / 2.0, y: F64(meadow.height - 1) / 2.0 }

pub data Point { x: F64 = 0.0, y: F64 = 0.0 }
pub Point is vector

pub fn Point.of(vector: Vector) -> Point { Point { x: F64(vector.x), y: F64(vector.y) } }
pub fn Point.polar(angle: F64, radius: F64) -> Point { Point { x: radius }.rotated(angle) }
pub fn Point.length(self) -> F64 { @x.hypot(@y) }
pub fn Point.angle(self) -> F64 { @y.atan2(@x) }
pub fn Point.toward(self, other: Point, part: F64) -> Point { self + (other - self) * part }
pub fn Point.shifted(self, x: F64, y: F64) -> Point { self + Point { x, y } }

// A positive angle is clockwise.
pub fn Point.rotated(self, angle: F64) -> Point {
  Point { x: @x * angle.cos() - @y * angle.sin(), y: @x * angle.sin() + @y * angle.cos() }
}

pub fn angle_of(direction: Direction) -> F64 { F64(Int(direction)) * pi / 2.0 }

// In a tall window the meadow stands on end, with Bluebell at the bottom.
pub table Layout | east: Direction | width: F64 | height: F64 {
  wide           | :east           | long_side  | short_side
  tall           | :north          | short_side | long_side
}

pub fn Layout.angle(self) -> F64 { angle_of(@east) }

// The place in the picture of a point that's given in the meadow's cells.
pub fn Layout.place(self, point: Point) -> Point {
  ((point - meadow_middle) * cell_size).rotated(@angle()).shifted(@width / 2.0, @height / 2.0)
}

pub fn Layout.place_cell(self, cell: Vector) -> Point { @place(Point.of(cell)) }

// These two convert between the meadow's compass and the screen's, on which north is up.
pub fn Layout.on_screen(self, direction: Direction) -> Direction { direction.facing(@east) }
pub fn Layout.in_meadow(self, direction: Direction) -> Direction { direction.before_facing(@east) }
