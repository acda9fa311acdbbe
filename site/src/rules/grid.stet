// The whole-number geometry that the rules are written in. x grows eastward and y southward.
import json { Json }

// A cell of the meadow, the way from one cell to another, or a force.
pub data Vector { x: Int = 0, y: Int = 0 }

pub Vector is Json

pub type Spin = clockwise | counterclockwise

pub table Direction | step: Vector {
  east              | Vector { x: 1 }
  south             | Vector { y: 1 }
  west              | Vector { x: -1 }
  north             | Vector { y: -1 }
}

pub Direction is Json

pub fn Vector.plus(self, other: Vector) -> Vector { Vector { x: @x + other.x, y: @y + other.y } }
pub fn Vector.minus(self, other: Vector) -> Vector { Vector { x: @x - other.x, y: @y - other.y } }
pub fn Vector.times(self, factor: Int) -> Vector { Vector { x: @x * factor, y: @y * factor } }
pub fn Vector.length_squared(self) -> Int { @x * @x + @y * @y }

// This is positive if `other` lies clockwise of this vector, and zero if the two are in line.
pub fn Vector.cross(self, other: Vector) -> Int { @x * other.y - @y * other.x }

// Where this vector points once east has been turned to `facing`.
pub fn Vector.facing(self, facing: Direction) -> Vector {
  match facing {
    :east => self
    :south => Vector { x: -@y, y: @x }
    :west => Vector { x: -@x, y: -@y }
    :north => Vector { x: @y, y: -@x }
  }
}

pub table Direction.turned(self, spin: Spin) -> Direction {
  :east  | :clockwise        => :south
  :south | :clockwise        => :west
  :west  | :clockwise        => :north
  :north | :clockwise        => :east
  :east  | :counterclockwise => :north
  :south | :counterclockwise => :east
  :west  | :counterclockwise => :south
  :north | :counterclockwise => :west
}

pub fn Direction.opposite(self) -> Direction { @turned(:clockwise).turned(:clockwise) }

// Where this direction points once east has been turned to `facing`.
pub fn Direction.facing(self, facing: Direction) -> Direction {
  claim result.step == @step.facing(facing)

  match facing {
    :east => self
    :south => @turned(:clockwise)
    :west => @opposite()
    :north => @turned(:counterclockwise)
  }
}

// The direction that would point this way once east had been turned to `facing`.
pub fn Direction.before_facing(self, facing: Direction) -> Direction {
  claim result.facing(facing) == self

  if facing is :south | :north { @facing(facing.opposite()) } else { @facing(facing) }
}
