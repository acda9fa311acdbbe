import ./crew { Hauler }
import ./crumb { Handhold }

const pose = Pose { raisin: Vector { x: 6, y: 4 } }

fn grip(hauler: Hauler, x: Int, y: Int, side: Direction, pull: Direction) -> Grip {
  Grip { hauler, handhold: Handhold { offset: Vector { x, y }, side }, pull }
}

fn effort(x: Int, y: Int, twist: Int) -> Effort { Effort { pull: Vector { x, y }, twist } }

test "a pull in line with the raisin has no twist" {
  expect effort_of(grip(:bruno, -2, 0, :west, :west), pose) == effort(-5, 0, 0)
}

test "leverage is counted from where the hauler stands" {
  expect effort_of(grip(:wren, -2, 0, :west, :north), pose) == effort(0, -3, 9)
  expect effort_of(grip(:dot, 1, -1, :north, :west), pose) == effort(-2, 0, -4)
}

test "a turn carries a pull round with it, and keeps its twist" {
  turned = pose.after(:turn(:clockwise))
  expect effort_of(grip(:wren, -2, 0, :west, :north), turned) == effort(3, 0, 9)
}

test "both villages' pulls go into one sum" {
  grips = [
    grip(:bruno, -1, 1, :west, :west),
    grip(:marge, 1, -1, :east, :east),
    grip(:pip, 1, 0, :south, :south),
  ]

  expect total_effort(grips, pose) == effort(0, 2, 12)
  expect total_effort([], pose) == effort(0, 0, 0)
}

test "a crumb of 26 takes a pull of 3 or a twist of 11" {
  expect effort(2, -2, 10).attempt(26) is none
  expect effort(-3, 0, 10).attempt(26) == Attempt { motion: :slide(:west), spare: 0 }
  expect effort(4, 7, 0).attempt(26) == Attempt { motion: :slide(:south), spare: 4 }
  expect effort(10, 0, -12).attempt(26) == Attempt { motion: :turn(:counterclockwise), spare: 1 }
}

test "a lighter crumb moves for less" {
  expect effort(2, 0, 0).attempt(24) == Attempt { motion: :slide(:east), spare: 0 }
  expect effort(0, 0, 10).attempt(25) == Attempt { motion: :turn(:clockwise), spare: 0 }
}

test "a pull on the diagonal goes toward a barn" {
  expect effort(-5, 5, 0).attempt(23)?.motion == Motion.slide(:west)
  expect effort(5, -5, 0).attempt(23)?.motion == Motion.slide(:east)
}
