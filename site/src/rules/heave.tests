import ./motion { Pose }

fn at(x: Int, y: Int) -> Vector { Vector { x, y } }

const tip = Morsel { offset: at(2, 0), weight: 2 }

// It weighs 15, so it takes a pull of 2 or a twist of 6.
//
// 3 7 3 2
fn plank() -> Crumb {
  Crumb {
    pose: Pose { raisin: at(5, 5) },
    morsels: [
      Morsel { offset: at(-1, 0), weight: 3 },
      Morsel { offset: at(0, 0), weight: 7 },
      Morsel { offset: at(1, 0), weight: 3 },
      tip,
    ],
  }
}

test "too little effort does nothing" {
  var crumb = plank()
  expect heave(edit crumb, Effort { pull: at(1, 1), twist: 5 }, []) == :still
  expect crumb == plank()
}

test "the crumb slides one cell however hard it's pulled, and may brush past a pebble" {
  var crumb = plank()
  expect heave(edit crumb, Effort { pull: at(20, 0) }, [at(8, 6), at(9, 5)])
    == :moved(:slide(:east))
  expect crumb.pose.raisin == at(6, 5)
}

test "a corner holds until the effort to spare matches its weight" {
  var crumb = plank()
  snag = Snag { motion: :slide(:south), morsels: [tip] }
  expect heave(edit crumb, Effort { pull: at(0, 3) }, [at(7, 6)]) == :snagged(snag, 1)
  expect crumb == plank()

  pieces: List<Piece> = [Piece { cell: at(7, 5), weight: 2 }]
  expect heave(edit crumb, Effort { pull: at(0, 4) }, [at(7, 6)]) == :broke(snag, pieces)
  expect crumb.pose == plank().pose and crumb.weight() == 13
  expect heave(edit crumb, Effort { pull: at(0, 4) }, [at(7, 6)]) == :moved(:slide(:south))
}

test "nothing breaks if a flat side strikes as well as a corner" {
  var crumb = plank()
  expect heave(edit crumb, Effort { pull: at(0, 20) }, [at(6, 6), at(7, 6)]) is :blocked(_)
  expect crumb == plank()
}

test "a turn can't jump a pebble that's clear of where it starts and ends" {
  var crumb = plank()
  expect heave(edit crumb, Effort { twist: 6 }, [at(7, 7)]) is :snagged(_, 2)
  expect heave(edit crumb, Effort { twist: -6 }, [at(7, 7)]) == :moved(:turn(:counterclockwise))
  expect crumb.pose.cell_of(tip.offset) == at(5, 3)
}

test "a hard turn snaps a corner off" {
  var crumb = plank()
  expect heave(edit crumb, Effort { twist: 8 }, [at(7, 7)]).pieces().size == 1
  expect crumb.pose == plank().pose
}

test "two corners that strike at once hold until the effort to spare matches their total weight" {
  // With this other tip it weighs 19, which still takes a pull of 2.
  other_tip = Morsel { offset: at(-2, 0), weight: 4 }
  var crumb = plank()
  crumb.morsels.push(other_tip)
  pebbles = [at(3, 6), at(7, 6)]
  snag = Snag { motion: :slide(:south), morsels: [tip, other_tip] }
  expect heave(edit crumb, Effort { pull: at(0, 7) }, pebbles) == :snagged(snag, 1)
  expect heave(edit crumb, Effort { pull: at(0, 8) }, pebbles).pieces()
    == [Piece { cell: at(7, 5), weight: 2 }, Piece { cell: at(3, 5), weight: 4 }]
}
