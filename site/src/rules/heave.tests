import ./motion { Pose }

fn at(x: Int, y: Int) -> Vector { Vector { x, y } }

const tip = Morsel { offset: at(2, 0), weight: 2 }

// It weighs 15, so it takes a pull of 2 or a twist of 6.
//
// 3 7 3 2
fn plank() -> Crumb {
  Crumb {
    pose: Pose { raisin: at(5, 5) },
    morsels: [
      Morsel { offset: at(-1, 0), weight: 3 },
      Morsel { offset: at(0, 0), weight: 7 },
      Morsel { offset: at(1, 0), weight: 3 },
      tip,
    ],
  }
}

test "too little effort does nothing" {
  var crumb = plank()
  expect heave(edit crumb, Effort { pull: at(1, 1), twist: 5 }, [], :grass) == :still
  expect crumb == plank()
}

test "the crumb slides one cell however hard it's pulled, and may brush past a pebble" {
  var crumb = plank()
  expect heave(edit crumb, Effort { pull: at(20, 0) }, [at(8, 6), at(9, 5)], :grass)
    == :moved(:slide(:east))
  expect crumb.pose.raisin == at(6, 5)
}

test "a corner holds until the effort to spare matches its weight" {
  var crumb = plank()
  snag = Snag { motion: :slide(:south), morsels: [tip] }
  expect heave(edit crumb, Effort { pull: at(0, 3) }, [at(7, 6)], :grass) == :snagged(snag, 1)
  expect crumb == plank()

  pieces: List<Piece> = [Piece { cell: at(7, 5), weight: 2 }]
  expect heave(edit crumb, Effort { pull: at(0, 4) }, [at(7, 6)], :grass) == :broke(snag, pieces)
  expect crumb.pose == plank().pose and crumb.weight() == 13
  expect heave(edit crumb, Effort { pull: at(0, 4) }, [at(7, 6)], :grass) == :moved(:slide(:south))
}

test "nothing breaks if a flat side strikes as well as a corner" {
  var crumb = plank()
  expect heave(edit crumb, Effort { pull: at(0, 20) }, [at(6, 6), at(7, 6)], :grass) is :blocked(_)
  expect crumb == plank()
}

test "a turn can't jump a pebble that's clear of where it starts and ends" {
  var crumb = plank()
  expect heave(edit crumb, Effort { twist: 6 }, [at(7, 7)], :grass) is :snagged(_, 2)
  expect heave(edit crumb, Effort { twist: -6 }, [at(7, 7)], :grass)
    == :moved(:turn(:counterclockwise))
  expect crumb.pose.cell_of(tip.offset) == at(5, 3)
}

test "a hard turn snaps a corner off" {
  var crumb = plank()
  expect heave(edit crumb, Effort { twist: 8 }, [at(7, 7)], :grass).pieces().size == 1
  expect crumb.pose == plank().pose
}

test "two corners that strike at once hold until the effort to spare matches their total weight" {
  // With this other tip it weighs 19, which still takes a pull of 2.
  other_tip = Morsel { offset: at(-2, 0), weight: 4 }
  var crumb = plank()
  crumb.morsels.push(other_tip)
  pebbles = [at(3, 6), at(7, 6)]
  snag = Snag { motion: :slide(:south), morsels: [tip, other_tip] }
  expect heave(edit crumb, Effort { pull: at(0, 7) }, pebbles, :grass) == :snagged(snag, 1)
  expect heave(edit crumb, Effort { pull: at(0, 8) }, pebbles, :grass).pieces()
    == [Piece { cell: at(7, 5), weight: 2 }, Piece { cell: at(3, 5), weight: 4 }]
}

// What a heave does to the plank on ice, and where that leaves its raisin.
fn on_ice(effort: Effort, pebbles: [Vector]) -> (Outcome, Vector) {
  var crumb = plank()
  outcome = heave(edit crumb, effort, pebbles, :ice)
  (outcome, crumb.pose.raisin)
}

test "on ice, a pull of a third of the weight skids it two cells, and no pull goes further" {
  expect on_ice(Effort { pull: at(4, 0) }, []) == (:moved(:slide(:east)), at(6, 5))
  expect on_ice(Effort { pull: at(5, 0) }, []) == (:moved(:skid(:east)), at(7, 5))
  expect on_ice(Effort { pull: at(0, -20) }, []) == (:moved(:skid(:north)), at(5, 3))
}

test "only the pull along the slide counts toward a skid, and a tie still goes toward a barn" {
  expect on_ice(Effort { pull: at(-4, 4) }, []) == (:moved(:slide(:west)), at(4, 5))
  expect on_ice(Effort { pull: at(-5, 5) }, []) == (:moved(:skid(:west)), at(3, 5))
}

test "on ice, twist still beats pull" {
  expect on_ice(Effort { pull: at(20, 0), twist: 6 }, []) == (:moved(:turn(:clockwise)), at(5, 5))
}

test "a pebble in the way of a skid's second cell leaves a slide, and breaks nothing" {
  pebble = each(at(7, 7), at(5, 7))
  expect on_ice(Effort { pull: at(0, 20) }, [pebble]) == (:moved(:slide(:south)), at(5, 6))
}

test "a skid can't jump a pebble, which jams, snags or breaks the crumb as it would on grass" {
  (pebble, pull) = (each(at(5, 6), at(7, 6)), each(3, 5, 20))
  var crumb = plank()
  on_grass = heave(edit crumb, Effort { pull: at(0, pull) }, [pebble], :grass)
  expect on_grass.snag() is not none
  expect on_ice(Effort { pull: at(0, pull) }, [pebble]) == (on_grass, at(5, 5))
}

test "a crumb that has lost a corner skids for less" {
  var crumb = plank()
  crumb.morsels[0].weight = 2
  expect heave(edit crumb, Effort { pull: at(0, 4) }, [at(7, 6)], :ice) is :broke(_, _)
  expect crumb.weight() == 12
  expect heave(edit crumb, Effort { pull: at(0, 4) }, [at(7, 6)], :ice) == :moved(:skid(:south))
}
