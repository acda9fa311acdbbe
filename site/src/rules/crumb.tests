fn morsel(x: Int, y: Int, weight: Weight) -> Morsel { Morsel { offset: Vector { x, y }, weight } }

// @ 1 2
// . . 3
// . . 4
fn hook() -> Crumb {
  Crumb {
    pose: Pose { raisin: Vector { x: 5, y: 5 } },
    morsels: [morsel(0, 0, 3), morsel(1, 0, 1), morsel(2, 0, 2), morsel(2, 1, 3), morsel(2, 2, 4)],
  }
}

test "every bare side is a handhold" {
  handholds = hook().handholds()
  expect handholds.size == 12
  expect handholds.all(handhold => hook().offers(handhold))
  expect handholds.filter(it => it.offset == Vector { x: 2 }).map(it => it.side) == [:east, :north]
  expect not hook().offers(Handhold { offset: Vector { x: 3 }, side: :east })
}

test "a bend and a tip are corners, but the middle of an arm and the raisin aren't" {
  crumb = hook()
  expect crumb.morsels.map(it => crumb.is_corner(it.offset)) == [false, false, true, false, true]
}

test "a square beside the raisin holds firm, even as a tip" {
  stub = Crumb { ..hook(), morsels: [morsel(0, 0, 3), morsel(1, 0, 1)] }
  expect not stub.is_corner(Vector { x: 1 })
}

test "a tip breaks off alone, where it lies" {
  var crumb = hook()
  crumb.pose.facing = :south
  expect crumb.break_off([morsel(2, 2, 4)]) == [Piece { cell: Vector { x: 3, y: 7 }, weight: 4 }]
  expect crumb.weight() == 9
}

test "a bend takes the rest of its arm with it" {
  var crumb = hook()
  expect crumb.break_off([morsel(2, 0, 2)]).map(piece => piece.weight) == [2, 3, 4]
  expect crumb.morsels == [morsel(0, 0, 3), morsel(1, 0, 1)]
}

test "a square that's diagonal to the raisin can be a corner" {
  (x, y) = (each(-1, 1), each(-1, 1))
  block = Crumb {
    ..hook(),
    morsels: [morsel(0, 0, 3), morsel(x, 0, 1), morsel(0, y, 1), morsel(x, y, 1)],
  }

  expect block.morsels.map(it => block.is_corner(it.offset)) == [false, false, false, true]
}

test "a bend takes nothing with it if there's another way round" {
  var crumb = hook()
  crumb.morsels.extend([morsel(1, 1, 1)])
  expect crumb.break_off([morsel(2, 0, 2)]).map(piece => piece.weight) == [2]
}

test "squares that meet only at a point, or have no raisin, aren't one piece" {
  expect hook().is_in_one_piece()
  expect not (Crumb { ..hook(), morsels: [morsel(0, 0, 3), morsel(1, 1, 1)] }).is_in_one_piece()
  expect not (Crumb { ..hook(), morsels: [morsel(1, 0, 1)] }).is_in_one_piece()
}
