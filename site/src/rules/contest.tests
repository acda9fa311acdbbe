import ./game { aim }

test "a contest is played on its own meadow, from its first move" {
  meadow = each(Meadow.all)
  turns = (Contest { meadow, moves: [aim(:pip, :north), aim(:dot, :south)] }).turns()
  expect turns.size == 2 and turns[0].before == Game(meadow)
}

test "the moves after an impossible one are dropped, even if they could be played" {
  (wren, marge) = (aim(:wren, :north), aim(:marge, :west))
  expect (Contest { moves: [wren, wren, marge] }).mended().moves == [wren]
  expect (Contest { moves: [marge, wren] }).mended().moves.is_empty()
}
