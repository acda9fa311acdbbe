// No crumb has more than nine squares that can break off. Here they fall in just three cells.
test "every piece is drawn in its own cell, clear of the others, and big enough to see" (
  columns: [u8; 9],
) {
  count = each(0..=9)
  pieces = columns[..count].map(column => Piece { cell: Vector { x: Int(column) % 3 }, weight: 2 })
  lumps = lumps_of(pieces)
  expect lumps.map(lump => lump.piece) == pieces
  for i, lump in lumps {
    expect lump.radius > 0.12
    expect (lump.at - Point.of(lump.piece.cell)).length() + lump.radius < 0.501
    for other in lumps[..i] {
      expect (lump.at - other.at).length() > lump.radius + other.radius - 0.001
    }
  }
}
