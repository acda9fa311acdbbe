test "every map fills the meadow" {
  rows = each(Meadow.all).map().lines()
  expect rows.size == height and rows.all(row => row.size == width)
}

test "every crumb is in one piece, is lopsided, and can't be shared out evenly" {
  crumb = each(Meadow.all).crumb()
  expect crumb.joined_to_raisin().size == crumb.morsels.size
  expect crumb.morsels.any(morsel => not crumb.has(morsel.offset.times(-1)))
  expect crumb.weight() % 2 == 1
}

test "the picnic's map is read as it's drawn" {
  expect Meadow.picnic.pebbles() == [Vector { x: 2, y: 2 }, Vector { x: 9, y: 6 }]
  crumb = Meadow.picnic.crumb()
  expect crumb.pose.raisin == Vector { x: 5, y: 4 } and crumb.weight() == 23
  expect crumb.morsels.has(Morsel { offset: Vector { x: 2, y: 1 }, weight: 1 })
}

test "a meadow's obstacles inside the wall are just the pebbles on its map" {
  meadow = each(Meadow.all)
  obstacles = meadow.obstacles()
  for y, row in meadow.map().lines() {
    for x, mark in row.bytes { expect obstacles.has(Vector { x, y }) == (mark == 'o') }
  }
}

test "the pebbles lie alike for both villages, so that half a turn brings each onto another" {
  pebbles = each(Meadow.all).pebbles()
  expect not pebbles.is_empty()
  for pebble in pebbles {
    expect pebbles.has(Vector { x: 11 - pebble.x, y: 8 - pebble.y })
  }
}

// A crumb gets no smaller than this, so even a hauler who has let go has a move.
test "a crumb that has lost every corner still has more places to stand than there are haulers" {
  var crumb = each(Meadow.all).crumb()
  crumb.morsels.retain(morsel => morsel.offset.length_squared() <= 1)
  expect Set.of(crumb.handholds().map(handhold => handhold.spot())).size > 6
}

test "the wall has no gaps" {
  for y in -1..=height {
    for x in -1..=width {
      expect wall().has(Vector { x, y }) == not (0 <= x < width and 0 <= y < height)
    }
  }
}

test "the villages have six columns each" {
  expect owner_of(Vector { x: 5 }) == :bluebell and owner_of(Vector { x: 6 }) == :poppy
}
