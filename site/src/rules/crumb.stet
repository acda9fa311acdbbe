// The crumb's shape: its squares, its handholds, and the corners that can break off.
import json { Json }
import ./grid { Direction, Vector }
import ./motion { Pose }

pub type Weight = Int where 1 <= it <= 9

// One square of the crumb. The raisin's offset is zero.
pub data Morsel { offset: Vector, weight: Weight }

// A square that has broken off. It lies where it broke, and the crumb can be dragged over it.
pub data Piece { cell: Vector, weight: Weight }

// A bare side of the square at `offset`.
pub data Handhold { offset: Vector, side: Direction }
pub Handhold is Json

pub data Crumb { pose: Pose, morsels: List<Morsel> }

// Where a hauler stands to use this handhold, as an offset from the raisin.
pub fn Handhold.spot(self) -> Vector { @offset.plus(@side.step) }

pub fn Crumb.weight(self) -> Int { @morsels.sum(morsel => morsel.weight) }

pub fn Crumb.has(self, offset: Vector) -> Bool { @morsels.any(morsel => morsel.offset == offset) }

pub spec fn lies_clear(crumb: Crumb, obstacles: [Vector]) -> Bool {
  every morsel in crumb.morsels { not obstacles.has(crumb.pose.cell_of(morsel.offset)) }
}

pub fn Crumb.offers(self, handhold: Handhold) -> Bool {
  spec square = handhold.offset
  spec step = handhold.side.step
  claim result
    == (has_square(self, square.x, square.y)
      and not has_square(self, square.x + step.x, square.y + step.y))

  @has(handhold.offset) and not @has(handhold.spot())
}

pub fn Crumb.handholds(self) -> List<Handhold> {
  claim every handhold: Handhold { result.has(handhold) == @offers(handhold) }

  var found = List<Handhold>()
  for at, morsel in @morsels {
    invariant every handhold: Handhold {
      found.has(handhold) == (@offers(handhold) and is_among(handhold.offset, @morsels[..at]))
    }

    spec earlier = found
    for place, side in Direction.all {
      invariant every handhold: Handhold {
        found.has(handhold)
          == (earlier.has(handhold)
            or (@offers(handhold)
              and handhold.offset == morsel.offset
              and Direction.all[..place].has(handhold.side)))
      }

      handhold = Handhold { offset: morsel.offset, side }
      if not @has(handhold.spot()) { found.push(handhold) }
    }
  }

  found
}

// The raisin and the four squares beside it, but not those that are diagonal to it.
pub spec fn is_core(offset: Vector) -> Bool { offset.x.abs() + offset.y.abs() <= 1 }

pub spec fn is_brittle(crumb: Crumb, offset: Vector) -> Bool {
  (x, y) = (offset.x, offset.y)
  north = has_square(crumb, x, y - 1)
  east = has_square(crumb, x + 1, y)
  south = has_square(crumb, x, y + 1)
  west = has_square(crumb, x - 1, y)
  not is_core(offset)
    and not ((north or east) and (east or south) and (south or west) and (west or north))
}

pub spec fn has_square(crumb: Crumb, x: Int, y: Int) -> Bool {
  any morsel in crumb.morsels { morsel.offset.x == x and morsel.offset.y == y }
}

// A corner has two bare sides that meet. The raisin and the squares beside it don't count, so
// however much breaks off, there's always something left to haul.
pub fn Crumb.is_corner(self, offset: Vector) -> Bool {
  claim result == is_brittle(self, offset)

  offset.length_squared() > 1
    and (@is_bare(offset, :east) or @is_bare(offset, :west))
    and (@is_bare(offset, :north) or @is_bare(offset, :south))
}

pub fn Crumb.is_bare(self, offset: Vector, side: Direction) -> Bool {
  not @has(offset.plus(side.step))
}

spec fn is_piece_of(piece: Piece, morsel: Morsel, pose: Pose) -> Bool {
  piece.weight == morsel.weight and piece.cell == pose.cell_of(morsel.offset)
}

// The pieces are just the squares that have gone, with their weights and in their places.
pub spec fn are_pieces_of(pieces: [Piece], before: Crumb, left: [Morsel]) -> Bool {
  (every piece in pieces {
    any morsel in before.morsels {
      not left.has(morsel) and is_piece_of(piece, morsel, before.pose)
    }
  })
    and every morsel in before.morsels {
      left.has(morsel) or any piece in pieces { is_piece_of(piece, morsel, before.pose) }
    }
}

pub spec fn are_beside(a: Vector, b: Vector) -> Bool { (a.x - b.x).abs() + (a.y - b.y).abs() == 1 }

// These offsets start at the raisin, and each of the rest is beside an earlier one.
pub spec fn is_trail(offsets: [Vector]) -> Bool {
  offsets.first() == Vector {} and every later in 1..offsets.size {
    any earlier in 0..later { are_beside(offsets[earlier], offsets[later]) }
  }
}

pub spec fn is_trail_over(trail: [Vector], morsels: [Morsel]) -> Bool {
  is_trail(trail)
    and (every morsel in morsels { trail.has(morsel.offset) })
    and every offset in trail { is_among(offset, morsels) }
}

pub spec fn is_among(offset: Vector, morsels: [Morsel]) -> Bool {
  any morsel in morsels { morsel.offset == offset }
}

// The raisin is among these squares, and they're all joined to it, side by side.
pub spec fn is_whole(morsels: [Morsel]) -> Bool {
  any trail: List<Vector> { is_trail_over(trail, morsels) }
}

// The corners have gone, and no other square has if it's the raisin or is beside one that's left.
pub spec fn is_left_after(left: [Morsel], morsels: [Morsel], corners: [Morsel]) -> Bool {
  every morsel in morsels {
    if morsel.offset == Vector {} {
      left.has(morsel)
    } else if is_among(morsel.offset, corners) {
      not left.has(morsel)
    } else if is_core(morsel.offset)
        or any other in left { are_beside(other.offset, morsel.offset) } {
      left.has(morsel)
    }
  }
}

// Breaks off these corners, along with any squares that only they joined to the raisin.
pub fn Crumb.break_off(edit self, corners: [Morsel]) -> List<Piece> {
  claim @weight() + result.sum(piece => piece.weight) == old @weight()
  claim are_pieces_of(result, old self, @morsels)
  claim @pose == old @pose
  claim every morsel in @morsels { (old @morsels).has(morsel) }
  claim is_left_after(@morsels, old @morsels, corners)
  claim if is_whole(old @morsels) { is_whole(@morsels) }

  joined = @joined_to_raisin(without: corners)
  var kept = List<Morsel>(), pieces = List<Piece>()
  for at, morsel in @morsels {
    invariant every done in @morsels[..at] {
      if joined.has(done.offset) { kept.has(done) }
    }

    invariant every one in kept { joined.has(one.offset) }
    invariant every piece in pieces {
      any done in @morsels[..at] {
        not joined.has(done.offset) and is_piece_of(piece, done, @pose)
      }
    }

    invariant every done in @morsels[..at] {
      joined.has(done.offset) or any piece in pieces { is_piece_of(piece, done, @pose) }
    }

    if joined.has(morsel.offset) {
      kept.push(morsel)
    } else {
      pieces.push(Piece { cell: @pose.cell_of(morsel.offset), weight: morsel.weight })
    }
  }

  prove joined.has(Vector {})
  prove every morsel in @morsels {
    if is_core(morsel.offset) and morsel.offset != Vector {} {
      are_beside(Vector {}, morsel.offset)
    }
  }

  prove if is_whole(@morsels) { is_among(Vector {}, @morsels) }
  prove if is_whole(@morsels) { is_trail_over(joined, kept) }
  @morsels = kept
  pieces
}

// The offsets of the squares that can be reached from the raisin, side by side.
pub fn Crumb.joined_to_raisin(self, without: [Morsel] = []) -> List<Vector> {
  claim is_trail(result)
  claim every offset in result {
    offset == Vector {} or (is_among(offset, @morsels) and not is_among(offset, without))
  }

  claim every offset in result {
    every morsel in @morsels {
      if are_beside(offset, morsel.offset) and not is_among(morsel.offset, without) {
        result.has(morsel.offset)
      }
    }
  }

  var joined: List<Vector> = [Vector {}]
  var visited = 0
  while visited < joined.size {
    for side in Direction.all {
      next = joined[visited].plus(side.step)
      is_lost = without.any(morsel => morsel.offset == next)
      if @has(next) and not is_lost and not joined.has(next) { joined.push(next) }
    }

    visited += 1
  }

  joined
}

pub fn Crumb.is_in_one_piece(self) -> Bool {
  claim if result { is_whole(@morsels) }

  joined = @joined_to_raisin()
  @has(Vector {}) and @morsels.all(morsel => joined.has(morsel.offset))
}
