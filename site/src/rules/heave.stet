// What one heave does to the crumb, among obstacles.
import ./crumb { Crumb, Morsel, Piece, is_piece_of, lies_clear }
import ./effort { Effort }
import ./grid { Vector }
import ./motion { Motion }

// A motion that was stopped, and the squares that struck something.
pub data Snag { motion: Motion, morsels: List<Morsel> }

pub type Outcome =
  | still
  | moved(Motion)
  | blocked(Snag)
  | snagged(Snag, shortfall: Int)
  | broke(Snag, pieces: List<Piece>)

// The motion that the haulers tried, whether or not it came off.
pub fn Outcome.motion(self) -> Motion? {
  match self {
    :still => none
    :moved(motion) => motion
    :blocked(snag) | :snagged(snag, _) | :broke(snag, _) => snag.motion
  }
}

pub fn Outcome.snag(self) -> Snag? {
  match self {
    :still | :moved(_) => none
    :blocked(snag) | :snagged(snag, _) | :broke(snag, _) => snag
  }
}

pub fn Outcome.pieces(self) -> List<Piece> {
  if self is :broke(_, pieces) { pieces } else { [] }
}

pub spec fn has_room(crumb: Crumb, motion: Motion, obstacles: [Vector]) -> Bool {
  every morsel in crumb.morsels {
    every cell in obstacles { not crumb.pose.path_of(morsel.offset, motion).strikes(cell) }
  }
}

// Moves the crumb if the effort is enough and the way is clear. If only corners are in the way,
// they break off when the effort to spare is at least their weight, and the crumb stays put.
pub fn heave(edit crumb: Crumb, effort: Effort, obstacles: [Vector]) -> Outcome {
  spec tried = effort.attempt(old crumb.weight())?.motion
  claim result.motion() == tried
  claim if tried is some(motion) and has_room(old crumb, motion, obstacles) {
    result is :moved(_) and crumb.pose == (old crumb.pose).after(motion)
  } else {
    result is not :moved(_) and crumb.pose == old crumb.pose
  }

  claim if lies_clear(old crumb, obstacles) { lies_clear(crumb, obstacles) }
  claim crumb.weight() + result.pieces().sum(piece => piece.weight) == old crumb.weight()
  claim every piece in result.pieces() {
    any morsel in old crumb.morsels { is_piece_of(piece, morsel, old crumb.pose) }
  }

  claim result is :broke(_, _) or crumb.morsels == old crumb.morsels

  attempt = effort.attempt(crumb.weight()) else return :still
  motion = attempt.motion
  struck = crumb.morsels.filter(morsel => {
    path = crumb.pose.path_of(morsel.offset, motion)
    obstacles.any(cell => path.strikes(cell))
  })

  if struck.is_empty() {
    crumb.pose = crumb.pose.after(motion)
    return :moved(motion)
  }

  snag = Snag { motion, morsels: struck }
  if not snag.morsels.all(morsel => crumb.is_corner(morsel.offset)) { return :blocked(snag) }
  shortfall = snag.morsels.sum(morsel => morsel.weight) - attempt.spare
  if shortfall > 0 { return :snagged(snag, shortfall) }
  pieces = crumb.break_off(snag.morsels)
  :broke(snag, pieces)
}
