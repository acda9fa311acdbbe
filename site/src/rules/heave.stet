// What one heave does to the crumb, among obstacles.
import ./clearance { no_strike_is_missed, passes_clear }
import ./crumb {
  Crumb, Morsel, Piece, is_brittle, is_core, is_left_after, are_pieces_of, is_whole, lies_clear,
}
import ./effort { Attempt, Effort }
import ./grid { Direction, Vector }
import ./meadow { Ground }
import ./motion { Motion, Pose }

// A motion that was stopped, and the squares that struck something.
pub data Snag { motion: Motion, morsels: List<Morsel> }

pub type Outcome =
  | still
  | moved(Motion)
  | blocked(Snag)
  | snagged(Snag, shortfall: Int)
  | broke(Snag, pieces: List<Piece>)

// The motion that the haulers tried, whether or not it came off.
pub fn Outcome.motion(self) -> Motion? {
  match self {
    :still => none
    :moved(motion) => motion
    :blocked(snag) | :snagged(snag, _) | :broke(snag, _) => snag.motion
  }
}

pub fn Outcome.snag(self) -> Snag? {
  match self {
    :still | :moved(_) => none
    :blocked(snag) | :snagged(snag, _) | :broke(snag, _) => snag
  }
}

pub fn Outcome.pieces(self) -> List<Piece> {
  if self is :broke(_, pieces) { pieces } else { [] }
}

pub spec fn has_room(crumb: Crumb, motion: Motion, obstacles: [Vector]) -> Bool {
  every morsel in crumb.morsels {
    every cell in obstacles { not crumb.pose.path_of(morsel.offset, motion).strikes(cell) }
  }
}

pub spec fn passes_every_stone(crumb: Crumb, motion: Motion, obstacles: [Vector]) -> Bool {
  every morsel in crumb.morsels {
    every stone in obstacles {
      passes_clear(crumb.pose.cell_of(morsel.offset), crumb.pose.raisin, motion, stone)
    }
  }
}

fn strikes_any(pose: Pose, morsel: Morsel, motion: Motion, obstacles: [Vector]) -> Bool {
  claim result == any cell in obstacles { pose.path_of(morsel.offset, motion).strikes(cell) }
  claim if not result and not obstacles.has(pose.cell_of(morsel.offset)) {
    every stone in obstacles {
      passes_clear(pose.cell_of(morsel.offset), pose.raisin, motion, stone)
    }
  }

  path = pose.path_of(morsel.offset, motion)
  prove every stone in obstacles {
    if stone != path.from and path.strikes(stone) returns false {
      passes_clear(path.from, pose.raisin, motion, stone)
    }
  } by {
    no_strike_is_missed(pose, morsel.offset, motion, stone)
  }

  obstacles.any(cell => path.strikes(cell))
}

// No square would be on a stone if the crumb lay this many cells further that way.
spec fn fits_at(crumb: Crumb, way: Direction, cells: Int, obstacles: [Vector]) -> Bool {
  every morsel in crumb.morsels {
    from = crumb.pose.cell_of(morsel.offset)
    every stone in obstacles {
      stone.x != from.x + cells * way.step.x or stone.y != from.y + cells * way.step.y
    }
  }
}

// On ice, a hard enough slide becomes a skid if there's room for all of it. If there isn't, it
// stays a slide, so pulling harder never leaves the crumb short of where a weaker pull would.
pub fn attempt_on(ground: Ground, crumb: Crumb, effort: Effort, obstacles: [Vector]) -> Attempt? {
  spec plain = effort.attempt(crumb.weight())
  claim if ground == :ice
      and plain?.motion is some(:slide(way))
      and 3 * effort.pull_toward(way) >= crumb.weight()
      and fits_at(crumb, way, 1, obstacles)
      and fits_at(crumb, way, 2, obstacles) {
    result?.motion == Motion.skid(way) and has_room(crumb, :skid(way), obstacles)
  } else {
    result == plain
  }

  attempt = try effort.attempt(crumb.weight())
  :slide(way) = attempt.motion else return attempt
  if ground != :ice or not effort.is_enough_to_skid(way, crumb.weight()) { return attempt }
  skid = Motion.skid(way)
  is_stopped = crumb.morsels.any(morsel => strikes_any(crumb.pose, morsel, skid, obstacles))
  if is_stopped { attempt } else { Attempt { ..attempt, motion: skid } }
}

// What's to become of an attempt: it's stopped by just the squares that strike something, and they
// break only if they're all corners, and the effort to spare covers their total weight.
pub spec fn is_fate_of(
  outcome: Outcome,
  attempt: Attempt,
  crumb: Crumb,
  obstacles: [Vector],
) -> Bool {
  struck =
    crumb.morsels.filter(morsel => strikes_any(crumb.pose, morsel, attempt.motion, obstacles))
  only_corners = every morsel in struck { is_brittle(crumb, morsel.offset) }
  load = struck.sum(morsel => morsel.weight)
  snag = outcome.snag() else return struck.is_empty()
  snag.morsels == struck and not struck.is_empty() and match outcome {
    :snagged(_, shortfall) => only_corners and shortfall == load - attempt.spare and shortfall > 0
    :broke(_, _) => only_corners and load <= attempt.spare
    else => not only_corners
  }
}

// The next four rules are claimed both by `heave` and by `Game.play`.

// The motion that's tried is the one that the effort is enough for, and it meets that fate.
pub spec fn follows_the_effort(
  outcome: Outcome,
  effort: Effort,
  before: Crumb,
  obstacles: [Vector],
  ground: Ground,
) -> Bool {
  tried = attempt_on(ground, before, effort, obstacles)
  outcome.motion() == tried?.motion
    and if tried is some(attempt) { is_fate_of(outcome, attempt, before, obstacles) }
}

// The crumb makes that motion if there's room for it, and otherwise stays where it is.
pub spec fn moves_just_if_clear(
  outcome: Outcome,
  before: Crumb,
  after: Crumb,
  obstacles: [Vector],
) -> Bool {
  is_clear = outcome.motion() is some(tried) and has_room(before, tried, obstacles)
  match outcome {
    :moved(motion) => is_clear and after.pose == before.pose.after(motion)
    else => not is_clear and after.pose == before.pose
  }
}

// The corners that broke become pieces, with whatever they alone held on. No other square goes, and
// none is added.
pub spec fn loses_just_what_broke(outcome: Outcome, before: Crumb, after: Crumb) -> Bool {
  are_pieces_of(outcome.pieces(), before, after.morsels)
    and (every morsel in after.morsels { before.morsels.has(morsel) })
    and match outcome {
      :broke(snag, _) => is_left_after(after.morsels, before.morsels, snag.morsels)
      else => after.morsels == before.morsels
    }
}

// However hard it's pulled, the raisin and the squares beside it never break.
pub spec fn keeps_its_core(before: Crumb, after: Crumb) -> Bool {
  every morsel in before.morsels {
    if is_core(morsel.offset) { after.morsels.has(morsel) }
  }
}

// Moves the crumb if the effort is enough and the way is clear. If only corners are in the way,
// they break off when the effort to spare is at least their weight, and the crumb stays put.
pub fn heave(edit crumb: Crumb, effort: Effort, obstacles: [Vector], ground: Ground) -> Outcome {
  // Motion.
  claim follows_the_effort(result, effort, old crumb, obstacles, ground)
  claim moves_just_if_clear(result, old crumb, crumb, obstacles)

  // The crumb never comes to lie on a stone, or passes through one on the way.
  claim if lies_clear(old crumb, obstacles) { lies_clear(crumb, obstacles) }
  claim if lies_clear(old crumb, obstacles) and result is :moved(motion) {
    passes_every_stone(old crumb, motion, obstacles)
  }

  // Breaking.
  claim loses_just_what_broke(result, old crumb, crumb)
  claim keeps_its_core(old crumb, crumb)

  // No weight is lost or made, and what's left is in one piece.
  claim crumb.weight() + result.pieces().sum(piece => piece.weight) == old crumb.weight()
  claim if is_whole(old crumb.morsels) { is_whole(crumb.morsels) }

  attempt = attempt_on(ground, crumb, effort, obstacles) else return :still
  motion = attempt.motion
  struck = crumb.morsels.filter(morsel => strikes_any(crumb.pose, morsel, motion, obstacles))
  if struck.is_empty() {
    crumb.pose = crumb.pose.after(motion)
    return :moved(motion)
  }

  snag = Snag { motion, morsels: struck }
  if not snag.morsels.all(morsel => crumb.is_corner(morsel.offset)) { return :blocked(snag) }
  shortfall = snag.morsels.sum(morsel => morsel.weight) - attempt.spare
  if shortfall > 0 { return :snagged(snag, shortfall) }
  pieces = crumb.break_off(snag.morsels)
  :broke(snag, pieces)
}

data Heaved { outcome: Outcome, crumb: Crumb }

fn heaved(crumb: Crumb, effort: Effort, obstacles: [Vector], ground: Ground) -> Heaved {
  var after = copy crumb
  outcome = heave(edit after, effort, obstacles, ground)
  Heaved { outcome, crumb: after }
}

// Ice never costs the haulers a slide, a turn or a corner. All that it can do is carry the crumb
// one cell further than it would have slid on grass.
pub proof fn ice_only_adds_a_cell(crumb: Crumb, effort: Effort, obstacles: [Vector]) {
  spec grassy = heaved(crumb, effort, obstacles, :grass)
  spec icy = heaved(crumb, effort, obstacles, :ice)
  claim grassy.outcome.motion() is not some(:skid(_))
  claim if icy.outcome.motion() is some(:skid(way)) {
    icy.outcome is :moved(_)
      and grassy.outcome == :moved(:slide(way))
      and icy.crumb.morsels == grassy.crumb.morsels
      and icy.crumb.pose == grassy.crumb.pose.after(:slide(way))
  } else {
    icy == grassy
  }
}
