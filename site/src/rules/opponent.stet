// The page's player. It tries moves by the game's own rules, so it sees each handhold's twist as
// well as its pull, and sees where a turn would leave its rival's haulers pointing.
import json { Json }
import random
import ./crew { Village }
import ./game { Game, Move, greatest_weight, is_allowed, shares_add_up }
import ./meadow
import ./turn { after_move }

part proofs/search

// `depth` is how many turns ahead it looks, and `attention` is how many of its moves it considers.
pub table Level | title: Str | depth: Int | attention: Int | blurb: Str {
  dozy          | "Dozy"     | 1          | 5              | "They take the best of the first few moves that they see."
  hasty         | "Hasty"    | 1          | 999            | "They try everything, but never think ahead."
  crafty        | "Crafty"   | 2          | 999            | "They think about your answer before they pull."
  cunning       | "Cunning"  | 4          | 999            | "They look four turns ahead, and set traps."
}

pub Level is Json

const victory = 10_000
const unbounded = 1_000_000

// A move, the game that it leads to, and how good that looks for the mover at a glance.
data Branch { move: Move, game: Game, glance: Int }

// Whether a village can make sure of a game that it appraises at `value` or more, `depth` turns
// from now or at the end, whatever its rival does. This tries every move and skips nothing.
spec fn can_force(game: Game, village: Village, depth: Int, value: Int) -> Bool {
  opaque
  if depth <= 0 or game.is_over() {
    if appraise(game, village) returns worth { worth >= value }
  } else if game.to_move() == village {
    any move: Move {
      is_allowed(game, move)
        and if after_move(game, move) returns next { can_force(next, village, depth - 1, value) }
    }
  } else {
    every move: Move {
      not is_allowed(game, move)
        or if after_move(game, move) returns next { can_force(next, village, depth - 1, value) }
    }
  }
}

// The same once this move has been made, which counts as the first of the turns.
spec fn can_force_after(game: Game, move: Move, village: Village, depth: Int, value: Int) -> Bool {
  if after_move(game, move) returns next { can_force(next, village, depth - 1, value) }
}

// This move makes sure of some value, and the rival could hold any other move to no more. A value
// that's off the scale would mean that the rival had no move at all.
spec fn is_best_at(game: Game, move: Move, depth: Int, value: Int) -> Bool {
  can_force_after(game, move, game.to_move(), depth, value)
    and (value >= unbounded or can_force(game, game.to_move().rival(), depth, -value))
}

spec fn is_best_for(game: Game, choice: Move?, depth: Int) -> Bool {
  if choice is some(move) {
    any value: Int { is_best_at(game, move, depth, value) }
  }
}

// The seed chooses among moves that are equally good. There's no move once the game is over.
pub fn choose_move(game: Game, level: Level, seed: Int) -> Move? {
  claim if result is some(move) { is_allowed(game, move) }
  claim if game.moves().size <= level.attention { is_best_for(game, result, level.depth) }

  var rng = random.new(seed), moves = game.moves()
  rng.shuffle(edit moves)
  moves.truncate(level.attention)
  var best: Move? = none, best_value = -unbounded
  spec var tried = List<Move>()
  found = branches(game, moves)
  for at, branch in found {
    invariant if best is some(move) {
      is_allowed(game, move)
        and can_force_after(game, move, game.to_move(), level.depth, best_value)
    }

    invariant best_value >= unbounded or are_held_to(game, tried, level.depth, best_value)
    invariant every done in found[..at] { tried.has(done.move) }

    value = -value_of(branch.game, level.depth - 1, -unbounded, -best_value)
    if best_value < unbounded {
      proof one_more_is_held(game, tried, branch.move, level.depth, best_value, value)
    }

    spec tried = tried + [branch.move]
    if value > best_value { (best, best_value) = (branch.move, value) }
  }

  proof all_are_held(game, tried, level.depth, best_value)
  prove if game.moves().size <= level.attention {
    every move: Move { not is_allowed(game, move) or tried.has(move) }
  }

  prove if best is some(move) and game.moves().size <= level.attention {
    is_best_at(game, move, level.depth, best_value)
  }

  best
}

// Each level looks as far ahead as its blurb tells the player.
pub proof fn levels_keep_their_word(game: Game, seed: Int) {
  require game.moves().size <= 999
  claim is_best_for(game, choose_move(game, :hasty, seed), 1)
  claim is_best_for(game, choose_move(game, :crafty, seed), 2)
  claim is_best_for(game, choose_move(game, :cunning, seed), 4)
}

spec fn leads_to(game: Game, move: Move, end: Game) -> Bool {
  after_move(game, move) returns _
    and if after_move(game, move) returns next { identical(next, end) }
}

// The most promising come first, which lets the search skip most of the rest.
fn branches(game: Game, moves: [Move]) -> List<Branch> {
  claim every branch in result {
    moves.has(branch.move) and leads_to(game, branch.move, branch.game)
  }

  claim every move in moves {
    any branch in result { branch.move == move }
  }

  var found = moves.map(move => {
    next = after_move(game, move)
    Branch { move, game: next, glance: appraise(next, game.to_move()) }
  })

  found.sort_by(branch => -branch.glance)
  found
}

// What the game is worth to the village that's to move, by alpha-beta search. A value outside
// `floor` and `ceiling` can't change what's chosen, so it's only given as one of those.
fn value_of(game: Game, depth: Int, floor: Int, ceiling: Int) -> Int {
  proved require depth >= 0
  spec mover = game.to_move()
  claim if result > floor { can_force(game, mover, depth, result) }
  claim if result < ceiling { can_force(game, mover.rival(), depth, -result) }

  if depth == 0 or game.is_over() {
    value = appraise(game, game.to_move())
    proof ends_at(game, mover, depth, value)
    return value
  }

  var best = floor
  if depth == 1 {
    // Sorting the last moves would mean trying them all, which is the work that it's meant to save.
    moves = game.moves()
    for at, move in moves {
      // One of the moves so far gets `best`, and none gets more.
      invariant if best > floor { can_force(game, mover, depth, best) }
      invariant are_held_to(game, moves[..at], depth, best)

      next = after_move(game, move)
      value = appraise(next, game.to_move())
      proof ends_at(next, mover, 0, value)
      proof one_move_is_enough(game, move, depth, value)
      proof one_more_is_held(game, moves[..at], move, depth, best, value)
      best = max(best, value)
      if best >= ceiling { break }
    }

    proof all_are_held(game, moves, depth, best)
  } else {
    spec var tried = List<Move>()
    found = branches(game, game.moves())
    for at, branch in found {
      invariant if best > floor { can_force(game, mover, depth, best) }

      // A move that was cut short still can't beat `best`.
      invariant are_held_to(game, tried, depth, best)
      invariant every done in found[..at] { tried.has(done.move) }

      value = -value_of(branch.game, depth - 1, -ceiling, -best)
      proof one_move_is_enough(game, branch.move, depth, value)
      proof one_more_is_held(game, tried, branch.move, depth, best, value)
      spec tried = tried + [branch.move]
      best = max(best, value)
      if best >= ceiling { break }
    }

    proof all_are_held(game, tried, depth, best)
  }

  best
}

// How good the game looks for a village, without looking ahead. It's as bad for their rival.
fn appraise(game: Game, village: Village) -> Int {
  lead = 2 * game.share_of(village) - game.full_weight
  if game.winner() is some(winner) {
    // A win is better for coming sooner, and a loss for coming later. One turn outweighs any lead.
    prize = victory - greatest_weight * game.turns_taken
    return lead + (if winner == village { prize } else { -prize })
  }

  half_cells_from_line = 2 * game.crumb.pose.raisin.x - (meadow.width - 1)
  progress = half_cells_from_line * village.home.step.x
  4 * lead + 15 * progress + 8 * game.effort().pull_toward(village.home)
}

pub proof fn one_gains_what_the_other_loses(game: Game) {
  claim appraise(game, :bluebell) == -appraise(game, :poppy)

  shares_add_up(game)
}

// Any win is better than any unfinished game, and that's better than any loss.
pub proof fn winning_comes_first(ended: Game, unfinished: Game, village: Village) {
  require ended.is_over() and not unfinished.is_over()
  claim if ended.winner() == village {
    appraise(ended, village) > appraise(unfinished, village)
  } else {
    appraise(ended, village) < appraise(unfinished, village)
  }
}

// It never puts off a win or hastens a loss, whatever the scores would be.
pub proof fn a_win_is_best_soon_and_a_loss_late(sooner: Game, later: Game, village: Village) {
  require sooner.is_over() and later.winner() == sooner.winner()
  require sooner.turns_taken < later.turns_taken
  claim if sooner.winner() == village {
    appraise(sooner, village) > appraise(later, village)
  } else {
    appraise(sooner, village) < appraise(later, village)
  }

  shares_add_up(sooner)
}

// Between games that end on the same turn, it goes for the greater weight.
pub proof fn more_weight_is_better(more: Game, less: Game, village: Village) {
  require more.is_over() and less.is_over() and more.turns_taken == less.turns_taken
  require more.full_weight == less.full_weight and more.share_of(village) > less.share_of(village)
  claim appraise(more, village) > appraise(less, village)

  shares_add_up(more)
}
