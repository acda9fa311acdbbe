// The page's player. It tries moves by the game's own rules, so it sees each handhold's twist as
// well as its pull, and sees where a turn would leave its rival's haulers pointing.
import json { Json }
import random
import ./crew { Village }
import ./game { Game, Move, greatest_weight, shares_add_up }
import ./meadow

// `depth` is how many turns ahead it looks, and `attention` is how many of its moves it considers.
pub table Level | title: Str | depth: Int | attention: Int | blurb: Str {
  dozy          | "Dozy"     | 1          | 5              | "They take the best of the first few moves that they see."
  hasty         | "Hasty"    | 1          | 999            | "They try everything, but never think ahead."
  crafty        | "Crafty"   | 2          | 999            | "They think about your answer before they pull."
  cunning       | "Cunning"  | 4          | 999            | "They look four turns ahead, and set traps."
}

pub Level is Json

const victory = 10_000
const unbounded = 1_000_000

// A move, the game that it leads to, and how good that looks for the mover at a glance.
data Branch { move: Move, game: Game, glance: Int }

// The seed chooses among moves that are equally good. There's no move once the game is over.
pub fn choose_move(game: Game, level: Level, seed: Int) -> Move? {
  var rng = random.new(seed)
  var best: Move? = none, best_value = -unbounded
  for branch in branches(game, rng.sample(game.moves(), level.attention)) {
    value = -value_of(branch.game, level.depth - 1, -unbounded, -best_value)
    if value > best_value { (best, best_value) = (branch.move, value) }
  }

  best
}

// The most promising come first, which lets the search skip most of the rest.
fn branches(game: Game, moves: [Move]) -> List<Branch> {
  var found = moves.map(move => {
    next = after(game, move)
    Branch { move, game: next, glance: appraise(next, game.to_move()) }
  })

  found.sort_by(branch => -branch.glance)
  found
}

fn after(game: Game, move: Move) -> Game {
  var next = copy game
  _ = next.play(move) catch _ { panic("the game refused a move that it had listed") }
  next
}

// What the game is worth to the village that's to move, by alpha-beta search. A value outside
// `floor` and `ceiling` can't change what's chosen, so it's only given as one of those.
fn value_of(game: Game, depth: Int, floor: Int, ceiling: Int) -> Int {
  if depth == 0 or game.is_over() { return appraise(game, game.to_move()) }

  var best = floor
  if depth == 1 {
    // Sorting the last moves would mean trying them all, which is the work that it's meant to save.
    for move in game.moves() {
      best = max(best, appraise(after(game, move), game.to_move()))
      if best >= ceiling { break }
    }
  } else {
    for branch in branches(game, game.moves()) {
      best = max(best, -value_of(branch.game, depth - 1, -ceiling, -best))
      if best >= ceiling { break }
    }
  }

  best
}

// How good the game looks for a village, without looking ahead. It's as bad for their rival.
fn appraise(game: Game, village: Village) -> Int {
  lead = 2 * game.share_of(village) - game.full_weight
  if game.winner() is some(winner) {
    // A win is better for coming sooner, and a loss for coming later. One turn outweighs any lead.
    prize = victory - greatest_weight * game.turns_taken
    return lead + (if winner == village { prize } else { -prize })
  }

  half_cells_from_line = 2 * game.crumb.pose.raisin.x - (meadow.width - 1)
  progress = half_cells_from_line * village.home.step.x
  4 * lead + 15 * progress + 8 * game.effort().pull_toward(village.home)
}

pub proof fn one_gains_what_the_other_loses(game: Game) {
  claim appraise(game, :bluebell) == -appraise(game, :poppy)

  shares_add_up(game)
}

// Any win is better than any unfinished game, and that's better than any loss.
pub proof fn winning_comes_first(ended: Game, unfinished: Game, village: Village) {
  require ended.is_over() and not unfinished.is_over()
  claim if ended.winner() == village {
    appraise(ended, village) > appraise(unfinished, village)
  } else {
    appraise(ended, village) < appraise(unfinished, village)
  }
}

// It never puts off a win or hastens a loss, whatever the scores would be.
pub proof fn a_win_is_best_soon_and_a_loss_late(sooner: Game, later: Game, village: Village) {
  require sooner.is_over() and later.winner() == sooner.winner()
  require sooner.turns_taken < later.turns_taken
  claim if sooner.winner() == village {
    appraise(sooner, village) > appraise(later, village)
  } else {
    appraise(sooner, village) < appraise(later, village)
  }

  shares_add_up(sooner)
  shares_add_up(later)
}
