// Why the search can skip what it skips.
part of opponent

// After any of these moves, the mover's rival can keep them from getting more than `value`.
spec fn are_held_to(game: Game, moves: [Move], depth: Int, value: Int) -> Bool {
  every move in moves {
    can_force_after(game, move, game.to_move().rival(), depth, -value)
  }
}

proof fn ends_at(game: Game, village: Village, depth: Int, value: Int) {
  require depth <= 0 or game.is_over()
  require appraise(game, village) == value
  claim can_force(game, village, depth, value) and can_force(game, village.rival(), depth, -value)

  shares_add_up(game)
}

proof fn less_is_easier(game: Game, village: Village, depth: Int, value: Int, less: Int) {
  claim if less <= value and can_force(game, village, depth, value) {
    can_force(game, village, depth, less)
  }

  if depth > 0 {
    prove every move: Move {
      if less <= value and can_force_after(game, move, village, depth, value) {
        can_force_after(game, move, village, depth, less)
      }
    } by {
      if after_move(game, move) returns next {
        less_is_easier(next, village, depth - 1, value, less)
      }
    }
  }
}

proof fn one_move_is_enough(game: Game, move: Move, depth: Int, value: Int) {
  require depth > 0 and not game.is_over() and is_allowed(game, move)
  claim if can_force_after(game, move, game.to_move(), depth, value) {
    can_force(game, game.to_move(), depth, value)
  }
}

proof fn one_more_is_held(
  game: Game,
  moves: [Move],
  move: Move,
  depth: Int,
  best: Int,
  value: Int,
) {
  spec rival = game.to_move().rival()

  require are_held_to(game, moves, depth, best)

  claim if can_force_after(game, move, rival, depth, -value) {
    are_held_to(game, moves + [move], depth, max(best, value))
  }

  prove every each in moves + [move] {
    if can_force_after(game, move, rival, depth, -value) {
      can_force_after(game, each, rival, depth, -max(best, value))
    }
  } by {
    if after_move(game, each) returns next {
      less_is_easier(next, rival, depth - 1, -best, -max(best, value))
      less_is_easier(next, rival, depth - 1, -value, -max(best, value))
    }
  }
}

proof fn all_are_held(game: Game, moves: [Move], depth: Int, value: Int) {
  require depth > 0
  claim if not game.is_over()
      and are_held_to(game, moves, depth, value)
      and every move: Move { not is_allowed(game, move) or moves.has(move) } {
    can_force(game, game.to_move().rival(), depth, -value)
  }
}
