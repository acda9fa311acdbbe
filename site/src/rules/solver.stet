// Perfect play in a puzzle, for both villages. It counts turns, so a move and its answer are two.
import ./crew { Village }
import ./game { Game, Move, has_reached, is_allowed, shares_add_up }
import ./turn { after_move }

// Bluebell has won, with the crumb touching its barnyard.
pub fn is_home(game: Game) -> Bool {
  spec has_most = 2 * game.share_of(:bluebell) > game.full_weight
  claim if result { has_reached(game.crumb, :bluebell) and has_most }
  claim if has_reached(game.crumb, :bluebell) and not has_reached(game.crumb, :poppy) {
    result == has_most
  }

  proof shares_add_up(game)
  game.delivered_to() == Village.bluebell and game.winner() == Village.bluebell
}

// Whether Bluebell can get the crumb home within this many turns, whatever Poppy does.
pub spec fn can_solve(game: Game, turns: Int) -> Bool {
  opaque
  if turns <= 0 or game.is_over() {
    is_home(game)
  } else if game.to_move() == :bluebell {
    any move: Move {
      is_allowed(game, move)
        and if after_move(game, move) returns next { can_solve(next, turns - 1) }
    }
  } else {
    every move: Move {
      not is_allowed(game, move)
        or if after_move(game, move) returns next { can_solve(next, turns - 1) }
    }
  }
}

// The same once this move has been made, which counts as the first of the turns.
pub spec fn can_solve_after(game: Game, move: Move, turns: Int) -> Bool {
  if after_move(game, move) returns next { can_solve(next, turns - 1) }
}

proof fn more_turns_never_hurt(game: Game, turns: Int, more: Int) {
  claim if turns <= more and can_solve(game, turns) { can_solve(game, more) }

  if turns > 0 {
    prove every move: Move {
      if turns <= more and can_solve_after(game, move, turns) { can_solve_after(game, move, more) }
    } by {
      if after_move(game, move) returns next { more_turns_never_hurt(next, turns - 1, more - 1) }
    }
  }
}

proof fn more_turns_never_hurt_after(game: Game, move: Move, turns: Int, more: Int) {
  claim if turns <= more and can_solve_after(game, move, turns) {
    can_solve_after(game, move, more)
  }

  if after_move(game, move) returns next { more_turns_never_hurt(next, turns - 1, more - 1) }
}

proof fn one_move_settles_it(game: Game, move: Move, turns: Int) {
  require turns > 0 and not game.is_over() and is_allowed(game, move)
  claim if game.to_move() == :bluebell and can_solve_after(game, move, turns) {
    can_solve(game, turns)
  }

  claim if game.to_move() == :poppy and not can_solve_after(game, move, turns) {
    not can_solve(game, turns)
  }
}

proof fn no_move_suits(game: Game, turns: Int) {
  spec wanted = game.to_move() == :bluebell
  claim if turns > 0 and not game.is_over() and every move: Move {
    not is_allowed(game, move) or can_solve_after(game, move, turns) != wanted
  } {
    can_solve(game, turns) != wanted
  }
}

pub fn solves_within(game: Game, turns: Int) -> Bool {
  claim result == can_solve(game, turns)

  if turns <= 0 or game.is_over() { return is_home(game) }

  // One move that suits the mover settles it.
  wanted = game.to_move() == :bluebell
  moves = game.moves()
  for at, move in moves {
    invariant every done in moves[..at] { can_solve_after(game, done, turns) != wanted }

    if solves_within(after_move(game, move), turns - 1) == wanted {
      proof one_move_settles_it(game, move, turns)
      return wanted
    }
  }

  proof no_move_suits(game, turns)
  not wanted
}

// The first move after which it can be solved in time, or else the first after which it can't.
fn first_move_that(game: Game, turns: Int, solves: Bool) -> Move? {
  claim match result {
    some(move) => is_allowed(game, move) and can_solve_after(game, move, turns) == solves
    none => every move: Move {
      not is_allowed(game, move) or can_solve_after(game, move, turns) != solves
    }
  }

  moves = game.moves()
  for at, move in moves {
    invariant every done in moves[..at] { can_solve_after(game, done, turns) != solves }

    if solves_within(after_move(game, move), turns - 1) == solves { return move }
  }

  none
}

// This move solves it within the turns, and within any fewer in which it can be solved.
pub spec fn is_quickest(game: Game, move: Move, turns: Int) -> Bool {
  is_allowed(game, move) and can_solve_after(game, move, turns) and every limit in 1..=turns {
    if can_solve(game, limit) { can_solve_after(game, move, limit) }
  }
}

// If any answer stops it being solved within the turns, or within any fewer, this one does.
pub spec fn is_toughest(game: Game, move: Move, turns: Int) -> Bool {
  is_allowed(game, move) and every limit in 1..=turns {
    if not can_solve(game, limit) { not can_solve_after(game, move, limit) }
  }
}

// Bluebell's best move, if any is sure to get the crumb home in time.
pub fn quickest_move(game: Game, turns: Int) -> Move? {
  claim if game.to_move() == :bluebell and not game.is_over() {
    if result is some(move) { is_quickest(game, move, turns) } else { not can_solve(game, turns) }
  }

  for limit in 1..=turns {
    invariant if game.to_move() == :bluebell and not game.is_over() {
      every fewer in 0..limit { not can_solve(game, fewer) }
    }

    move = first_move_that(game, limit, solves: true) else continue
    prove every more in limit..=turns { can_solve_after(game, move, more) } by {
      more_turns_never_hurt_after(game, move, limit, more)
    }

    return move
  }

  none
}

// Poppy's best move.
pub fn toughest_answer(game: Game, turns: Int) -> Move? {
  claim if game.to_move() == :poppy and not game.is_over() {
    if result is some(move) { is_toughest(game, move, turns) } else { game.moves().is_empty() }
  }

  for limit in reverse 1..=turns {
    invariant if game.to_move() == :poppy and not game.is_over() {
      every more in limit + 1..=turns { can_solve(game, more) }
    }

    move = first_move_that(game, limit, solves: false) else continue
    prove every fewer in 1..=limit { not can_solve_after(game, move, fewer) } by {
      more_turns_never_hurt_after(game, move, fewer, limit)
    }

    return move
  }

  // Every answer hauls the crumb home.
  game.moves().first()
}
