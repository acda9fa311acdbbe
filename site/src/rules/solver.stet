// Perfect play in a puzzle, for both villages. It counts turns, so a move and its answer are two.
import ./crew { Village }
import ./game { Game, Move }
import ./opponent { after }

// Bluebell has won, with the crumb touching its barnyard.
pub fn is_home(game: Game) -> Bool {
  game.delivered_to() == Village.bluebell and game.winner() == Village.bluebell
}

// Whether Bluebell can get the crumb home within this many turns, whatever Poppy does.
pub fn solves_within(game: Game, turns: Int) -> Bool {
  if turns <= 0 or game.is_over() { return is_home(game) }

  // One move that suits the mover settles it.
  wanted = game.to_move() == :bluebell
  for move in game.moves() {
    if solves_within(after(game, move), turns - 1) == wanted { return wanted }
  }

  not wanted
}

// Bluebell's move that gets the crumb home soonest, if any is sure to within this many turns.
pub fn quickest_move(game: Game, turns: Int) -> Move? {
  for later in 0..turns {
    for move in game.moves() {
      if solves_within(after(game, move), later) { return move }
    }
  }

  none
}

// Poppy's move that keeps the crumb from home for all of these turns, or else for the most of them.
pub fn toughest_answer(game: Game, turns: Int) -> Move? {
  for later in reverse 0..turns {
    for move in game.moves() {
      if not solves_within(after(game, move), later) { return move }
    }
  }

  game.moves().first()
}
