// Ways to reach a position, which the tests of the rules and of the picture share.
import ./game { Game, Move }
import ./meadow { Meadow }

pub fn game_after(meadow: Meadow, moves: [Move]) -> Game {
  var game = Game(meadow)
  for move in moves { _ = game.play(move) }
  game
}

// Each number picks one of the moves that there are, until the game ends.
pub fn picked_moves(meadow: Meadow, choices: [u8]) -> List<Move> {
  var game = Game(meadow), picked = List<Move>()
  for choice in choices {
    moves = game.moves()
    if moves.is_empty() { break }
    move = moves[Int(choice) % moves.size]
    _ = game.play(move)
    picked.push(move)
  }

  picked
}

pub fn after_choices(meadow: Meadow, choices: [u8]) -> Game {
  game_after(meadow, picked_moves(meadow, choices))
}

pub fn found(move: Move?) -> Move { move else panic("there's no move") }
