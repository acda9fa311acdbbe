// A game as it's set up and as it has been played so far. Everything else follows from this.
import ./game { Game, Move }
import ./meadow { Meadow }
import ./turn { Turn }

pub data Contest { meadow: Meadow = :picnic, moves: List<Move> = [] }

// The turns so far, up to the first move that isn't allowed.
pub fn Contest.turns(self) -> List<Turn> {
  var turns = List<Turn>()
  var game = Game(@meadow)
  for move in @moves {
    turn = Turn.of(game, move) else break
    game = turn.after
    turns.push(turn)
  }

  turns
}
