// A game as it's set up and as it has been played so far. Everything else follows from this.
import json { Json }
import ./game { Game, Move }
import ./meadow { Meadow }
import ./opponent { Level }
import ./turn { Turn }

// The page plays Poppy at the `rival` level. With no rival, two people take turns.
pub data Contest { meadow: Meadow = :picnic, rival: Level? = none, moves: List<Move> = [] }
pub Contest is Json

// The turns so far, up to the first move that isn't allowed.
pub fn Contest.turns(self) -> List<Turn> {
  var turns = List<Turn>()
  var game = Game(@meadow)
  for move in @moves {
    turn = Turn.of(game, move) else break
    game = turn.after
    turns.push(turn)
  }

  turns
}

// What's been saved may have been edited, so only the moves that can be played are kept.
pub fn Contest.mended(self) -> Contest {
  Contest { ..self, moves: @turns().map(turn => turn.move) }
}

pub fn Contest.is_rivals_turn(self) -> Bool { @rival is not none and @moves.size % 2 == 1 }

pub fn Contest.with_move(self, move: Move) -> Contest { Contest { ..self, moves: @moves + [move] } }

// Takes back a person's latest move, and the page's answer to it.
pub fn Contest.undone(self) -> Contest {
  var earlier = copy self
  _ = earlier.moves.pop()
  if earlier.is_rivals_turn() { _ = earlier.moves.pop() }
  earlier
}
