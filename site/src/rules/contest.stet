// A game as it's set up and as it has been played so far. Everything else follows from this.
import json { Json }
import ./game { Game, Move, is_allowed }
import ./meadow { Meadow }
import ./opponent { Level }
import ./turn { Turn }

// The page plays Poppy at the `rival` level. With no rival, two people take turns.
pub data Contest { meadow: Meadow = :picnic, rival: Level? = none, moves: List<Move> = [] }
pub Contest is Json

// These turns make the first of these moves in order. The first is made in `start`, and each of
// the rest in the game that the one before left.
spec fn follow_on(turns: [Turn], moves: [Move], start: Game) -> Bool {
  every at, turn in turns {
    moves.get(at) == turn.move
      and is_allowed(turn.before, turn.move)
      and is_played(turn)
      and turn.after.turns_taken == at + 1
      and identical(turn.before, if at == 0 { start } else { turns[at - 1].after })
  }
}

spec fn is_played(turn: Turn) -> Bool {
  Turn.of(turn.before, turn.move) is some(made) and identical(made, turn)
}

// The turns so far, up to the first move that isn't allowed.
pub fn Contest.turns(self) -> List<Turn> {
  claim result.size <= @moves.size
  claim follow_on(result, @moves, Game(@meadow))
  claim if result.size < @moves.size {
    not is_allowed(result.last()?.after else Game(@meadow), @moves[result.size])
  }

  var turns = List<Turn>()
  var game = Game(@meadow)
  for at, move in @moves {
    invariant turns.size == at
      and game.turns_taken == at
      and follow_on(turns, @moves, Game(@meadow))
    invariant identical(game, turns.last()?.after else Game(@meadow))

    turn = Turn.of(game, move) else break
    game = turn.after
    turns.push(turn)
  }

  turns
}

// What's been saved may have been edited, so only the moves that can be played are kept.
pub fn Contest.mended(self) -> Contest {
  claim result == Contest { ..self, moves: @moves[..@turns().size] }

  Contest { ..self, moves: @turns().map(turn => turn.move) }
}

pub fn Contest.is_rivals_turn(self) -> Bool { @rival is not none and @moves.size % 2 == 1 }

// The page plays all of Poppy's turns, and none of Bluebell's.
pub proof fn the_page_plays_poppy(contest: Contest) {
  require contest.turns().size == contest.moves.size

  claim if contest.turns().last() is some(turn) {
    contest.is_rivals_turn() == (contest.rival is not none and turn.after.to_move() == :poppy)
  } else {
    not contest.is_rivals_turn()
  }
}

pub fn Contest.with_move(self, move: Move) -> Contest { Contest { ..self, moves: @moves + [move] } }

// Takes back a person's latest move, and the page's answer to it.
pub fn Contest.undone(self) -> Contest {
  spec is_answered = @rival is not none and @moves.size % 2 == 0
  spec kept = max(0, @moves.size - if is_answered { 2 } else { 1 })
  claim result.moves == @moves[..kept] and result.meadow == @meadow and result.rival == @rival

  // If it left the page to move, the page would at once play over what had been taken back.
  claim not result.is_rivals_turn()

  var earlier = copy self
  _ = earlier.moves.pop()
  if earlier.is_rivals_turn() { _ = earlier.moves.pop() }
  earlier
}
