// One try at a puzzle: the moves so far, how it ends, and the mark that it earns.
import ./contest { Contest }
import ./game { Game, Move }
import ./puzzle { Puzzle }
import ./solver { can_solve, is_home, is_quickest, is_toughest, quickest_move, toughest_answer }
import ./turn { Turn }

// `moves` are both villages', since the puzzle's start. It's helped once Hint or Undo is used.
pub data Trial { puzzle: Puzzle, moves: List<Move> = [], is_helped: Bool = false }

pub type Verdict = solved | failed

// A later mark outranks an earlier one.
pub type Mark = tick | star

pub fn Trial.turns(self) -> List<Turn> {
  opening = @puzzle.opening()
  (Contest { meadow: @puzzle.meadow, moves: opening + @moves }).turns()[opening.size..]
}

pub fn Trial.game(self) -> Game { @turns().last()?.after else @puzzle.start() }

fn Trial.turns_left(self) -> Int { @puzzle.turn_limit() - @moves.size }

// This is none while the try goes on.
fn verdict_on(game: Game, turns_left: Int) -> Verdict? {
  claim (result == Verdict.solved) == is_home(game)
  claim (result is none) == (not game.is_over() and turns_left > 0)

  if is_home(game) { return :solved }
  if game.is_over() or turns_left <= 0 { :failed } else { none }
}

pub fn Trial.verdict(self) -> Verdict? {
  claim (result == Verdict.solved) == is_home(@game())

  // It stops at Bluebell's last move, so Poppy never answers that.
  claim (result is none) == (not @game().is_over() and (@moves.size + 1) / 2 < @puzzle.length)

  verdict_on(@game(), @turns_left())
}

pub fn Trial.mark(self) -> Mark? {
  claim (result is not none) == is_home(@game())
  claim if result is some(mark) { (mark == :star) == not @is_helped }

  if @verdict() != Verdict.solved { return none }
  if @is_helped { :tick } else { :star }
}

// Which of Bluebell's moves is being made or answered, or which one the try ended on.
pub fn Trial.move_number(self) -> Int {
  if @verdict() is none { @moves.size / 2 + 1 } else { @moves.size.ceil_div(2) }
}

pub fn Trial.is_rivals_turn(self) -> Bool { @moves.size % 2 == 1 }

pub fn Trial.with_move(self, move: Move) -> Trial { Trial { ..self, moves: @moves + [move] } }

// Takes back Bluebell's latest move, and any answer to it.
pub fn Trial.undone(self) -> Trial {
  claim result.puzzle == @puzzle and not result.is_rivals_turn()
  claim result.moves == @moves[..max(0, @moves.size - 1) / 2 * 2]
  claim result.is_helped == (@is_helped or not @moves.is_empty())

  if @moves.is_empty() { return self }
  kept = @moves.size - if @is_rivals_turn() { 1 } else { 2 }
  Trial { ..self, moves: @moves[..kept], is_helped: true }
}

// Poppy's answer, or the hint for Bluebell, who has none if Poppy can stop every move.
pub fn Trial.best_move(self) -> Move? {
  spec now = @game()
  spec left = 2 * @puzzle.length - 1 - @moves.size
  claim if not now.is_over() {
    match (now.to_move(), result) {
      (:bluebell, some(move)) => is_quickest(now, move, left)
      (:bluebell, none) => not can_solve(now, left)
      (:poppy, some(move)) => is_toughest(now, move, left)
      (:poppy, none) => now.moves().is_empty()
    }
  }

  (game, turns) = (@game(), @turns_left())
  if game.to_move() == :poppy { toughest_answer(game, turns) } else { quickest_move(game, turns) }
}
