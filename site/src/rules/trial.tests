import random
import ./crew { Village }
import ./game { aim }
import ./sample_games { found }
import ./turn { after_move }

test "hints and answers take each puzzle through all of its moves to the barn" {
  var trial = Trial { puzzle: each(Puzzle.all) }
  for number in 1..=trial.puzzle.length {
    expect trial.verdict() is none and trial.mark() is none and trial.move_number() == number
    trial = trial.with_move(found(trial.best_move()))
    expect trial.move_number() == number
    if number < trial.puzzle.length { trial = trial.with_move(found(trial.best_move())) }
  }

  expect trial.verdict() == Verdict.solved and trial.mark() == Mark.star
  expect (Trial { ..trial, is_helped: true }).mark() == Mark.tick
}

test "a last move that doesn't get home fails, though the game could go on" {
  trial = Trial { puzzle: :doorstep, moves: [aim(:pip, :west)] }
  expect not trial.game().is_over() and trial.verdict() == Verdict.failed
  expect trial.mark() is none and trial.move_number() == 1
}

test "a game that ends in Poppy's barnyard fails, with turns to spare" {
  moves: List<Move> = [aim(:pip, :east), aim(:dot, :north), aim(:wren, :east), aim(:otto, :south)]
  expect verdict_on((Contest { moves }).turns()[3].after, 3) == Verdict.failed
}

test "Poppy's heave solves it too, on the move that it answers" {
  trial = Trial { puzzle: :snap, moves: [aim(:wren, :west), aim(:marge, :west)] }
  expect trial.verdict() == Verdict.solved and trial.move_number() == 1
}

test "there's no hint once Poppy has stopped you" {
  trial = Trial { puzzle: :snap, moves: [aim(:bruno, :north)] }
  answered = trial.with_move(found(trial.best_move()))
  expect answered.verdict() is none and answered.best_move() is none
}

test "Undo takes back a move and its answer, and does nothing at the start" {
  (wren, marge, pip) = (aim(:wren, :west), aim(:marge, :north), aim(:pip, :north))
  fresh = Trial { puzzle: :snap }
  helped = Trial { ..fresh, is_helped: true }
  expect fresh.undone() == fresh
  expect fresh.with_move(wren).undone() == helped
  expect fresh.with_move(wren).with_move(marge).undone() == helped
  expect (Trial { ..fresh, moves: [wren, marge, pip] }).undone().moves == [wren, marge]
}

test "a random try follows the game's rules, and ends with them or with your last move" (
  puzzle: Puzzle,
  seed: Int,
) {
  var rng = random.new(seed), trial = Trial { puzzle }, game = puzzle.start(), yours = 0
  while yours < puzzle.length and not game.is_over() {
    expect trial.verdict() is none and trial.is_rivals_turn() == (game.to_move() == :poppy)
    if game.to_move() == :bluebell { yours += 1 }
    move = game.moves()[rng.below(game.moves().size)]
    (trial, game) = (trial.with_move(move), after_move(game, move))
    expect trial.game() == game and trial.turns().map(turn => turn.move) == trial.moves
  }

  has_won = game.winner() == Village.bluebell and game.delivered_to() == Village.bluebell
  expect trial.verdict() == (if has_won { Verdict.solved } else { Verdict.failed })
  expect trial.move_number() == yours
}
