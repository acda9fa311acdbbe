import ./contest { Contest }
import ./game { rounds }
import ./heave { Outcome }
import ./sample_games { found }
import ./solver { is_home, quickest_move, solves_within, toughest_answer, turns_by }
import ./turn { Turn }

fn solutions(puzzle: Puzzle) -> List<Move> {
  game = puzzle.start()
  game.moves().filter(move => solves_within(after_move(game, move), puzzle.turn_limit() - 1))
}

fn outcome_of(game: Game, move: Move) -> Outcome {
  Turn.of(game, move)?.outcome else panic("the move isn't allowed")
}

test "there are twelve, shortest first, on every grassy meadow, and no two are alike" {
  expect Puzzle.all.map(it => it.length) == [1, 1, 1, 2, 2, 2, 2, 2, 3, 3, 3, 3]
  expect Meadow.all.all(meadow => Puzzle.all.any(it => it.meadow == meadow) == (meadow != :puddle))
  for puzzle in Puzzle.all {
    expect Puzzle.all.count(it => it.title == puzzle.title or it.start() == puzzle.start()) == 1
  }

  expect Puzzle.doorstep.next() == Puzzle.swing and Puzzle.scraps.next() is none
}

test "a real game reaches each, with Bluebell to move, and it ends before the light fades" {
  puzzle = each(Puzzle.all)
  turns = (Contest { meadow: puzzle.meadow, moves: puzzle.opening() }).turns()
  game = puzzle.start()
  expect turns.size == puzzle.opening().size and turns.last()?.after == game
  expect game.to_move() == :bluebell and not game.is_over()
  expect game.turns_taken + puzzle.turn_limit() <= rounds
}

test "each is solved by one or two first moves, and can't be forced in fewer moves" {
  set_time_limit(120s)
  puzzle = each(Puzzle.all)
  expect 1 <= solutions(puzzle).size <= 2

  // That's with one move fewer, and Poppy's answer to it, which might bring the crumb home too.
  expect not solves_within(puzzle.start(), 2 * (puzzle.length - 1))
}

test "a search that skips nothing finds the same solutions to the shorter ones" {
  set_time_limit(120s)
  puzzle = each(Puzzle.all.filter(it => it.length <= 2))
  game = puzzle.start()
  expect game.moves()
      .filter(move => turns_by(game, move, puzzle.turn_limit()) == puzzle.turn_limit())
    == solutions(puzzle)
}

test "at least four begin with a turn, and at least two with a break" {
  set_time_limit(120s)
  outcomes = Puzzle.all.map(it => solutions(it).map(move => outcome_of(it.start(), move)))
  expect outcomes.count(all => all.all(it => it is :moved(:turn(_)))) >= 4
  expect outcomes.count(all => all.all(it => it is :broke(_, _))) >= 2
}

fn hints_get_home(game: Game, turns: Int) -> Bool {
  if game.is_over() or turns == 0 { return is_home(game) }
  if game.to_move() == :poppy {
    return game.moves().all(move => hints_get_home(after_move(game, move), turns - 1))
  }

  hints_get_home(after_move(game, quickest_move(game, turns) else return false), turns - 1)
}

test "following the hints solves each, whatever Poppy does" {
  set_time_limit(120s)
  puzzle = each(Puzzle.all)
  expect hints_get_home(puzzle.start(), puzzle.turn_limit())
}

test "Poppy lets no wrong first move through" {
  set_time_limit(120s)
  puzzle = each(Puzzle.all.filter(it => it.length > 1))
  (start, right) = (puzzle.start(), solutions(puzzle))
  for move in start.moves().filter(move => not right.has(move)) {
    game = after_move(start, move)
    answered = after_move(game, found(toughest_answer(game, puzzle.turn_limit() - 1)))
    expect not is_home(answered) and quickest_move(answered, puzzle.turn_limit() - 2) is none
  }
}

test "On the Doorstep: two of 26 moves slide it home" {
  game = Puzzle.doorstep.start()
  expect game.moves().size == 26 and game.is_resting(:wren)
  expect solutions(:doorstep) == [aim(:bruno, :west), grab(:bruno, -1, -2, :north)]
  for move in solutions(:doorstep) {
    expect outcome_of(game, move) == :moved(:slide(:west))
    expect after_move(game, move).share_of(:bluebell) == 25
  }
}

test "Snap!: one of 28 moves solves it, and Poppy's answer doesn't haul it home" {
  start = Puzzle.snap.start()
  expect start.moves().size == 28 and solutions(:snap) == [aim(:wren, :west)]
  expect outcome_of(start, aim(:wren, :west)).pieces().map(piece => piece.weight) == [1]

  game = after_move(start, aim(:wren, :west))
  holding = game.moves().filter(move => not is_home(after_move(game, move)))
  expect (game.moves().size, holding.size) == (24, 11)
  expect holding.has(found(toughest_answer(game, 2)))
}

test "Snap!: after Bruno pulls up, Poppy plays one of the 20 answers that stop you" {
  game = after_move(Puzzle.snap.start(), aim(:bruno, :north))
  stopping = game.moves().filter(move => turns_by(game, move, 2) > 2)
  expect (game.moves().size, stopping.size) == (22, 20)
  expect stopping.has(found(toughest_answer(game, 2)))
}

test "The Long Way Round: one of 26 moves solves it, and Poppy makes you use all three" {
  set_time_limit(120s)
  (start, key) = (Puzzle.roundabout.start(), grab(:bruno, 2, 0, :north))
  expect start.moves().size == 26 and solutions(:roundabout) == [key]
  expect outcome_of(start, key) == :moved(:turn(:counterclockwise))

  game = after_move(start, key)
  longest = game.moves().filter(move => turns_by(game, move, 3) > 3)
  expect (game.moves().size, longest.size) == (26, 5)
  expect longest.has(found(toughest_answer(game, 4)))
}
