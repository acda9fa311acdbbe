import ./rules/game { Move, aim }
import ./rules/opponent { Level }

const lost: List<Move> = [
  aim(:pip, :east), aim(:dot, :north), aim(:wren, :east), aim(:otto, :south),
]

const won: List<Move> = [
  aim(:pip, :north), aim(:marge, :west), aim(:wren, :south), aim(:otto, :west), aim(:pip, :west),
  aim(:dot, :west), aim(:wren, :west),
]

fn ending_of(standing: Standing) -> (Bool, Bool) { (standing.is_over, standing.is_won) }

test "a game that has ended is won, unless the page is the winner" {
  rival = each<Level?>(none, :dozy)
  expect ending_of(Standing.of_game(Contest { rival, moves: won[..6] })) == (false, false)
  expect ending_of(Standing.of_game(Contest { rival, moves: won })) == (true, true)
  expect ending_of(Standing.of_game(Contest { rival, moves: lost })) == (true, rival is none)
}

test "a puzzle ends at its last move, and is won only if that solves it" {
  fresh = Trial { puzzle: :doorstep }
  expect ending_of(Standing.of_puzzle(fresh)) == (false, false)
  expect ending_of(Standing.of_puzzle(fresh.with_move(aim(:bruno, :west)))) == (true, true)
  expect ending_of(Standing.of_puzzle(fresh.with_move(aim(:pip, :west)))) == (true, false)
}
