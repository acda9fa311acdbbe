// The game that's being played.
import ./rules/contest { Contest }
import ./rules/game { Game, Move }

pub var contest = Contest {}

pub live turns = @contest.turns()
pub live game = @turns.last()?.after else Game(@contest.meadow)

// Whether a person can make a move now.
pub live is_waiting = not @game.is_over()

pub fn play(move: Move) {
  if @game.grip_after(move) is not none { @contest.moves.push(move) }
}
