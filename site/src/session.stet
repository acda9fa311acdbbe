// The game that's being played.
import ./rules/contest { Contest }
import ./rules/game { Game, Move }
import ./rules/turn { Turn }

const turn_milliseconds = 1400.0

pub var contest = Contest {}

// The turn that's playing out on the meadow, and how far it has got, from 0 to 1.
pub var playing: Turn? = none
pub var progress = 0.0

// A turn counts once it has played out, so that the score never gives away how it ends.
pub live turns = @contest.turns()
pub live game = @turns.last()?.after else Game(@contest.meadow)

// Whether a person can make a move now.
pub live is_waiting = @playing is none and not @game.is_over()

pub fn prefers_stillness() -> Bool { Window.matches_media("(prefers-reduced-motion: reduce)") }

pub action play(move: Move) {
  skip if running

  @playing = Turn.of(@game, move) else return
  @progress = 0.0
  start = await Window.next_frame()
  while @progress < 1.0 {
    now = await Window.next_frame()
    @progress = if prefers_stillness() { 1.0 } else { min((now - start) / turn_milliseconds, 1.0) }
  }

  @contest.moves.push(move)
  @playing = none
}
