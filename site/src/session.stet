// The game that's being played.
import storage
import worker
import ./picture/playback
import ./ribbons
import ./rules/contest { Contest }
import ./rules/crew { Village }
import ./rules/game { Game, Move }
import ./rules/meadow { Meadow }
import ./rules/opponent { Level, choose_move }
import ./rules/turn { Turn }
import ./sound

const turn_milliseconds = 1400.0

// Each tab plays its own game, and the one that moved last is there when the page is next opened.
live saved = storage.slot("contest", Contest { rival: :dozy })
pub var contest = @saved.value.mended()

// The contest's latest turn while it plays out on the meadow, and how far it has got, from 0 to 1.
pub var playing: Turn? = none
pub var progress = 0.0

// A turn is shown as made once it has played out, so that the score never gives away how it ends.
live played_out = @contest.moves.size - if @playing is none { 0 } else { 1 }
pub live turns = (Contest { ..@contest, moves: @contest.moves[..@played_out] }).turns()
pub live game = @turns.last()?.after else Game(@contest.meadow)

// Whether a person can make a move now.
pub live is_waiting = @playing is none and not @game.is_over() and not @contest.is_rivals_turn()
pub live is_thinking = @playing is none and not @game.is_over() and @contest.is_rivals_turn()

pub live can_undo = not @contest.moves.is_empty()

pub fn prefers_stillness() -> Bool { Window.matches_media("(prefers-reduced-motion: reduce)") }

pub action play(move: Move) {
  skip if running

  turn = Turn.of(@game, move) else return
  winner = turn.after.winner()

  // Everything is saved first, since the page may be left before the turn has played out.
  go_to(@contest.with_move(move))
  if winner == Village.bluebell and @contest.rival is some(level) {
    ribbons.award(@contest.meadow, level)
  }

  @playing = turn
  @progress = 0.0
  sound.hop()
  await advance_to(playback.impact)
  sound.heave(turn.outcome)
  await advance_to(1.0)

  @playing = none
  if winner is some(village) {
    sound.finish(is_happy: village == :bluebell or @contest.rival is none)
  }
}

fn advance_to(end: F64) {
  if prefers_stillness() { @progress = 1.0 }
  var last_frame = await Window.next_frame()
  while @progress < end {
    now = await Window.next_frame()
    @progress = min(@progress + (now - last_frame) / turn_milliseconds, 1.0)
    last_frame = now
  }
}

pub fn start(meadow: Meadow, rival: Level?) {
  play.stop()
  go_to(Contest { meadow, rival })
}

pub fn undo() {
  if not @can_undo { return }
  play.stop()
  go_to(@contest.undone())
}

fn go_to(contest: Contest) {
  @playing = none
  @contest = contest
  @saved.set(contest)
}

// The search runs on another core, so that the meadow keeps moving. If the worker's script can't
// be loaded, it runs here instead.
pub fn search(game: Game, level: Level) -> Move? {
  seed = Random.below(1_000_000)
  answer = await worker.run(() => choose_move(game, level, seed))
  answer else choose_move(game, level, seed)
}

task take_rivals_turn {
  run while @is_thinking
  restart on @contest

  // A pause lets the person take in their own move first.
  await sleep(450ms)
  move = await search(@game, @contest.rival else return)
  play(move else panic("the game isn't over, but there's no move"))
}
