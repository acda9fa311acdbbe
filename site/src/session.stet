// The game that's being played, and any puzzle that it's waiting for.
import ./kept
import ./marks
import ./picture/playback
import ./ribbons
import ./rules/contest { Contest }
import ./rules/crew { Village }
import ./rules/game { Move }
import ./rules/meadow { Meadow }
import ./rules/opponent { Level }
import ./rules/puzzle { Puzzle }
import ./rules/trial { Trial }
import ./rules/turn { Turn }
import ./sound
import ./standing { Standing }

const turn_milliseconds = 1400.0

// Each tab plays its own game, which begins as the kept one.
pub var contest = kept.contest.mended()

// While there's a try at a puzzle, it's played in place of the contest. It's never saved.
pub var trial: Trial? = none

// The latest turn while it plays out on the meadow, and how far it has got, from 0 to 1.
pub var playing: Turn? = none
pub var progress = 0.0

// A turn is shown as made once it has played out, so that the score never gives away how it ends.
fn played_out(moves: [Move]) -> List<Move> {
  if @playing is none { moves } else { moves[..moves.size - 1] }
}

pub live shown_trial = @trial.map(trial => Trial { ..trial, moves: played_out(trial.moves) })

live standing = match @shown_trial {
  some(trial) => Standing.of_puzzle(trial)
  none => Standing.of_game(Contest { ..@contest, moves: played_out(@contest.moves) })
}

pub live meadow = @standing.meadow
pub live turns = @standing.turns
pub live game = @standing.game
pub live is_over = @standing.is_over

// Whether the page plays Poppy.
pub live has_rival = @standing.rival is not none

// Whether it's time for a person's move, and whether it's time for the page's.
pub live is_waiting = @playing is none and not @is_over and not @standing.is_rivals_turn
pub live is_thinking = @playing is none and not @is_over and @standing.is_rivals_turn

pub live can_undo = @playing is not none or not @turns.is_empty()

pub fn prefers_stillness() -> Bool { Window.matches_media("(prefers-reduced-motion: reduce)") }

pub action play(move: Move) {
  skip if running

  turn = Turn.of(@game, move) else return

  // Everything is saved first, since the page may be left before the turn has played out.
  if @trial is some(trial) { add_to_puzzle(trial, move) } else { add_to_game(turn) }

  @playing = turn
  @progress = 0.0
  sound.hop()
  await advance_to(playback.impact)
  sound.heave(turn.outcome)
  await advance_to(1.0)

  @playing = none
  if @is_over { sound.finish(is_happy: @standing.is_won) }
}

fn add_to_puzzle(trial: Trial, move: Move) {
  next = trial.with_move(move)
  if next.mark() is some(mark) { marks.award(next.puzzle, mark) }
  @trial = next
}

fn add_to_game(turn: Turn) {
  // Puzzles earn no ribbons.
  proved require @trial is none

  next = @contest.with_move(turn.move)
  if @contest.is_rivals_turn() { kept.add_answer(next) } else { kept.replace_with(next) }
  @contest = next
  if turn.after.winner() == Village.bluebell and @contest.rival is some(level) {
    ribbons.award(@contest.meadow, level)
  }
}

fn advance_to(end: F64) {
  if prefers_stillness() { @progress = 1.0 }
  var last_frame = await Window.next_frame()
  while @progress < end {
    now = await Window.next_frame()
    @progress = min(@progress + (now - last_frame) / turn_milliseconds, 1.0)
    last_frame = now
  }
}

// Ends any heave that's playing out. Its move has been made already, and stays made.
fn stop_heave() {
  play.stop()
  @playing = none
}

// The views reach these five through navigation.stet, which also drops a move that's being chosen.
pub fn start_game(meadow: Meadow, rival: Level?) {
  leave_puzzle()
  go_to(Contest { meadow, rival })
}

pub fn open_puzzle(puzzle: Puzzle) {
  stop_heave()
  @trial = Trial { puzzle }
}

pub fn leave_puzzle() {
  stop_heave()
  @trial = none
}

pub fn undo() {
  if not @can_undo { return }
  stop_heave()
  if @trial is some(trial) { @trial = trial.undone() } else { go_to(@contest.undone()) }
}

// Takes up the game that has come back after a crash, if there is one. Returns whether that
// changes what's on the meadow, since it waits behind any puzzle.
pub fn recover() -> Bool {
  recovered = kept.take_recovered() else return false
  @contest = recovered.mended()
  if @trial is not none { return false }
  stop_heave()
  true
}

fn go_to(contest: Contest) {
  // Nothing that's done in a puzzle changes the game.
  proved require @trial is none

  @contest = contest
  kept.replace_with(contest)
}

pub fn find_hint() -> Move? {
  // Asking costs a puzzle its star, even if the person doesn't wait for the answer.
  if edit @trial is some(trial) { trial.is_helped = true }
  await @standing.hint.run()
}

task take_rivals_turn {
  run while @is_thinking
  restart on @contest, @trial

  // A pause lets the person take in their own move first.
  await sleep(450ms)
  search = @standing.rival else return
  move = await search.run()
  play(move else panic("the game isn't over, but there's no move"))
}
