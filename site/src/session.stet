// The game that's being played, and any puzzle that it's waiting for.
import worker
import ./kept
import ./marks
import ./picture/playback
import ./ribbons
import ./rules/contest { Contest }
import ./rules/crew { Village }
import ./rules/game { Game, Move }
import ./rules/meadow { Meadow }
import ./rules/opponent { Level, choose_move }
import ./rules/puzzle { Puzzle }
import ./rules/trial { Trial, Verdict }
import ./rules/turn { Turn }
import ./sound

const turn_milliseconds = 1400.0

// Each tab plays its own game, which begins as the kept one.
pub var contest = kept.contest.mended()

// While there's a try at a puzzle, it's played in place of the contest. It's never saved.
pub var trial: Trial? = none

// The latest turn while it plays out on the meadow, and how far it has got, from 0 to 1.
pub var playing: Turn? = none
pub var progress = 0.0

// A turn is shown as made once it has played out, so that the score never gives away how it ends.
live moves_made = @trial?.moves else @contest.moves
live played_out = @moves_made[..@moves_made.size - if @playing is none { 0 } else { 1 }]

pub live shown_trial = if @trial is some(trial) {
  Trial { ..trial, moves: @played_out }
} else {
  none
}

pub live turns = @shown_trial?.turns() else (Contest { ..@contest, moves: @played_out }).turns()
pub live game = @turns.last()?.after else @trial?.puzzle.start() else Game(@contest.meadow)
pub live meadow = @trial?.puzzle.meadow else @contest.meadow

pub live verdict = if @shown_trial is some(trial) { trial.verdict() } else { none }
pub live is_over = @game.is_over() or @verdict is not none

// Whether the page plays Poppy.
pub live has_rival = @trial is not none or @contest.rival is not none
live is_rivals_turn = @trial?.is_rivals_turn() else @contest.is_rivals_turn()

// Whether a person can make a move now.
pub live is_waiting = @playing is none and not @is_over and not @is_rivals_turn
pub live is_thinking = @playing is none and not @is_over and @is_rivals_turn

pub live can_undo = not @moves_made.is_empty()

pub fn prefers_stillness() -> Bool { Window.matches_media("(prefers-reduced-motion: reduce)") }

pub action play(move: Move) {
  skip if running

  turn = Turn.of(@game, move) else return

  // Everything is saved first, since the page may be left before the turn has played out.
  if @trial is some(trial) {
    next = trial.with_move(move)
    if next.mark() is some(mark) { marks.award(next.puzzle, mark) }
    @trial = next
  } else {
    add_to_game(turn)
  }

  @playing = turn
  @progress = 0.0
  sound.hop()
  await advance_to(playback.impact)
  sound.heave(turn.outcome)
  await advance_to(1.0)

  @playing = none
  if @verdict is some(verdict) {
    sound.finish(is_happy: verdict == :solved)
  } else if @game.winner() is some(village) {
    sound.finish(is_happy: village == :bluebell or @contest.rival is none)
  }
}

fn add_to_game(turn: Turn) {
  // Puzzles earn no ribbons.
  proved require @trial is none

  next = @contest.with_move(turn.move)
  if @contest.is_rivals_turn() { kept.add_answer(next) } else { kept.replace_with(next) }
  @contest = next
  if turn.after.winner() == Village.bluebell and @contest.rival is some(level) {
    ribbons.award(@contest.meadow, level)
  }
}

fn advance_to(end: F64) {
  if prefers_stillness() { @progress = 1.0 }
  var last_frame = await Window.next_frame()
  while @progress < end {
    now = await Window.next_frame()
    @progress = min(@progress + (now - last_frame) / turn_milliseconds, 1.0)
    last_frame = now
  }
}

// Ends any heave that's playing out. Its move has been made already, and stays made.
fn stop_heave() {
  play.stop()
  @playing = none
}

// The views reach these five through navigation.stet, which also drops a move that's being chosen.
pub fn start_game(meadow: Meadow, rival: Level?) {
  leave_puzzle()
  go_to(Contest { meadow, rival })
}

pub fn open_puzzle(puzzle: Puzzle) {
  stop_heave()
  @trial = Trial { puzzle }
}

pub fn leave_puzzle() {
  stop_heave()
  @trial = none
}

pub fn undo() {
  if not @can_undo { return }
  stop_heave()
  if @trial is some(trial) { @trial = trial.undone() } else { go_to(@contest.undone()) }
}

// Takes up the game that has come back after a crash, if there is one. Returns whether that
// changes what's on the meadow, since it waits behind any puzzle.
pub fn recover() -> Bool {
  recovered = kept.take_recovered() else return false
  @contest = recovered.mended()
  if @trial is not none { return false }
  stop_heave()
  true
}

fn go_to(contest: Contest) {
  // Nothing that's done in a puzzle changes the game.
  proved require @trial is none

  @contest = contest
  kept.replace_with(contest)
}

// A search runs on another core, so that the meadow keeps moving. If the worker's script can't
// be loaded, it runs here instead.
fn search(game: Game, level: Level) -> Move? {
  seed = Random.below(1_000_000)
  answer = await worker.run(() => choose_move(game, level, seed))
  answer else choose_move(game, level, seed)
}

fn search_puzzle(trial: Trial) -> Move? {
  answer = await worker.run(() => trial.best_move())
  answer else trial.best_move()
}

pub fn find_hint() -> Move? {
  current = @trial else return await search(@game, :cunning)
  @trial = Trial { ..current, is_helped: true }
  await search_puzzle(current)
}

task take_rivals_turn {
  run while @is_thinking
  restart on @contest, @trial

  // A pause lets the person take in their own move first.
  await sleep(450ms)
  move = match @trial {
    some(trial) => await search_puzzle(trial)
    none => await search(@game, @contest.rival else return)
  }

  play(move else panic("the game isn't over, but there's no move"))
}
