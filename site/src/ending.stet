// Who won and why, and what to play next.
import ./marks
import ./navigation
import ./rules/crew { Village }
import ./rules/game { Game }
import ./rules/opponent { Level }
import ./rules/trial { Trial, Verdict }
import ./session

fn score_for(winner: Village, game: Game) -> Text {
  "{game.share_of(winner)} to {game.share_of(winner.rival())}"
}

fn describe_ending(winner: Village, delivered_to: Village?, score: Str) -> Text {
  match delivered_to {
    none => "The sun sets, and {winner.title} has more on its side of the line: {score}."
    some(village) if village == winner =>
      "The crumb is in {winner.title}'s barnyard, and the feast is theirs by {score}."
    some(village) =>
      "{village.title} has the crumb, but {winner.title}'s pieces outweigh it, {score}."
  }
}

pub view Ending(winner: Village) {
  live contest = session.contest
  live score = score_for(winner, session.game)
  live is_yours = @contest.rival is not none and winner == :bluebell
  live harder = @contest.rival.map(level => Level.all.get(Int(level) + 1)) else none

  fn start(rival: Level?) { navigation.start_game(@contest.meadow, rival) }

  <section class="prompt ending {winner.name}">
    <div role="status">
      <h2>
        if @is_yours { "You win!" } else { "{winner.title} wins!" }
      </h2>
      <p>{describe_ending(winner, session.game.delivered_to(), @score)}</p>
    </div>
    <div class="row">
      if @is_yours and @harder is some(level) {
        <button class="primary" on.click={start(level)}>"Take on {level.title}"</button>
      }
      <button on.click={start(@contest.rival)}>"Play again"</button>
      if not @is_yours { <button on.click={navigation.undo()}>"Undo"</button> }
    </div>
  </section>
}

fn describe_puzzle_ending(trial: Trial) -> Text {
  game = trial.game()
  winner = game.winner() else return "That was your last move, and the crumb isn't home."
  describe_ending(winner, game.delivered_to(), score_for(winner, game))
}

pub view PuzzleEnding(trial: Trial) {
  live is_solved = trial.verdict() == Verdict.solved

  <section class="prompt ending {if @is_solved { "bluebell" } else { "poppy" }}">
    <div role="status">
      <h2>
        if @is_solved { "Puzzle solved!" } else { "Puzzle failed" }
      </h2>
      <p>
        {describe_puzzle_ending(trial)}
        if trial.mark() is some(mark) {
          " That earns a {mark.name}."
          if not marks.is_saved(trial.puzzle, mark) { " This browser couldn't save it." }
        }
      </p>
    </div>
    <div class="row">
      if @is_solved and trial.puzzle.next() is some(next) {
        <button class="primary" on.click={navigation.open_puzzle(next)}>"Next puzzle"</button>
      }
      <button on.click={navigation.open_puzzle(trial.puzzle)}>"Try again"</button>
      if not @is_solved { <button on.click={navigation.undo()}>"Undo"</button> }
    </div>
  </section>
}
