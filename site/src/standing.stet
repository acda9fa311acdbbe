// How a game or a puzzle stands, in the same terms for both, so that the page needn't ask which.
import ./rules/contest { Contest }
import ./rules/crew { Village }
import ./rules/game { Game }
import ./rules/meadow { Meadow }
import ./rules/trial { Trial, Verdict }
import ./rules/turn { Turn }
import ./search { Search }

pub data Standing {
  meadow: Meadow,
  // The turns that have been played, which in a puzzle are those since its start.
  turns: List<Turn>,
  game: Game,
  is_over: Bool,
  // Whether it has ended in a way that someone at the screen is glad of.
  is_won: Bool,
  is_rivals_turn: Bool,
  // How the page finds Poppy's moves. This is none between two people.
  rival: Search?,
  hint: Search,
}

pub fn Standing.of_game(contest: Contest) -> Standing {
  turns = contest.turns()
  game = turns.last()?.after else Game(contest.meadow)
  Standing {
    meadow: contest.meadow,
    turns,
    game,
    is_over: game.is_over(),
    is_won: if contest.rival is none { game.is_over() } else { game.winner() == Village.bluebell },
    is_rivals_turn: contest.is_rivals_turn(),
    rival: contest.rival.map(level => Search.opponent(game, level)),
    hint: :opponent(game, :cunning),
  }
}

pub fn Standing.of_puzzle(trial: Trial) -> Standing {
  (turns, verdict) = (trial.turns(), trial.verdict())
  Standing {
    meadow: trial.puzzle.meadow,
    turns,
    game: turns.last()?.after else trial.puzzle.start(),
    is_over: verdict is not none,
    is_won: verdict == Verdict.solved,
    is_rivals_turn: trial.is_rivals_turn(),
    rival: :solver(trial),
    hint: :solver(trial),
  }
}
