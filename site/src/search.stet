// Finding a rival's answer or a hint, without holding up the page.
import worker
import ./rules/game { Game, Move }
import ./rules/opponent { Level, choose_move }
import ./rules/trial { Trial }

// A position, and what chooses the move in it. The solver plays perfectly, but only in a puzzle.
pub type Search = opponent(Game, Level) | solver(Trial)

pub fn Search.run(self) -> Move? {
  match self {
    :opponent(game, level) => {
      seed = Random.below(1_000_000)
      await on_another_core(() => choose_move(game, level, seed))
    }
    :solver(trial) => await on_another_core(() => trial.best_move())
  }
}

// The meadow keeps moving meanwhile. If the worker's script can't be loaded, it runs here instead.
fn on_another_core(find: pure fn() -> Move? uses nothing) -> Move? {
  answer = await worker.run(find)
  answer else find()
}
