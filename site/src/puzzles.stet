// The list of puzzles, and the way back from one.
import icons { Icon }
import widgets/dialog
import ./marks
import ./navigation
import ./rules/puzzle { Puzzle }

pub view Puzzles(on.close) {
  fn open(puzzle: Puzzle) {
    navigation.open_puzzle(puzzle)
    on.close()
  }

  <dialog.Dialog aria-label="Puzzles" class="puzzles" on.close={on.close()}>
    <h2 tabindex="-1" autofocus>"Puzzles"</h2>
    <p>
      "Bring the crumb home against Poppy's best defense. That earns a tick, or a star if you use "
      "neither Hint nor Undo. Your game will wait."
    </p>
    <ol>
      for puzzle in Puzzle.all {
        <li>
          <button class="plain" on.click={open(puzzle)}>
            <b>{puzzle.title}</b>
            if marks.best_on(puzzle) is some(mark) {
              <span class="mark {mark.name}" role="img" aria-label="Solved, with a {mark.name}">
                <Icon name={if mark == :star { icons.star } else { icons.check }}/>
              </span>
            }
            <small>"{puzzle.length.with_noun("move", "moves")}, {puzzle.meadow.title}"</small>
            <span class="clue">{puzzle.clue}</span>
          </button>
        </li>
      }
    </ol>
    <footer><button on.click={on.close()}>"Close"</button></footer>
  </dialog.Dialog>
}

pub view Goal(puzzle: Puzzle) {
  <section class="goal">
    <p>"Bring the crumb to your barnyard in {puzzle.length.with_noun("move", "moves")}."</p>
    <button on.click={navigation.leave_puzzle()}>"Back to game"</button>
  </section>
}
