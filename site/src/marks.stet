// The ticks and stars that the player has earned in puzzles.
import ./lasting
import ./rules/puzzle { Puzzle }
import ./rules/trial { Mark }

live saved = lasting.prizes("mark/", "earned")

// The marks that the browser refused to keep, which last only as long as this tab.
var unsaved = Set<Text>()

fn name_of(puzzle: Puzzle, mark: Mark) -> Text { "{puzzle.name}/{mark.name}" }

pub fn award(puzzle: Puzzle, mark: Mark) {
  name = name_of(puzzle, mark)
  if not @saved.add(name) { @unsaved.add(name) }
}

pub fn is_saved(puzzle: Puzzle, mark: Mark) -> Bool { @saved.has(name_of(puzzle, mark)) }

pub fn best_on(puzzle: Puzzle) -> Mark? {
  Mark.all.last_where(mark => is_saved(puzzle, mark) or @unsaved.has(name_of(puzzle, mark)))
}
