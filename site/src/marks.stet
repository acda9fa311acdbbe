// The ticks and stars that the player has earned in puzzles. Each has a key of its own, which is
// only ever added, so two tabs that save at the same moment can't undo each other.
import page
import storage
import ./rules/puzzle { Puzzle }
import ./rules/trial { Mark }

const prefix = "mark/"

// Unlike :local, this outlasts a browser that's killed.
const area = page.StorageArea.unsent

var earned = Storage.keys(area)
live other_tabs = storage.watch(prefix, on.outside_change: @earned = Storage.keys(area))

// The marks that the browser refused to keep, which last only as long as this tab.
var unsaved = Set<Text>()

fn key_of(puzzle: Puzzle, mark: Mark) -> Text { "{prefix}{puzzle.name}/{mark.name}" }

pub fn award(puzzle: Puzzle, mark: Mark) {
  key = key_of(puzzle, mark)
  if not Storage.set(area, key, "earned") { @unsaved.add(key) }
  @earned = Storage.keys(area)
}

pub fn is_saved(puzzle: Puzzle, mark: Mark) -> Bool { @earned.has(key_of(puzzle, mark)) }

pub fn best_on(puzzle: Puzzle) -> Mark? {
  Mark.all.last_where(mark => is_saved(puzzle, mark) or @unsaved.has(key_of(puzzle, mark)))
}
