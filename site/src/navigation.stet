// Each way that another position can take the meadow, other than by a move. A move that was being
// chosen in one position can't be made in the next, so these all clear the hand.
import storage
import ./hand
import ./kept
import ./rules/meadow { Meadow }
import ./rules/opponent { Level }
import ./rules/puzzle { Puzzle }
import ./session

pub fn start_game(meadow: Meadow, rival: Level?) {
  hand.clear()
  session.start_game(meadow, rival)
}

pub fn undo() {
  hand.clear()
  session.undo()
}

pub fn open_puzzle(puzzle: Puzzle) {
  hand.clear()
  session.open_puzzle(puzzle)
}

pub fn leave_puzzle() {
  hand.clear()
  session.leave_puzzle()
}

// After a crash, the kept game may turn up a moment after the page has opened with an earlier one.
live recovery = storage.watch(kept.prefix, on.outside_change: if session.recover() { hand.clear() })
