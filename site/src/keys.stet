// Playing from the keyboard.
import widgets/shortcuts { Command }
import ./board
import ./hand
import ./navigation
import ./rules/grid { Direction }
import ./session

pub type Order = choose(Int) | aim(Direction) | browse(Int) | put_down | hint | undo

// An aim's direction is the screen's.
pub const commands: List<Command<Order>> = [
  Command { id: :choose(0), label: "Pick the strongest hauler", keys: "1" },
  Command { id: :choose(1), label: "Pick the middle one", keys: "2" },
  Command { id: :choose(2), label: "Pick the smallest", keys: "3" },
  Command { id: :aim(:west), label: "Pull left", keys: "left" },
  Command { id: :aim(:east), label: "Pull right", keys: "right" },
  Command { id: :aim(:north), label: "Pull up", keys: "up" },
  Command { id: :aim(:south), label: "Pull down", keys: "down" },
  Command { id: :browse(1), label: "Try the next move", keys: "n" },
  Command { id: :browse(-1), label: "Try the previous move", keys: "p" },
  Command { id: :put_down, label: "Pick nobody", keys: "escape" },
  Command { id: :hint, label: "Hint", keys: "h" },
  Command { id: :undo, label: "Undo", keys: "u" },
]

var listener = shortcuts.Listener()

pub fn press(event: KeyEvent) {
  // Until a hauler is picked, the arrow keys are left to scroll the page.
  usable = commands.filter(command => hand.chosen is not none or command.id is not :aim(_))
  order = @listener.press(event, usable) else return
  match order {
    :choose(place) => hand.choose(session.game.to_move().haulers()[place])
    :aim(direction) => hand.aim(board.layout.in_meadow(direction))
    :browse(step) => hand.browse(step)
    :put_down => hand.clear()
    :hint => hand.hint()
    :undo => navigation.undo()
  }

  // Enter then makes the move that's shown.
  if not session.is_over { Window.focus("heave") }
}
