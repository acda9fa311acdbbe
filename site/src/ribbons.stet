// The rivals that the player has beaten on each meadow.
import json { Json }
import storage
import ./lasting
import ./rules/meadow { Meadow }
import ./rules/opponent { Level }

data Ribbon { meadow: Meadow, level: Level }
Ribbon is Json

live saved = lasting.prizes("ribbon/", "won")

// Earlier versions of the page keep their ribbons in this list alone, and a crash can take it back.
// It's read for the ribbons that were won there. It's still written so that those versions see the
// new ones, and since a slot tells the player if the browser refuses a save.
live old_style = storage.slot("ribbons", List<Ribbon>())

fn Ribbon.name(self) -> Text { "{@meadow.name}/{@level.name}" }

fn is_won(ribbon: Ribbon) -> Bool { @saved.has(ribbon.name()) or @old_style.value.has(ribbon) }

pub fn award(meadow: Meadow, level: Level) {
  ribbon = Ribbon { meadow, level }
  @old_style.change(ribbons => if not ribbons.has(ribbon) { ribbons.push(ribbon) })
  _ = @saved.add(ribbon.name())
}

pub fn best_on(meadow: Meadow) -> Level? {
  Level.all.last_where(level => is_won(Ribbon { meadow, level }))
}
