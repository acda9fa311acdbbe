// The rivals that the player has beaten on each meadow.
import json { Json }
import page
import storage
import ./rules/meadow { Meadow }
import ./rules/opponent { Level }

data Ribbon { meadow: Meadow, level: Level }
Ribbon is Json

live won = storage.slot("ribbons", List<Ribbon>())

// A crash can take back that list, so each ribbon also has a key of its own, as a mark does.
const prefix = "ribbon/"
const area = page.StorageArea.unsent

var keys = Storage.keys(area)
live other_tabs = storage.watch(prefix, on.outside_change: @keys = Storage.keys(area))

fn Ribbon.key(self) -> Text { "{prefix}{@meadow.name}/{@level.name}" }

pub fn award(meadow: Meadow, level: Level) {
  ribbon = Ribbon { meadow, level }
  @won.change(ribbons => if not ribbons.has(ribbon) { ribbons.push(ribbon) })
  _ = Storage.set(area, ribbon.key(), "won")
  @keys = Storage.keys(area)
}

pub fn best_on(meadow: Meadow) -> Level? {
  Level.all.last_where(level => {
    ribbon = Ribbon { meadow, level }
    @won.value.has(ribbon) or @keys.has(ribbon.key())
  })
}
