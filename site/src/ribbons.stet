// The rivals that the player has beaten on each meadow.
import json { Json }
import storage
import ./rules/meadow { Meadow }
import ./rules/opponent { Level }

data Ribbon { meadow: Meadow, level: Level }
Ribbon is Json

live won = storage.slot("ribbons", List<Ribbon>())

pub fn award(meadow: Meadow, level: Level) {
  ribbon = Ribbon { meadow, level }
  @won.change(ribbons => if not ribbons.has(ribbon) { ribbons.push(ribbon) })
}

pub fn best_on(meadow: Meadow) -> Level? {
  @won.value.filter(it => it.meadow == meadow).map(it => it.level).max_by(level => Int(level))
}
