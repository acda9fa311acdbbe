// The two villages, their haulers, and how each hauler holds the crumb.
import json { Json }
import ./crumb { Handhold }
import ./grid { Direction }

// `home` is the way to the village's barn.
pub table Village | title: Str | home: Direction {
  bluebell        | "Bluebell" | :west
  poppy           | "Poppy"    | :east
}

pub table Hauler | title: Str | village: Village | strength: Int {
  bruno          | "Bruno"    | :bluebell        | 5
  wren           | "Wren"     | :bluebell        | 3
  pip            | "Pip"      | :bluebell        | 2
  marge          | "Marge"    | :poppy           | 5
  otto           | "Otto"     | :poppy           | 3
  dot            | "Dot"      | :poppy           | 2
}

pub Hauler is Json

// Like the handhold, `pull` is in the crumb's own frame, so it turns when the crumb does.
pub data Grip { hauler: Hauler, handhold: Handhold, pull: Direction }

pub fn Village.rival(self) -> Village {
  if self == :bluebell { :poppy } else { :bluebell }
}

pub fn Village.haulers(self) -> List<Hauler> { Hauler.all.filter(hauler => hauler.village == self) }
