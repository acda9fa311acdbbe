// The puzzles, shortest first. Each is the position after some moves of a real game.
import ./game { Game, Move, aim, grab }
import ./meadow { Meadow }
import ./turn { after_move }

// `length` is how many moves Bluebell has. A clue names no direction, since a tall window turns
// the meadow on end. Marks are saved under the names in the first column, so those have to stay.
pub table Puzzle | title: Str           | meadow: Meadow | length: Int | clue: Str {
  doorstep       | "On the Doorstep"    | :path          | 1           | "There's one cell to go, and good strength is going to waste."
  swing          | "Swing It In"        | :picnic        | 1           | "You can't drag it in, but it's longer one way than the other."
  lever          | "The Long Lever"     | :path          | 1           | "Far from the raisin, a little strength makes a lot of twist."
  snap           | "Snap!"              | :gate          | 2           | "The gatepost won't move, so something else has to give."
  thanks         | "Thank You, Marge"   | :gate          | 2           | "Poppy's strongest could be hauling it home for you."
  borrowed       | "Borrowed Strength"  | :picnic        | 2           | "Pulls turn with the crumb, and that goes for Poppy's too."
  tide           | "Turning the Tide"   | :path          | 2           | "All of Poppy is pulling for home. For now."
  trim           | "A Quick Trim"       | :rockery       | 2           | "The pebbles hold it fast, but a flake is a brittle thing."
  roundabout     | "The Long Way Round" | :path          | 3           | "Before you haul, think which way round the crust should lie."
  squeeze        | "A Tight Squeeze"    | :gate          | 3           | "Lose a little now, and the rest will fit through."
  whirl          | "Whirligig"          | :picnic        | 3           | "Marge is hard to beat head on, so don't meet her head on."
  scraps         | "The Last Scraps"    | :rockery       | 3           | "Half the haulers have let go. Line it up before they're back."
}

// The moves that lead to the puzzle from its meadow's start.
pub fn Puzzle.opening(self) -> List<Move> {
  match self {
    :doorstep => [aim(:pip, :south), aim(:marge, :west), aim(:wren, :south), aim(:otto, :north)]
    :swing => [
      aim(:bruno, :south), grab(:otto, 1, -2, :west), grab(:wren, 0, 1, :south),
      grab(:dot, 1, -1, :east), aim(:bruno, :west), aim(:otto, :south), grab(:wren, -1, -1, :west),
      aim(:dot, :south), aim(:pip, :east), aim(:otto, :north),
    ]
    :lever => [
      aim(:wren, :south), aim(:otto, :west), grab(:bruno, 2, 2, :west), aim(:dot, :north),
      aim(:wren, :north), aim(:otto, :north),
    ]
    :snap => [
      aim(:pip, :north), aim(:otto, :west), aim(:wren, :south), aim(:dot, :west), aim(:pip, :west),
      aim(:otto, :north),
    ]
    :thanks => [
      grab(:bruno, 2, -1, :north), grab(:dot, 0, 1, :south), aim(:pip, :west), aim(:otto, :west),
    ]
    :borrowed => [
      grab(:bruno, 2, 1, :south), aim(:dot, :east), aim(:wren, :west), grab(:marge, -1, -1, :north),
    ]
    :tide => [
      grab(:bruno, 2, 2, :south), aim(:dot, :east), aim(:wren, :west), aim(:marge, :west),
      grab(:bruno, 2, 2, :west), grab(:dot, 2, 2, :east), aim(:wren, :south), aim(:marge, :east),
    ]
    :trim => [
      aim(:pip, :south), grab(:otto, 0, -2, :north), grab(:wren, 0, -2, :west),
      grab(:marge, 1, 1, :west), grab(:pip, 0, -1, :east), grab(:otto, 2, -1, :east),
      grab(:wren, 2, -1, :north), grab(:dot, 1, 1, :east),
    ]
    :roundabout => [
      aim(:wren, :north), aim(:dot, :north), aim(:pip, :north), aim(:marge, :west),
      aim(:wren, :west), aim(:dot, :east),
    ]
    :squeeze => [aim(:bruno, :south), aim(:marge, :south), aim(:pip, :south), aim(:otto, :west)]
    :whirl => [
      grab(:bruno, 2, 1, :south), aim(:otto, :east), aim(:pip, :south), aim(:dot, :north),
      aim(:bruno, :east), aim(:otto, :west),
    ]
    :scraps => [
      grab(:bruno, 2, 1, :south), aim(:otto, :north), grab(:wren, 0, -2, :north),
      grab(:dot, -1, 1, :south), aim(:pip, :south), aim(:marge, :north), aim(:wren, :south),
      grab(:otto, 1, -2, :east),
    ]
  }
}

pub fn Puzzle.start(self) -> Game {
  var game = Game(@meadow)
  for move in @opening() { game = after_move(game, move) }
  game
}

// How many turns a try can last. Poppy answers every move but the last.
pub fn Puzzle.turn_limit(self) -> Int { 2 * @length - 1 }

pub fn Puzzle.next(self) -> Puzzle? { Puzzle.all.get(Int(self) + 1) }
