import ./rules/contest { Contest }
import ./rules/crumb { Handhold, Morsel }
import ./rules/game { Move, aim }
import ./rules/grid { Vector }
import ./rules/heave { Snag }
import ./rules/meadow { Meadow }

fn told(moves: List<Move>, layout: Layout, meadow: Meadow = :picnic) -> List<Text> {
  turns = (Contest { meadow, moves }).turns()
  turns.map(turn => "{describe_move(turn, layout)} {describe_outcome(turn, layout)}")
}

test "a break is told with its weight, and with whoever falls off" {
  tip = Handhold { offset: Vector { x: 1, y: -2 }, side: :west }
  moves: List<Move> = [
    Move { hauler: :pip, change: :grab(tip) },
    aim(:marge, :west),
    aim(:wren, :north),
    aim(:otto, :west),
    aim(:bruno, :north),
  ]

  story = told(moves, :wide)
  expect story[0] == "Pip takes a new handhold and pulls left. The crumb doesn't budge."
  expect story[1] == "Marge pulls left. The crumb slides toward Bluebell."
  expect story[4]
    == "Bruno pulls up. The crumb tries to slide toward Bluebell, "
      + "and 2 of its weight breaks off. Pip loses hold."
}

test "directions are named as they're drawn, even after the crumb has turned" {
  moves: List<Move> = [aim(:bruno, :north), aim(:otto, :east)]
  expect told(moves, :wide) == [
    "Bruno pulls up. The crumb turns clockwise.",
    "Otto pulls right. The crumb slides toward Poppy.",
  ]
  expect told(moves, :tall)[1] == "Otto pulls up. The crumb slides toward Poppy."
}

test "a snag says how much more it would take" {
  snag = Snag { motion: :slide(:north), morsels: [Morsel { offset: Vector { x: 2 }, weight: 3 }] }
  expect what_happens(:snagged(snag, 2), :tall)
    == "The crumb tries to slide left, but it snags. 2 more pull would snap the corner off."
  expect what_happens(:blocked(snag), :wide)
    == "The crumb tries to slide up, but it's jammed against a stone."
}

test "a skid's direction is named as it's drawn" {
  moves: List<Move> = [aim(:wren, :north), aim(:marge, :north)]
  expect told(moves, :tall, meadow: :puddle)[1]
    == "Marge pulls left. The crumb skids two cells left."
}

test "a pull that could skid but only slides is explained, unless it reaches a barnyard" {
  to_pebble: List<Move> = [aim(:bruno, :north), aim(:marge, :east), aim(:wren, :south)]
  expect told(to_pebble, :wide, meadow: :puddle)[2]
    == "Wren pulls down. The crumb slides toward Poppy. A stone leaves it no room to skid."
  expect told(to_pebble, :wide)[2] == "Wren pulls down. The crumb slides toward Poppy."

  to_barn: List<Move> = [aim(:bruno, :east), aim(:dot, :west), aim(:pip, :south)]
  expect told(to_barn, :wide, meadow: :puddle)[2]
    == "Pip pulls down. The crumb slides toward Poppy. It reaches Poppy's barnyard!"
}
