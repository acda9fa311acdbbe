import random
import ./motion { Pose }
import ./sample_games { game_after }

test "every meadow starts in balance, with Bluebell to move and just ahead" {
  game = Game(each(Meadow.all))
  expect game.grips.size == 6 and game.effort() == Effort {}
  expect game.to_move() == :bluebell and game.winner() is none
  expect game.share_of(:bluebell) == game.share_of(:poppy) + 1
}

test "a hauler can aim three other ways, or grab any handhold whose spot is free" {
  // The scone has 16 handholds. Six are held, and Pip's and Otto's spots cover two more.
  moves = Game(:picnic).moves_of(:bruno)
  expect moves.count(move => move.change is :aim(_)) == 3
  expect moves.count(move => move.change is :grab(_)) == 8
}

test "moves that aren't allowed" {
  var game = Game(:picnic)
  expect game.play(aim(:marge, :west)) fails IllegalMove {}
  expect game.play(aim(:bruno, :west)) fails IllegalMove {}
  expect game.play(grab(:pip, -1, 0, :west)) fails IllegalMove {}
  expect game.play(grab(:pip, -1, 0, :south)) fails IllegalMove {}
  expect game.play(grab(:pip, 0, 0, :east)) fails IllegalMove {}
  expect game.play(grab(:pip, 4, 4, :east)) fails IllegalMove {}
}

test "a hauler rests for one of their village's turns" {
  game = game_after(:picnic, [aim(:pip, :north), aim(:dot, :south)])
  expect not game.can_use(:pip) and game.can_use(:wren)
  expect game_after(:picnic, [
    aim(:pip, :north), aim(:dot, :south), aim(:wren, :south), aim(:otto, :north),
  ]).can_use(:pip)
}

test "a hauler who stops pulling for home lets the rivals take the crumb" {
  var game = Game(:picnic)
  expect game.play(aim(:wren, :south)) == :moved(:slide(:east))
  expect (game.share_of(:bluebell), game.share_of(:poppy)) == (4, 19)
}

test "a turn swings everyone's pull round, and an aim is still by the compass" {
  var game = game_after(:picnic, [aim(:pip, :north)])
  expect game.play(aim(:marge, :south)) == :moved(:turn(:clockwise))
  expect game.effort() == Effort { pull: Vector { x: -3, y: -3 }, twist: 15 }
  expect game.grip_after(aim(:bruno, :north)) is none
  expect game.grip_after(aim(:bruno, :west))?.pull == Direction.south
}

test "reaching a barnyard ends the game" {
  var game = game_after(:picnic, [aim(:pip, :east), aim(:dot, :north), aim(:wren, :east)])
  expect not game.is_over()
  _ = game.play(aim(:otto, :south))
  expect game.delivered_to() == Village.poppy and game.winner() == Village.poppy
  expect game.play(aim(:bruno, :north)) fails IllegalMove {}
}

// Pip takes the scone's northern tip, which is then dragged west into a pebble.
fn after_a_break() -> Game {
  game_after(:picnic, [
    grab(:pip, 1, -2, :west),
    aim(:marge, :west),
    aim(:wren, :north),
    aim(:otto, :west),
    aim(:bruno, :north),
  ])
}

test "a broken piece counts for the side that it lies on" {
  game = after_a_break()
  expect game.pieces == [Piece { cell: Vector { x: 3, y: 2 }, weight: 2 }]
  expect game.crumb.weight() == 21 and game.share_of(:bluebell) == 23
}

test "pieces on either side of the line can outweigh the crumb" {
  // All that's left is the raisin, which weighs 3, and it has reached Bluebell's barnyard.
  start = Game(:picnic)
  crumb = Crumb { pose: Pose { raisin: Vector { y: 4 } }, morsels: start.crumb.morsels[..1] }
  pieces: List<Piece> = [
    Piece { cell: Vector { x: 5 }, weight: 2 },
    Piece { cell: Vector { x: 6 }, weight: 6 },
  ]

  game = Game { ground: :grass, obstacles: start.obstacles, crumb, pieces, full_weight: 11 }
  expect (game.share_of(:bluebell), game.share_of(:poppy)) == (5, 6)
  expect game.delivered_to() == Village.bluebell and game.winner() == Village.poppy
}

test "a hauler whose corner breaks off lets go, and can only grab again" {
  var game = after_a_break()
  expect game.grip_of(:pip) is none and game.grips.size == 5
  _ = game.play(aim(:marge, :east))
  expect game.can_use(:pip) and game.moves_of(:pip).all(move => move.change is :grab(_))
}

// Each number picks one of the moves that there are.
test "a game always has a move until it ends, and the crumb stays whole and inside the wall" (
  meadow: Meadow,
  choices: [u8; 30],
) {
  var game = Game(meadow)
  for choice in choices {
    if game.is_over() { break }
    moves = game.moves()
    expect not moves.is_empty()
    _ = game.play(moves[Int(choice) % moves.size])
    expect game.crumb.joined_to_raisin().size == game.crumb.morsels.size
    for morsel in game.crumb.morsels {
      cell = game.crumb.pose.cell_of(morsel.offset)
      expect 0 <= cell.x < 12 and 0 <= cell.y < 9
    }
  }

  winner = game.winner() else panic("the game outlasted the sun")
  expect game.share_of(winner) > game.share_of(winner.rival())
  expect game.moves().is_empty()
}

// A number that depends on where the crumb lies and on the score after every turn of 40 games.
fn fingerprint(meadow: Meadow) -> Int {
  var rng = random.new(1), sum = 0
  for _ in 0..40 {
    var game = Game(meadow)
    while not game.is_over() {
      moves = game.moves()
      _ = game.play(moves[rng.below(moves.size)])
      pose = game.crumb.pose
      facts = [pose.raisin.x, pose.raisin.y, Int(pose.facing), game.crumb.weight()]
      for fact in facts[..] + [game.share_of(:bluebell)] { sum = (sum * 31 + fact) % 1_000_003 }
    }
  }

  sum
}

// A saved game is only its moves, so a change here would change games that people have saved.
test "random games on the first four meadows go just as they always have" {
  set_time_limit(120s)
  expect [Meadow.picnic, Meadow.path, Meadow.gate, Meadow.rockery].map(fingerprint)
    == [952048, 278257, 516786, 530513]
}

test "Frozen Puddle starts just as Picnic Lawn does, apart from its ground" {
  (puddle, picnic) = (Game(:puddle), Game(:picnic))
  expect puddle.crumb == picnic.crumb and puddle.grips == picnic.grips
  expect puddle.obstacles == picnic.obstacles
  expect Meadow.all.filter(meadow => meadow.ground == :ice) == [Meadow.puddle]
}

test "a pull that could skid still brings the crumb to a barnyard that's one cell away" {
  var game = game_after(:puddle, [aim(:bruno, :east), aim(:dot, :west)])
  expect game.play(aim(:pip, :south)) == :moved(:slide(:east))
  expect game.effort().pull.x == 8 and game.delivered_to() == Village.poppy
}
