import random
import ./game { aim }
import ./sample_games { game_after }

fn at_the_door() -> Game {
  game_after(:path, [aim(:pip, :south), aim(:marge, :west), aim(:wren, :south), aim(:otto, :north)])
}

fn at_the_gate() -> Game {
  game_after(:gate, [
    aim(:pip, :north), aim(:otto, :west), aim(:wren, :south),
    aim(:dot, :west), aim(:pip, :west), aim(:otto, :north),
  ])
}

const never_home = 99

// How many turns the crumb takes to get home if both villages play their best. This skips nothing,
// and shares no code with the solver.
pub fn turns_to_home(game: Game, limit: Int) -> Int {
  touches = game.crumb.morsels.any(morsel => game.crumb.pose.cell_of(morsel.offset).x == 0)
  if touches and game.share_of(:bluebell) > game.share_of(:poppy) { return 0 }
  if limit == 0 or game.is_over() { return never_home }
  lengths = game.moves().map(move => turns_by(game, move, limit))
  best = if game.to_move() == :bluebell { lengths.min() } else { lengths.max() }
  best else panic("no move")
}

pub fn turns_by(game: Game, move: Move, limit: Int) -> Int {
  var next = copy game
  _ = next.play(move)
  min(never_home, 1 + turns_to_home(next, limit - 1))
}

test "with turns to spare, the quickest move still goes straight home" {
  move = quickest_move(at_the_door(), each(1, 3, 5)) else panic("no move")
  expect is_home(after_move(at_the_door(), move))
}

test "there's no quickest move when the turns are too few" {
  expect quickest_move(at_the_gate(), 3) == aim(:wren, :west)
  expect quickest_move(at_the_gate(), each(0, 1, 2)) is none
}

test "a win at sunset isn't home, and nor is Poppy's barnyard" {
  lost = game_after(:picnic, [
    aim(:pip, :east), aim(:dot, :north), aim(:wren, :east), aim(:otto, :south),
  ])
  expect lost.is_over() and not is_home(lost)

  var rng = random.new(1), sunsets = 0
  for _ in 0..40 {
    var game = Game(:rockery)
    while not game.is_over() { _ = game.play(game.moves()[rng.below(game.moves().size)]) }
    if game.winner() == Village.bluebell and game.delivered_to() is none {
      sunsets += 1
      expect not is_home(game)
    }
  }

  expect sunsets > 0
}

test "near the barn, both villages choose as well as a search that skips nothing" {
  set_time_limit(120s)
  var rng = random.new(each(0..4)), game = each(at_the_door(), at_the_gate())
  for _ in 0..4 {
    if game.is_over() { break }
    best = turns_to_home(game, 3)
    move = if game.to_move() == :bluebell {
      quickest_move(game, 3)
    } else {
      toughest_answer(game, 3)
    }

    expect (move is none) == (game.to_move() == :bluebell and best == never_home)
    if move is some(chosen) { expect turns_by(game, chosen, 3) == best }
    game = after_move(game, game.moves()[rng.below(game.moves().size)])
  }
}
