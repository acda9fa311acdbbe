import ./effort { total_effort }
import ./game { aim, grab }
import ./meadow { Meadow }
import ./sample_games { after_choices, game_after }
import ./turn { Turn }

// The search with nothing skipped.
fn plain_value(game: Game, depth: Int) -> Int {
  if depth == 0 or game.is_over() { return appraise(game, game.to_move()) }
  game.moves().map(move => -plain_value(after_move(game, move), depth - 1)).max()
    else panic("no move")
}

test "the chosen move is as good as any that a plain search finds" {
  set_time_limit(120s)
  var rng = random.new(each(0..3))
  game = after_choices(each(Meadow.all), rng.bytes(rng.below(9)))
  move = choose_move(game, :crafty, 1) else panic("the game is already over")
  expect -plain_value(after_move(game, move), 1) == plain_value(game, 2)
}

test "skipping moves doesn't change a deeper search's answer" {
  set_time_limit(120s)
  game = after_choices(:picnic, [7, 30, 12])
  expect value_of(game, 3, -unbounded, unbounded) == plain_value(game, 3)
}

test "every level has a legal move until the game is over" (meadow: Meadow, choices: List<u8>) {
  game = after_choices(meadow, choices)
  for level in [Level.dozy, Level.hasty] {
    match choose_move(game, level, choices.size) {
      some(move) => expect game.moves().has(move)
      none => expect game.is_over()
    }
  }
}

test "it takes the crumb home when it can" {
  game = game_after(:picnic, [aim(:pip, :east), aim(:dot, :north), aim(:wren, :east)])
  move = choose_move(game, each(Level.hasty, Level.crafty, Level.cunning), 1) else panic("no move")
  expect after_move(game, move).delivered_to() == Village.poppy
}

fn winner_between(bluebell: Level, poppy: Level, meadow: Meadow) -> Village? {
  var game = Game(meadow)
  loop {
    level = if game.to_move() == :bluebell { bluebell } else { poppy }
    move = choose_move(game, level, game.turns_taken) else return game.winner()
    _ = game.play(move)
  }
}

test "Crafty beats Dozy from either side of every meadow" {
  set_time_limit(120s)
  meadow = each(Meadow.all)
  expect winner_between(:crafty, :dozy, meadow) == Village.bluebell
  expect winner_between(:dozy, :crafty, meadow) == Village.poppy
}

fn turns_the_crumb(game: Game, move: Move) -> Bool {
  after_move(game, move).crumb.pose.facing != game.crumb.pose.facing
}

fn bluebell_pull_eastward(game: Game) -> Int {
  grips = game.grips.filter(grip => grip.hauler.village == :bluebell)
  total_effort(grips, game.crumb.pose).pull.x
}

test "it picks a handhold for its twist, to turn Bluebell's strength toward its own barn" {
  game = game_after(:picnic, [aim(:pip, :east), aim(:dot, :south), aim(:bruno, :north)])
  move = choose_move(game, :crafty, 1) else panic("no move")
  expect turns_the_crumb(game, move)
  expect bluebell_pull_eastward(game) < 0 < bluebell_pull_eastward(after_move(game, move))

  // The same pull from another handhold wouldn't have done it.
  :grab(chosen) = move.change else panic("it didn't change handholds")
  expect game.moves_of(move.hauler).any(other => {
    other.change is :grab(handhold)
      and handhold.side == chosen.side
      and not turns_the_crumb(game, other)
  })
}

fn random_game(meadow: Meadow, seed: Int) -> Game {
  var rng = random.new(seed)
  after_choices(meadow, rng.bytes(30))
}

test "a narrow win is better than a wide one that comes a turn later" {
  (sooner, later) = (random_game(:picnic, 44), random_game(:picnic, 159))
  winner = sooner.winner() else panic("the game outlasted the sun")
  expect (sooner.turns_taken, sooner.share_of(winner)) == (22, 18)
  expect (later.turns_taken, later.share_of(winner)) == (23, 23)
  expect appraise(sooner, winner) > appraise(later, winner)
  expect appraise(sooner, winner.rival()) < appraise(later, winner.rival())
}

// Poppy has just one best move here for each depth from 1 to 4, and they all differ. Looking five
// turns ahead brings back the second.
fn crossroads() -> Game {
  game_after(:picnic, [aim(:wren, :south), aim(:marge, :west), aim(:bruno, :north)])
}

test "Hasty looks one turn ahead, Crafty two and Cunning four" {
  seed = each(1, 2)
  expect choose_move(crossroads(), :hasty, seed) == grab(:dot, -1, -1, :north)
  expect choose_move(crossroads(), :crafty, seed) == aim(:dot, :west)
  expect choose_move(crossroads(), :cunning, seed) == grab(:otto, 2, 1, :south)
}

test "Dozy takes the best of five moves, so it often misses the best of all" {
  game = crossroads()
  values = game.moves().map(move => appraise(after_move(game, move), :poppy)).sorted()
  chosen = List.filled_by(200, seed => {
    move = choose_move(game, :dozy, seed) else panic("no move")
    appraise(after_move(game, move), :poppy)
  })

  expect chosen.all(value => value >= values[4])
  expect 20 < chosen.count(value => value == values.last()) < 70
}

test "no crumb has so many handholds that a level above Dozy would overlook a move" {
  most_moves = 3 * (4 + 4 * each(Meadow.all).crumb().morsels.size)
  expect Level.all.all(level => level == :dozy or level.attention >= most_moves)
}

test "the seed chooses among moves that are equally good" {
  game = after_move(Game(:picnic), aim(:bruno, :east))
  values = game.moves().map(move => appraise(after_move(game, move), :poppy))
  expect values.count(value => value == values.max()) == 2
  expect Set.of(List.filled_by(20, seed => choose_move(game, :hasty, seed))).size == 2
}

test "on ice, Bruno's pull toward Poppy is always answered by a skid that wins at once" {
  set_time_limit(120s)
  game = after_move(Game(:puddle), aim(:bruno, :east))
  level = each(Level.hasty, Level.crafty, Level.cunning)
  move = choose_move(game, level, each(0..4)) else panic("no move")
  turn = Turn.of(game, move) else panic("the move isn't allowed")
  expect turn.outcome == :moved(:skid(:east)) and turn.after.winner() == Village.poppy
}
