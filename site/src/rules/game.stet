// A game: whose turn it is, which moves they have, and who wins.
import json { Json }
import ./crew { Grip, Hauler, Village }
import ./crumb { Crumb, Handhold, Piece, is_trail_over, is_whole, lies_clear }
import ./effort { Effort, total_effort }
import ./grid { Direction, Vector }
import ./heave {
  Outcome, follows_the_effort, heave, keeps_its_core, loses_just_what_broke, moves_just_if_clear,
  passes_every_stone,
}
import ./meadow { Ground, Meadow, is_barnyard, is_inside, is_walled, owner_of }

// The sun sets once each village has had this many turns.
pub const rounds = 15

// No meadow's crumb may weigh more, since the opponent's scale of values is built round this.
pub const greatest_weight = 99

// A hauler who grabs a handhold pulls straight out from it. An aim is by the meadow's compass.
pub type Change = grab(Handhold) | aim(Direction)
pub data Move { hauler: Hauler, change: Change }
pub Change is Json
pub Move is Json

// Short ways to write out a move.
pub fn aim(hauler: Hauler, direction: Direction) -> Move {
  Move { hauler, change: :aim(direction) }
}

pub fn grab(hauler: Hauler, x: Int, y: Int, side: Direction) -> Move {
  Move { hauler, change: :grab(Handhold { offset: Vector { x, y }, side }) }
}

pub data IllegalMove {}

pub type Game {
  pub readonly ground: Ground,
  pub readonly obstacles: Frozen<List<Vector>>,
  pub readonly crumb: Crumb,
  pub readonly full_weight: Int,
  pub readonly pieces: List<Piece> = [],
  // A hauler who has no grip is waiting at the barn.
  pub readonly grips: List<Grip> = [],
  pub readonly turns_taken: Int = 0,
  latest_hauler: Hauler? = none,
  previous_hauler: Hauler? = none,
}
  claim lies_clear(@crumb, @obstacles.value)
  claim is_whole(@crumb.morsels)
  claim is_walled(@obstacles.value) and is_inside(@crumb.pose.raisin)
  claim @crumb.weight() + @pieces.sum(piece => piece.weight) == @full_weight
  claim @full_weight % 2 == 1 and @full_weight <= greatest_weight
  claim every grip in @grips { @crumb.offers(grip.handhold) }
  claim are_apart(@grips)
  claim 0 <= @turns_taken <= 2 * rounds
  claim @latest_hauler?.village != village_on_turn(@turns_taken)
  claim @previous_hauler?.village != village_on_turn(@turns_taken + 1)

spec fn village_on_turn(turn: Int) -> Village {
  if turn % 2 == 0 { :bluebell } else { :poppy }
}

// Nobody pulls twice, and no two haulers stand on one spot.
spec fn are_apart(grips: [Grip]) -> Bool {
  (every hauler: Hauler { grips.count(grip => grip.hauler == hauler) <= 1 })
    and every grip in grips { stands_alone(grip, grips) }
}

spec fn stands_alone(grip: Grip, grips: [Grip]) -> Bool {
  every other in grips {
    other.hauler == grip.hauler or other.handhold.spot() != grip.handhold.spot()
  }
}

// The haulers begin in pairs on three rows, each pulling for home, so that everything cancels.
pub fn Game.new(meadow: Meadow) -> Game {
  claim result.turns_taken == 0 and result.to_move() == :bluebell and result.pieces.is_empty()
  claim every hauler: Hauler { not result.is_resting(hauler) }
  claim result.crumb == meadow.crumb() and result.obstacles.value == meadow.obstacles()
  claim (result.ground == :ice) == (meadow == :puddle)

  crumb = meadow.crumb()
  obstacles = Frozen.of(meadow.obstacles())
  if crumb.morsels.any(morsel => obstacles.value.has(crumb.pose.cell_of(morsel.offset))) {
    panic("the crumb has landed on a pebble")
  }

  if not crumb.is_in_one_piece() { panic("the crumb has landed in pieces") }
  if not is_inside(crumb.pose.raisin) { panic("the crumb has landed outside the wall") }
  if crumb.weight() % 2 != 1 { panic("the crumb could be shared out evenly") }
  if crumb.weight() > greatest_weight { panic("the crumb is too heavy") }

  var game = Game { ground: meadow.ground, obstacles, full_weight: crumb.weight(), crumb }
  for hauler in Hauler.all {
    handhold = game.first_handhold(hauler) else panic("the crumb misses a hauler's row")
    if not game.is_free(handhold) { panic("two haulers start on one spot") }
    game.grips = regripped(game.grips, Grip { hauler, handhold, pull: handhold.side })
  }

  game
}

fn Game.first_handhold(self, hauler: Hauler) -> Handhold? {
  row = match hauler {
    :bruno | :marge => 0
    :wren | :otto => -1
    :pip | :dot => 1
  }

  home = hauler.village.home
  on_row = @crumb.handholds().filter(it => it.side == home and it.offset.y == row)
  on_row.max_by(handhold => handhold.offset.x * home.step.x)
}

pub fn Game.to_move(self) -> Village {
  if @turns_taken % 2 == 0 { :bluebell } else { :poppy }
}

// A hauler sits out their village's next turn, though they go on pulling. Without this, nearly
// every move could be cancelled at once, and the crumb would hardly stir.
pub fn Game.is_resting(self, hauler: Hauler) -> Bool {
  @latest_hauler == hauler or @previous_hauler == hauler
}

pub fn Game.can_use(self, hauler: Hauler) -> Bool {
  hauler.village == @to_move() and not @is_resting(hauler) and not @is_over()
}

pub fn Game.grip_of(self, hauler: Hauler) -> Grip? {
  claim if result is some(grip) { grip.hauler == hauler and @grips.has(grip) }
  claim every grip in @grips {
    if grip.hauler == hauler { result == grip }
  }

  @grips.first_where(grip => grip.hauler == hauler)
}

pub fn Game.is_free(self, handhold: Handhold) -> Bool {
  @crumb.offers(handhold) and @grips.all(grip => grip.handhold.spot() != handhold.spot())
}

// A hauler whose turn it is may take any bare side where nobody stands, or pull a new way.
pub spec fn is_allowed(game: Game, move: Move) -> Bool {
  move.hauler.village == game.to_move()
    and not game.is_resting(move.hauler)
    and not game.is_over()
    and match move.change {
      :grab(handhold) => game.crumb.offers(handhold)
        and every grip in game.grips { grip.handhold.spot() != handhold.spot() }
      :aim(direction) => any grip in game.grips {
        grip.hauler == move.hauler and grip.pull.facing(game.crumb.pose.facing) != direction
      }
    }
}

// The grip that the hauler would have after this move, or none if the move isn't allowed.
pub fn Game.grip_after(self, move: Move) -> Grip? {
  claim (result is not none) == is_allowed(self, move)
  claim if result is some(grip) { grip.hauler == move.hauler and stands_alone(grip, @grips) }
  claim if result is some(grip) {
    match move.change {
      :grab(handhold) => grip.handhold == handhold and grip.pull == handhold.side
      :aim(direction) => grip.handhold == @grip_of(move.hauler)?.handhold
        and grip.pull.facing(@crumb.pose.facing) == direction
    }
  }

  if not @can_use(move.hauler) { return none }
  match move.change {
    :grab(handhold) => {
      if not @is_free(handhold) { return none }
      Grip { hauler: move.hauler, handhold, pull: handhold.side }
    }
    :aim(direction) => {
      grip = try @grip_of(move.hauler)
      pull = direction.before_facing(@crumb.pose.facing)
      if pull == grip.pull { none } else { Grip { ..grip, pull } }
    }
  }
}

pub fn Game.moves_of(self, hauler: Hauler) -> List<Move> {
  claim every move in result { move.hauler == hauler and is_allowed(self, move) }
  claim every move: Move {
    if move.hauler == hauler and is_allowed(self, move) { result.has(move) }
  }

  aims = Direction.all.map(direction => Move { hauler, change: :aim(direction) })
  grabs = @crumb.handholds().map(handhold => Move { hauler, change: :grab(handhold) })

  // Every move that might be allowed is among them.
  prove every way: Direction { aims.has(Move { hauler, change: :aim(way) }) }
  prove every handhold: Handhold {
    if @crumb.offers(handhold) { grabs.has(Move { hauler, change: :grab(handhold) }) }
  }

  (aims + grabs).filter(move => @grip_after(move) is not none)
}

pub fn Game.moves(self) -> List<Move> {
  claim every move in result { is_allowed(self, move) }
  claim every move: Move {
    if is_allowed(self, move) { result.has(move) }
  }

  Hauler.all.filter(hauler => @can_use(hauler)).flat_map(hauler => @moves_of(hauler))
}

// The grips, with this one in place of any that its hauler had.
pub fn regripped(grips: [Grip], grip: Grip) -> List<Grip> {
  claim result.has(grip)
    and every other in grips { other.hauler == grip.hauler or result.has(other) }
  claim every other in result {
    other == grip or (other.hauler != grip.hauler and grips.has(other))
  }

  claim if are_apart(grips) and stands_alone(grip, grips) { are_apart(result) }

  grips.filter(other => other.hauler != grip.hauler) + [grip]
}

fn still_holding(grips: [Grip], crumb: Crumb) -> List<Grip> {
  claim every grip in grips { result.has(grip) == crumb.offers(grip.handhold) }
  claim every grip in result { grips.has(grip) }
  claim if are_apart(grips) { are_apart(result) }

  grips.filter(grip => crumb.offers(grip.handhold))
}

proof fn six_at_most(grips: [Grip]) {
  claim grips.size == Hauler.all.sum(hauler => grips.count(grip => grip.hauler == hauler))
}

pub fn Game.effort(self) -> Effort {
  claim result.pull.x.abs() <= 30

  proof six_at_most(@grips)
  total_effort(@grips, @crumb.pose)
}

// The mover has this new grip and the others keep theirs, unless their square has broken off.
spec fn grips_follow(grip: Grip, before: Game, after: Game) -> Bool {
  (every held in after.grips {
    held == grip or (held.hauler != grip.hauler and before.grips.has(held))
  })
    and after.grips.has(grip) == after.crumb.has(grip.handhold.offset)
    and every held in before.grips {
      held.hauler == grip.hauler or after.grips.has(held) == after.crumb.has(held.handhold.offset)
    }
}

// The mover rests, and so does the rival who moved last, and nobody else.
spec fn rests_follow(mover: Hauler, before: Game, after: Game) -> Bool {
  every hauler: Hauler {
    after.is_resting(hauler)
      == if hauler.village == mover.village { hauler == mover } else { before.is_resting(hauler) }
  }
}

// Makes the move, and then everyone heaves. Whoever was holding a piece that breaks off lets go.
pub fn Game.play(edit self, move: Move) -> Outcome {
  // A move is made just when it's allowed. One that's refused changes nothing, and none changes the
  // meadow or what landed on it.
  spec allowed = old @grip_after(move)
  claim succeeds == (allowed is not none)
  claim if fails { identical(self, old self) }
  claim @ground == old @ground and @obstacles == old @obstacles and @full_weight == old @full_weight

  // The crumb moves by everyone's effort, with the mover's new grip among them.
  claim if succeeds and allowed is some(grip) {
    total = total_effort(regripped(old @grips, grip), old @crumb.pose)
    follows_the_effort(result, total, old @crumb, @obstacles.value, @ground)
  }

  // It goes only where there's room, and never passes through an obstacle.
  claim if succeeds {
    moves_just_if_clear(result, old @crumb, @crumb, @obstacles.value)
  }

  claim if succeeds and result is :moved(motion) {
    passes_every_stone(old @crumb, motion, @obstacles.value)
  }

  // What breaks off joins the pieces that were already there.
  claim if succeeds { loses_just_what_broke(result, old @crumb, @crumb) }
  claim if succeeds { @pieces == old @pieces + result.pieces() }
  claim keeps_its_core(old @crumb, @crumb)

  // The haulers hold on and rest as they should, and the villages take turns.
  claim if succeeds and allowed is some(grip) { grips_follow(grip, old self, self) }
  claim if succeeds { rests_follow(move.hauler, old self, self) }
  claim if succeeds {
    @turns_taken == old @turns_taken + 1 and @to_move() != old @to_move()
  }

  grip = @grip_after(move) else fail IllegalMove {}
  grips = regripped(@grips, grip)
  effort = total_effort(grips, @crumb.pose)
  prove every held in grips { @crumb.offers(held.handhold) }
  outcome = heave(edit @crumb, effort, @obstacles.value, @ground)
  prove every held in grips {
    @crumb.offers(held.handhold) == @crumb.has(held.handhold.offset)
  }

  @pieces.append(outcome.pieces())
  @grips = still_holding(grips, @crumb)
  @previous_hauler = @latest_hauler
  @latest_hauler = move.hauler
  @turns_taken += 1
  outcome
}

// The raisin is inside the wall, and no square that's joined to it could be beyond without another
// lying on the wall.
pub proof fn stays_inside_the_wall(game: Game) {
  claim every morsel in game.crumb.morsels { is_inside(game.crumb.pose.cell_of(morsel.offset)) }

  (crumb, stones) = (game.crumb, game.obstacles.value)
  prove every trail: List<Vector> {
    if is_trail_over(trail, crumb.morsels) {
      every morsel in crumb.morsels { is_inside(crumb.pose.cell_of(morsel.offset)) }
    }
  } by {
    trail_is_inside(crumb, stones, trail, trail.size)
  }
}

proof fn trail_is_inside(crumb: Crumb, stones: [Vector], trail: [Vector], count: Int) {
  require lies_clear(crumb, stones) and is_walled(stones) and is_inside(crumb.pose.raisin)
  require is_trail_over(trail, crumb.morsels) and 0 <= count <= trail.size
  claim every offset in trail[..count] { is_inside(crumb.pose.cell_of(offset)) }

  if count > 0 { trail_is_inside(crumb, stones, trail, count - 1) }
}

// How many columns lie between this cell and the village's barnyard.
spec fn distance_to_barn(cell: Vector, village: Village) -> Int {
  if village == :bluebell { cell.x } else { meadow.width - 1 - cell.x }
}

pub spec fn has_reached(crumb: Crumb, village: Village) -> Bool {
  any morsel in crumb.morsels {
    distance_to_barn(crumb.pose.cell_of(morsel.offset), village) == 0
  }
}

// The village whose barnyard the crumb has reached, if it has reached one.
pub fn Game.delivered_to(self) -> Village? {
  claim match result {
    some(village) => has_reached(@crumb, village)
    none => not has_reached(@crumb, :bluebell) and not has_reached(@crumb, :poppy)
  }

  pose = @crumb.pose
  morsel = try @crumb.morsels.first_where(morsel => is_barnyard(pose.cell_of(morsel.offset)))
  owner_of(pose.cell_of(morsel.offset))
}

pub fn Game.is_over(self) -> Bool {
  claim result
    == (@turns_taken == 30 or has_reached(@crumb, :bluebell) or has_reached(@crumb, :poppy))

  @turns_taken >= 2 * rounds or @delivered_to() is not none
}

// The round that's being played, or the one that the game ended in.
pub fn Game.round(self) -> Int {
  // Round 1 has turns 1 and 2, and so on.
  spec turn = if @is_over() and @turns_taken > 0 { @turns_taken } else { @turns_taken + 1 }
  claim turn == 2 * result - 1 or turn == 2 * result
  claim 1 <= result <= rounds

  if @is_over() { max(1, @turns_taken.ceil_div(2)) } else { @turns_taken / 2 + 1 }
}

// What a weight in this cell is worth to a village: all of it, if theirs is the nearer barn.
spec fn worth_to(village: Village, cell: Vector, weight: Int) -> Int {
  other = if village == :bluebell { Village.poppy } else { Village.bluebell }
  if distance_to_barn(cell, village) < distance_to_barn(cell, other) { weight } else { 0 }
}

// The weight on a village's side of the line, whether it's in the crumb or has broken off.
pub fn Game.share_of(self, village: Village) -> Int {
  claim result
    == @crumb.morsels.sum(it => worth_to(village, @crumb.pose.cell_of(it.offset), it.weight))
      + @pieces.sum(piece => worth_to(village, piece.cell, piece.weight))
  claim 0 <= result <= @full_weight

  pose = @crumb.pose
  @crumb.morsels.sum(it => if owner_of(pose.cell_of(it.offset)) == village { it.weight } else { 0 })
    + @pieces.sum(piece => if owner_of(piece.cell) == village { piece.weight } else { 0 })
}

pub proof fn shares_add_up(game: Game) {
  claim game.share_of(:bluebell) + game.share_of(:poppy) == game.full_weight
}

pub fn Game.winner(self) -> Village? {
  claim (result is not none) == @is_over()

  // The winner has more than half of what landed, so there's never a draw to settle.
  claim if result is some(village) { 2 * @share_of(village) > @full_weight }

  proof shares_add_up(self)
  if not @is_over() { return none }
  if @share_of(:bluebell) > @share_of(:poppy) { :bluebell } else { :poppy }
}
