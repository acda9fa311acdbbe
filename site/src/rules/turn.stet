// One turn from start to finish, which the page can show before it's taken, as it plays, or after.
import ./crew { Grip, Hauler }
import ./effort { total_effort }
import ./game { Game, Move, is_allowed, regripped }
import ./grid { Vector }
import ./heave { Outcome }

// `grip` is the mover's new one, and `grips` are everyone's as they heave.
pub data Turn {
  before: Game,
  move: Move,
  grip: Grip,
  grips: List<Grip>,
  outcome: Outcome,
  after: Game,
}

// The game after this move, and what the heave did.
fn played(game: Game, move: Move) -> (Game, Outcome) {
  var after = copy game
  outcome = after.play(move)
  (after, outcome)
}

// This is none if the move isn't allowed.
pub fn Turn.of(before: Game, move: Move) -> Turn? {
  claim (result is not none) == is_allowed(before, move)
  claim if result is some(turn) {
    identical(turn.before, before)
      and turn.move == move
      and turn.grip == before.grip_after(move)
      and turn.grips == regripped(before.grips, turn.grip)
      and identical((turn.after, turn.outcome), played(before, move))
      and turn.after.turns_taken == before.turns_taken + 1
  }

  grip = try before.grip_after(move)
  (after, outcome) = played(before, move) catch _ { return none }
  Turn { before, move, grip, grips: regripped(before.grips, grip), outcome, after }
}

// The game that an allowed move leads to, for code that has no use for the rest of the Turn.
pub fn after_move(game: Game, move: Move) -> Game {
  claim result.to_move() == game.to_move().rival()

  // What a search foresees is what the page would play.
  claim Turn.of(game, move) is some(turn) and identical(result, turn.after)

  var next = copy game
  _ = next.play(move) catch _ { panic("the game refused a move that it had listed") }
  next
}

// The obstacles that stopped the crumb.
pub fn Turn.struck_stones(self) -> List<Vector> {
  snag = @outcome.snag() else return []
  paths = snag.morsels.map(morsel => @before.crumb.pose.path_of(morsel.offset, snag.motion))
  @before.obstacles.value.filter(cell => paths.any(path => path.strikes(cell)))
}

// Whether the pull was enough for a skid, but there was only room for a slide.
pub fn Turn.is_skid_cut_short(self) -> Bool {
  :moved(:slide(way)) = @outcome else return false
  crumb = @before.crumb
  @before.ground == :ice and total_effort(@grips, crumb.pose).is_enough_to_skid(way, crumb.weight())
}

// The haulers who were holding a piece that broke off.
pub fn Turn.fallen(self) -> List<Hauler> {
  @grips.map(grip => grip.hauler).filter(hauler => @after.grip_of(hauler) is none)
}
