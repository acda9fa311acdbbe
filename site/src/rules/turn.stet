// One turn from start to finish, which the page can show before it's taken, as it plays, or after.
import ./crew { Grip, Hauler }
import ./effort { Effort, total_effort }
import ./game { Game, Move, regripped }
import ./heave { Outcome }

// `grip` is the mover's new one, and `grips` are everyone's as they heave.
pub data Turn {
  before: Game,
  move: Move,
  grip: Grip,
  grips: List<Grip>,
  outcome: Outcome,
  after: Game,
}

// This is none if the move isn't allowed.
pub fn Turn.of(before: Game, move: Move) -> Turn? {
  grip = try before.grip_after(move)
  var after = copy before
  outcome = after.play(move) catch _ { return none }
  Turn { before, move, grip, grips: regripped(before.grips, grip), outcome, after }
}

pub fn Turn.effort(self) -> Effort { total_effort(@grips, @before.crumb.pose) }

// The haulers who were holding a piece that broke off.
pub fn Turn.fallen(self) -> List<Hauler> {
  @grips.map(grip => grip.hauler).filter(hauler => @after.grip_of(hauler) is none)
}
