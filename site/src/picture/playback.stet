// A turn as it plays out: the hauler gets into place, everyone heaves, and the crumb answers.
import math { pi }
import ../rules/crew { Hauler }
import ../rules/grid { Vector }
import ../rules/heave { Snag }
import ../rules/motion { Motion, Pose }
import ../rules/turn { Turn }
import ./layout { Point }
import ./scene { Burst, Figure, Hold, Scene, Stance, figure_of, scene_of }

// These are parts of the way through a turn.
pub const heave_begins = 0.4
pub const impact = 0.62

pub fn scene_during(turn: Turn, progress: F64) -> Scene {
  stance = stance_during(turn, progress)
  has_struck = progress >= impact and turn.outcome.snag() is not none
  Scene {
    ..scene_of(if has_struck { turn.after } else { turn.before }),
    stance,
    figures: Hauler.all.map(hauler => figure_during(turn, hauler, stance, progress)),
    winner: none,
    bursts: if has_struck { bursts_of(turn, part(progress, impact, 1.0)) } else { [] },
  }
}

// How far `progress` is from `start` to `end`, easing in and out.
fn part(progress: F64, start: F64, end: F64) -> F64 {
  plain = ((progress - start) / (end - start)).clamp(0.0, 1.0)
  plain * plain * (3.0 - 2.0 * plain)
}

fn stance_during(turn: Turn, progress: F64) -> Stance {
  pose = turn.before.crumb.pose
  heave = part(progress, heave_begins, 1.0)
  motion = turn.outcome.motion() else return trembling(pose, heave)
  snag = turn.outcome.snag() else return partway(pose, motion, heave)

  // The crumb goes until it touches the stone, and then falls back.
  out_and_back = part(progress, heave_begins, impact) - part(progress, impact, 0.95)
  partway(pose, motion, reach_before_contact(pose, snag, turn.struck_stones()) * out_and_back)
}

fn trembling(pose: Pose, heave: F64) -> Stance {
  stance = Stance.of(pose)
  Stance { ..stance, angle: stance.angle + (heave * pi * 7.0).sin() * 0.008 }
}

fn partway(pose: Pose, motion: Motion, amount: F64) -> Stance {
  stance = Stance.of(pose)
  match motion {
    :slide(way) => Stance { ..stance, raisin: stance.raisin + Point.of(way.step) * amount }
    :skid(way) => Stance { ..stance, raisin: stance.raisin + Point.of(way.step) * (2.0 * amount) }
    :turn(:clockwise) => Stance { ..stance, angle: stance.angle + amount * pi / 2.0 }
    :turn(:counterclockwise) => Stance { ..stance, angle: stance.angle - amount * pi / 2.0 }
  }
}

// How much of the motion brings a square up against a stone, or as near to it as it gets.
fn reach_before_contact(pose: Pose, snag: Snag, stones: [Vector]) -> F64 {
  var reach = 0.0, least_gap = F64.infinity()
  for step in 1..=50 {
    amount = F64(step) / 50.0
    stance = partway(pose, snag.motion, amount)
    for morsel in snag.morsels {
      for stone in stones {
        gap = (stance.point_of(Point.of(morsel.offset)) - Point.of(stone)).length()
        if gap < 0.92 { return amount }
        if gap < least_gap { (reach, least_gap) = (amount, gap) }
      }
    }
  }

  reach
}

fn figure_during(turn: Turn, hauler: Hauler, stance: Stance, progress: F64) -> Figure {
  heaving = figure_of(hauler, turn.grips.first_where(grip => grip.hauler == hauler), stance)
  if hauler == turn.move.hauler and progress < heave_begins {
    start = figure_of(hauler, turn.before.grip_of(hauler), stance)
    return between(start, heaving, part(progress, 0.0, heave_begins - 0.05))
  }

  if progress >= impact and turn.fallen().has(hauler) {
    return between(heaving, figure_of(hauler, none, stance), part(progress, impact, 1.0))
  }

  heaving
}

// A hauler who stays put swings round the short way, and one who changes places leaps.
fn between(start: Figure, end: Figure, amount: F64) -> Figure {
  if amount >= 1.0 { return end }
  if start.at == end.at and start.hold is some(from) and end.hold is some(to) {
    swing = (to.angle - from.angle + pi).floor_mod(2.0 * pi) - pi
    return Figure { ..end, hold: Hold { ..to, angle: from.angle + swing * amount } }
  }

  Figure { hauler: end.hauler, at: start.at.toward(end.at, amount), leap: (amount * pi).sin() }
}

fn bursts_of(turn: Turn, age: F64) -> List<Burst> {
  turn.struck_stones().map(stone => Burst { at: Point.of(stone), age, count: 5 })
    + turn.outcome.pieces().map(piece => Burst { at: Point.of(piece.cell), age, count: 18 })
}
