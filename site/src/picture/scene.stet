// What there is to see at one moment, in the meadow's cells. Nothing here touches the canvas.
import math { tau }
import ../rules/crew { Grip, Hauler, Village }
import ../rules/crumb { Crumb, Handhold, Piece }
import ../rules/game { Game, rounds }
import ../rules/grid { Vector }
import ../rules/motion { Pose }
import ./layout { Point, angle_of }
import ./village { behind_barnyard }

// A pose that may be partway through a motion.
pub data Stance { raisin: Point, angle: F64 }

// A hauler's peg in the crumb, and the angle at which they pull.
pub data Hold { peg: Point, angle: F64 }

// `leap` is how high they are off the ground, from 0 to 1.
pub data Figure {
  hauler: Hauler,
  at: Point,
  hold: Hold? = none,
  leap: F64 = 0.0,
  is_resting: Bool = false,
}

// A broken piece, and the circle that it's drawn in.
pub data Lump { piece: Piece, at: Point, radius: F64 }

// The radius of a piece that has a cell to itself.
pub const lump_radius = 0.36

// A shower of bits, whose age runs from 0 to 1.
pub data Burst { at: Point, age: F64, count: Int }

pub data Scene {
  crumb: Crumb,
  stance: Stance,
  lumps: List<Lump>,
  stones: Frozen<List<Vector>>,
  figures: List<Figure>,
  bursts: List<Burst> = [],
  // How much of the day has gone, from 0 to 1.
  dusk: F64,
  winner: Village?,
}

pub fn Stance.of(pose: Pose) -> Stance {
  Stance { raisin: Point.of(pose.raisin), angle: angle_of(pose.facing) }
}

pub fn Stance.point_of(self, offset: Point) -> Point { @raisin + offset.rotated(@angle) }

// A peg sticks out a little from the middle of its side.
pub fn Stance.peg_of(self, handhold: Handhold) -> Point {
  @point_of(Point.of(handhold.offset) + Point.of(handhold.side.step) * 0.55)
}

pub fn figure_of(hauler: Hauler, grip: Grip?, stance: Stance) -> Figure {
  held = grip else return Figure { hauler, at: waiting_place(hauler) }
  Figure {
    hauler,
    at: stance.point_of(Point.of(held.handhold.spot())),
    hold: Hold { peg: stance.peg_of(held.handhold), angle: stance.angle + angle_of(held.pull) },
  }
}

// A hauler who has let go waits on the wall by the barn.
fn waiting_place(hauler: Hauler) -> Point {
  behind_barnyard(hauler.village, 1.0, [2.0, 6.0, 7.0][Int(hauler) % 3])
}

// Pieces that share a cell are drawn smaller, in a ring that just fills it.
fn lumps_of(pieces: [Piece]) -> List<Lump> {
  List.filled_by(pieces.size, i => {
    piece = pieces[i]
    middle = Point.of(piece.cell)
    sharing = pieces.count(other => other.cell == piece.cell)
    if sharing == 1 { return Lump { piece, at: middle, radius: lump_radius } }

    slice = tau / F64(sharing)
    place = pieces[..i].count(other => other.cell == piece.cell)
    ring = 0.5 / (1.0 + (slice / 2.0).sin())
    Lump { piece, at: middle + Point.polar(F64(place) * slice, ring), radius: 0.5 - ring }
  })
}

pub fn Scene.is_under_crumb(self, cell: Vector) -> Bool {
  @crumb.morsels.any(it => (@stance.point_of(Point.of(it.offset)) - Point.of(cell)).length() < 0.3)
}

// Haulers clamber over stones. This is how high that lifts one here, in the units of a leap.
pub fn Scene.ground_height(self, at: Point) -> F64 {
  nearest = @stones.value.map(stone => (Point.of(stone) - at).length()).min() else 1.0
  0.35 * max(0.0, 1.0 - nearest)
}

pub fn scene_of(game: Game) -> Scene {
  stance = Stance.of(game.crumb.pose)
  figures = Hauler.all.map(hauler => Figure {
    ..figure_of(hauler, game.grip_of(hauler), stance),
    is_resting: game.is_resting(hauler) and not game.is_over(),
  })

  dusk = F64(game.turns_taken) / F64(2 * rounds)
  Scene {
    crumb: game.crumb,
    stance,
    lumps: lumps_of(game.pieces),
    stones: game.obstacles,
    figures,
    dusk,
    winner: game.winner(),
  }
}
