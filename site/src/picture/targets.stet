// What the pointer can choose on the meadow.
import ../rules/crew { Hauler }
import ../rules/game { Game, Move }
import ../rules/turn { Turn }
import ./layout { Layout, Point, angle_of, cell_size }
import ./scene { Stance, figure_of }

// The button for a move. `angle` is the way that the hauler would then pull.
pub data Marker { move: Move, at: Point, angle: F64, turns_crumb: Bool }

pub type Target = hauler(Hauler) | move(Move)

// An aim's marker is halfway to where the next hauler would stand, and a handhold's is on its peg.
// The aims come first, and then the handholds, each in clockwise order.
pub fn markers_of(game: Game, hauler: Hauler) -> List<Marker> {
  stance = Stance.of(game.crumb.pose)
  standing = figure_of(hauler, game.grip_of(hauler), stance).at
  markers = game.moves_of(hauler).filter_map(move => {
    turn = try Turn.of(game, move)
    at = match move.change {
      :aim(direction) => standing + Point.of(direction.step) * 0.5
      :grab(handhold) => stance.peg_of(handhold)
    }

    angle = stance.angle + angle_of(turn.grip.pull)
    Marker { move, at, angle, turns_crumb: turn.outcome is :moved(:turn(_)) }
  })

  markers.sorted_by(marker => match marker.move.change {
    :aim(_) => (0, bearing(marker.at - standing))
    :grab(_) => (1, bearing(marker.at - stance.raisin))
  })
}

fn bearing(offset: Point) -> Int { offset.angle().to_degrees().to_int_clamped() }

// The nearest target to a place in the picture, if any is near enough. A finger needn't be exact.
pub fn target_at(place: Point, layout: Layout, game: Game, markers: [Marker]) -> Target? {
  stance = Stance.of(game.crumb.pose)
  var targets = markers.map(marker => (Target.move(marker.move), marker.at))
  for hauler in game.to_move().haulers() {
    targets.push((:hauler(hauler), figure_of(hauler, game.grip_of(hauler), stance).at))
  }

  distances = targets.map(((target, at)) => (target, (layout.place(at) - place).length()))
  (nearest, distance) = try distances.min_by(((_, distance)) => distance)
  if distance < 0.6 * cell_size { nearest } else { none }
}
