// Paints everything that moves, from the ground up.
import browser
import ./bread { paint_crumb, paint_piece }
import ./brush { Pen }
import ./folk { paint_hauler, paint_pull }
import ./layout { Layout }
import ./markers { paint_marker, paint_ring }
import ./scene { Scene }
import ./targets { Marker }
import ../rules/crew { Hauler }
import ../rules/turn { Turn }

// What the player is being offered, and how far they've got in choosing.
pub data Offer {
  haulers: List<Hauler> = [],
  chosen: Hauler? = none,
  markers: List<Marker> = [],
  preview: Turn? = none,
}

pub fn paint_scene(pen: Pen, layout: Layout, scene: Scene, offer: Offer, seconds: F64) {
  for i, piece in scene.pieces {
    paint_piece(pen, layout.place_cell(piece.cell), piece.weight, i)
  }

  paint_crumb(pen, layout, scene.crumb, scene.stance)
  for figure in scene.figures.filter(figure => offer.haulers.has(figure.hauler)) {
    paint_ring(pen, layout, figure, offer.chosen == figure.hauler, seconds)
  }

  for figure in scene.figures { paint_pull(pen, layout, figure) }
  for figure in scene.figures.sorted_by(figure => layout.place(figure.at).y) {
    paint_hauler(pen, layout, figure, seconds)
  }

  for marker in offer.markers {
    paint_marker(pen, layout, marker, offer.preview?.move == marker.move)
  }
}
