// Paints everything that moves, from the ground up.
import browser
import ./bread { paint_burst, paint_crumb, paint_piece }
import ./brush { Pen }
import ./folk { paint_hauler, paint_peg, paint_pull }
import ./forecast { paint_forecast, paint_landing, paint_turned_pulls }
import ./layout { Layout }
import ./markers { paint_marker, paint_ring }
import ./scene { Figure, Scene, figure_of }
import ./targets { Marker }
import ../rules/crew { Hauler }
import ../rules/turn { Turn }

// What the player is being offered, and how far they've got in choosing.
pub data Offer {
  haulers: List<Hauler> = [],
  chosen: Hauler? = none,
  markers: List<Marker> = [],
  preview: Turn? = none,
}

pub fn paint_scene(pen: Pen, layout: Layout, scene: Scene, offer: Offer, seconds: F64) {
  if offer.preview is some(turn) { paint_landing(pen, layout, turn) }
  for i, piece in scene.pieces {
    paint_piece(pen, layout.place_cell(piece.cell), piece.weight, i)
  }

  paint_crumb(pen, layout, scene.crumb, scene.stance)
  for figure in scene.figures.filter(figure => offer.haulers.has(figure.hauler)) {
    paint_ring(pen, layout, figure, offer.chosen == figure.hauler, seconds)
  }

  if offer.preview is some(turn) { paint_turned_pulls(pen, layout, turn) }
  paint_figures(pen, layout, with_preview(scene, offer.preview), seconds)
  for burst in scene.bursts { paint_burst(pen, layout, burst) }
  if offer.preview is some(turn) { paint_forecast(pen, layout, turn) }
  for marker in offer.markers {
    paint_marker(pen, layout, marker, offer.preview?.move == marker.move)
  }
}

// A hauler is shown where the move would put them.
fn with_preview(scene: Scene, preview: Turn?) -> List<Figure> {
  turn = preview else return scene.figures
  mover = figure_of(turn.move.hauler, turn.grip, scene.stance)
  scene.figures.map(figure => if figure.hauler == mover.hauler { mover } else { figure })
}

fn paint_figures(pen: Pen, layout: Layout, figures: [Figure], seconds: F64) {
  for figure in figures { paint_peg(pen, layout, figure) }
  for figure in figures { paint_pull(pen, layout, figure) }
  for figure in figures.sorted_by(figure => layout.place(figure.at).y) {
    paint_hauler(pen, layout, figure, seconds)
  }
}
