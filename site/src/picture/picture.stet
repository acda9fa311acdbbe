// Paints everything that moves, from the ground up.
import browser
import ../rules/crew { Hauler }
import ../rules/turn { Turn }
import ./bread { paint_buried_piece, paint_burst, paint_crumb, paint_piece }
import ./brush { Pen }
import ./folk { Arrow, arrows_of, paint_arrow, paint_hauler, paint_number, paint_peg }
import ./forecast { paint_forecast, paint_landing, paint_outline, paint_turned_pulls }
import ./layout { Layout }
import ./markers { paint_marker, paint_ring }
import ./scene { Figure, Scene, figure_of }
import ./targets { Marker }
import ./weather { paint_confetti, paint_evening }

// What the player is being offered, and how far they've got in choosing.
pub data Offer {
  haulers: List<Hauler> = [],
  chosen: Hauler? = none,
  markers: List<Marker> = [],
  preview: Turn? = none,
}

pub fn paint_scene(pen: Pen, layout: Layout, scene: Scene, offer: Offer, seconds: F64) {
  paint_evening(pen, layout, scene.dusk)
  if offer.preview is some(turn) { paint_landing(pen, layout, turn) }
  for i, lump in scene.lumps { paint_piece(pen, layout, lump, i) }

  paint_crumb(pen, layout, scene.crumb, scene.stance)
  for lump in scene.lumps.filter(lump => scene.is_under_crumb(lump.piece.cell)) {
    paint_buried_piece(pen, layout, lump)
  }

  for figure in scene.figures.filter(figure => offer.haulers.has(figure.hauler)) {
    paint_ring(pen, layout, figure, offer.chosen == figure.hauler, seconds)
  }

  figures = figures_of(scene, offer.preview, seconds)
  arrows = arrows_of(layout, figures)
  paint_figures(pen, layout, figures, arrows, seconds)
  if scene.winner is some(winner) { paint_confetti(pen, layout, winner, seconds) }
  for arrow in arrows { paint_arrow(pen, arrow, from: arrow.tucked) }
  for burst in scene.bursts { paint_burst(pen, layout, burst) }
  if offer.preview is some(turn) { paint_forecast(pen, layout, turn) }
  for marker in offer.markers {
    paint_marker(pen, layout, marker, offer.preview?.move == marker.move)
  }

  if offer.preview is some(turn) {
    paint_outline(pen, layout, turn)
    paint_turned_pulls(pen, layout, turn, figures)
  }

  for figure in figures { paint_number(pen, layout, figure, seconds) }
}

// A hauler is shown where the move in view would put them, and the winners jump for joy.
fn figures_of(scene: Scene, preview: Turn?, seconds: F64) -> List<Figure> {
  var figures = copy scene.figures
  for edit figure in figures {
    if preview is some(turn) and turn.move.hauler == figure.hauler {
      figure = figure_of(figure.hauler, turn.grip, scene.stance)
    }

    figure.leap += scene.ground_height(figure.at)
    if scene.winner == figure.hauler.village {
      figure.leap += (seconds * 5.0 + F64(Int(figure.hauler))).sin().abs() * 0.4
    }
  }

  figures
}

fn paint_figures(pen: Pen, layout: Layout, figures: [Figure], arrows: [Arrow], seconds: F64) {
  for figure in figures { paint_peg(pen, layout, figure) }
  for arrow in arrows { paint_arrow(pen, arrow) }
  for figure in figures.sorted_by(figure => layout.place(figure.at).y) {
    paint_hauler(pen, layout, figure, seconds)
  }
}
