// Paints everything that moves, from the ground up.
import browser
import ../rules/crew { Hauler }
import ../rules/turn { Turn }
import ./bread { paint_buried_piece, paint_burst, paint_crumb, paint_piece }
import ./brush { Pen }
import ./folk {
  arrows_of, paint_arrow_over, paint_arrow_under, paint_hauler, paint_number, paint_peg,
}
import ./forecast { paint_forecast, paint_landing, paint_outline, paint_turned_pulls }
import ./layout { Layout }
import ./markers { paint_marker, paint_ring }
import ./scene { Figure, Scene, figure_of }
import ./targets { Marker }
import ./weather { paint_confetti, paint_evening }

// What the player is being offered, and how far they've got in choosing.
pub data Offer {
  haulers: List<Hauler> = [],
  chosen: Hauler? = none,
  markers: List<Marker> = [],
  preview: Turn? = none,
}

// Each layer covers those before it, and nothing else keeps anything in view. So the order matters,
// and board.tests reads the pixels to check it.
pub fn paint_scene(pen: Pen, layout: Layout, scene: Scene, offer: Offer, seconds: F64) {
  figures = figures_of(scene, offer.preview, seconds)
  arrows = arrows_of(layout, figures)

  // The evening tints only the scenery, so the crumb and the haulers stay bright.
  paint_evening(pen, layout, scene.dusk)
  if offer.preview is some(turn) { paint_landing(pen, layout, turn) }
  paint_crumb_and_pieces(pen, layout, scene)
  for figure in scene.figures.filter(figure => offer.haulers.has(figure.hauler)) {
    paint_ring(pen, layout, figure, offer.chosen == figure.hauler, seconds)
  }

  for figure in figures { paint_peg(pen, layout, figure) }
  for arrow in arrows { paint_arrow_under(pen, arrow) }
  paint_haulers(pen, layout, figures, seconds)
  if scene.winner is some(winner) { paint_confetti(pen, layout, winner, seconds) }

  // The arrows' heads go over every hat and all the confetti, since they show who pulls which way.
  // While the crumb is at rest and nobody is picked, only the numbers come after them.
  for arrow in arrows { paint_arrow_over(pen, arrow) }
  for burst in scene.bursts { paint_burst(pen, layout, burst) }

  // The markers go over the forecast, since they're what a person has to aim at.
  if offer.preview is some(turn) { paint_forecast(pen, layout, turn) }
  for marker in offer.markers {
    paint_marker(pen, layout, marker, offer.preview?.move == marker.move)
  }

  // A preview's outline and turned pulls often cross the markers, and would be lost under them.
  if offer.preview is some(turn) {
    paint_outline(pen, layout, turn)
    paint_turned_pulls(pen, layout, turn, figures)
  }

  // The numbers have to stay last. They tell the haulers apart, so nothing may cover one.
  for figure in figures { paint_number(pen, layout, figure, seconds) }
}

// The crumb can be dragged over a piece, whose ring then shows through it.
fn paint_crumb_and_pieces(pen: Pen, layout: Layout, scene: Scene) {
  for i, lump in scene.lumps { paint_piece(pen, layout, lump, i) }
  paint_crumb(pen, layout, scene.crumb, scene.stance)
  for lump in scene.lumps.filter(lump => scene.is_under_crumb(lump.piece.cell)) {
    paint_buried_piece(pen, layout, lump)
  }
}

// Whoever is lower on the screen is nearer, and stands in front.
fn paint_haulers(pen: Pen, layout: Layout, figures: [Figure], seconds: F64) {
  for figure in figures.sorted_by(figure => layout.place(figure.at).y) {
    paint_hauler(pen, layout, figure, seconds)
  }
}

// A hauler is shown where the move in view would put them, and the winners jump for joy.
fn figures_of(scene: Scene, preview: Turn?, seconds: F64) -> List<Figure> {
  var figures = copy scene.figures
  for edit figure in figures {
    if preview is some(turn) and turn.move.hauler == figure.hauler {
      figure = figure_of(figure.hauler, turn.grip, scene.stance)
    }

    figure.leap += scene.ground_height(figure.at)
    if scene.winner == figure.hauler.village {
      figure.leap += (seconds * 5.0 + F64(Int(figure.hauler))).sin().abs() * 0.4
    }
  }

  figures
}
