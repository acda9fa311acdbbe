// Paints everything that moves, from the ground up.
import browser
import ./bread { paint_crumb, paint_piece }
import ./brush { Pen }
import ./folk { paint_hauler, paint_pull }
import ./layout { Layout }
import ./scene { Scene }

pub fn paint_scene(pen: Pen, layout: Layout, scene: Scene, seconds: F64) {
  for i, piece in scene.pieces {
    paint_piece(pen, layout.place_cell(piece.cell), piece.weight, i)
  }

  paint_crumb(pen, layout, scene.crumb, scene.stance)
  for figure in scene.figures { paint_pull(pen, layout, figure) }
  for figure in scene.figures.sorted_by(figure => layout.place(figure.at).y) {
    paint_hauler(pen, layout, figure, seconds)
  }
}
