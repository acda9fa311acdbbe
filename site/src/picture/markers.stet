// The rings and buttons that show what can be chosen.
import browser
import math { tau }
import ./brush { Pen, cream, disc, ink, placed, stroke }
import ./layout { Layout, Point }
import ./scene { Figure }
import ./targets { Marker }

const gold = "#ffc93c"

pub fn paint_ring(pen: Pen, layout: Layout, figure: Figure, is_chosen: Bool, seconds: F64) {
  at = layout.place(figure.at)
  pen.begin_path()
  pen.arc(at.x, at.y, if is_chosen { 52.0 } else { 45.0 + (seconds * 4.0).sin() * 3.0 }, 0, tau)
  brush.fill(pen, "rgb(255 250 240 / {if is_chosen { 0.85 } else { 0.35 }})")
  stroke(pen, cream, 4.0)
}

pub fn paint_marker(pen: Pen, layout: Layout, marker: Marker, is_current: Bool) {
  colors = brush.colors_of(marker.move.hauler.village)
  at = layout.place(marker.at)
  scale = if is_current { 1.25 } else { 1.0 }
  disc(pen, at.shifted(1.0, 4.0), 23.0 * scale, brush.shadow)
  placed(pen, at, angle: layout.angle() + marker.angle, scale: scale, paint: () => {
    disc(pen, Point {}, 21.0, if marker.turns_crumb { gold } else { cream })
    stroke(pen, if is_current { ink } else { colors.dark }, if is_current { 5.0 } else { 3.0 })
    brush.arrow(pen, -12.0, 14.0, 3.5, 7.0, colors.dark)
  })
}
