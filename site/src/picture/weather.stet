// What lies over the whole picture: the evening light, and the winner's confetti.
import browser
import ../rules/crew { Village }
import ./brush { Pen, oval, scatter }
import ./layout { Layout, Point }

// `dusk` runs from 0 at the start to 1 at sunset. Only the last rounds are much changed.
pub fn paint_evening(pen: Pen, layout: Layout, dusk: F64) {
  depth = ((dusk - 0.5) * 2.0).clamp(0.0, 1.0)
  light = pen.create_linear_gradient(0, 0, layout.width, layout.height)
  light.add_color_stop(0, "rgb(255 196 96 / {depth * 0.8})")
  light.add_color_stop(1, "rgb(140 150 235 / {depth * 0.7})")
  pen.fill_style = light
  pen.global_composite_operation = :multiply
  pen.fill_rect(0, 0, layout.width, layout.height)
  pen.global_composite_operation = :source_over
}

pub fn paint_confetti(pen: Pen, layout: Layout, winner: Village, seconds: F64) {
  colors = brush.colors_of(winner)
  for petal in 0..80 {
    fall = (scatter(petal, 0) + seconds * (0.07 + scatter(petal, 1) * 0.08)).floor_mod(1.0)
    sway = seconds * 2.0 + F64(petal)
    at = Point { x: scatter(petal, 2) * layout.width + sway.sin() * 25.0, y: fall * layout.height }
    color = [colors.main, colors.pale, brush.cream][petal % 3]
    oval(pen, at, 12.0, 2.0 + sway.cos().abs() * 6.0, color, tilt: sway)
  }
}
