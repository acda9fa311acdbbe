// A village: its barn, and the toadstool houses on either side.
import browser
import math { pi }
import ../rules/crew { Village }
import ../rules/meadow
import ./brush { Colors, Pen, box, cream, disc, fill, ink, line, oval, placed, polygon, stroke }
import ./layout { Layout, Point }

// A point in the meadow's cells that's `back` cells behind a village's barnyard.
pub fn behind_barnyard(village: Village, back: F64, y: F64) -> Point {
  Point { x: if village == :bluebell { -back } else { F64(meadow.width - 1) + back }, y }
}

pub fn paint_village(pen: Pen, layout: Layout, village: Village) {
  colors = brush.colors_of(village)
  for (back, y, scale) in [(2.15, 0.1, 0.9), (2.3, 1.5, 1.1), (2.3, 6.7, 1.0), (2.15, 8.1, 1.1)] {
    place = layout.place(behind_barnyard(village, back, y))
    placed(pen, place, () => paint_toadstool(pen, colors), scale: scale)
  }

  place = layout.place(behind_barnyard(village, 1.78, 4.0))
  placed(pen, place, () => paint_barn(pen, colors, village.title))
}

fn paint_barn(pen: Pen, colors: Colors, name: Str) {
  oval(pen, Point { x: 6.0, y: 72.0 }, 112.0, 20.0, brush.shadow)
  gable = [(-98.0, -8.0), (-66.0, -76.0), (0.0, -106.0), (66.0, -76.0), (98.0, -8.0)]
  polygon(pen, gable[..] + [(92.0, 72.0), (-92.0, 72.0)], colors.main)
  for x in -3..=3 {
    top = Point { x: F64(x) * 25.0, y: -96.0 + F64(x * x) * 5.0 }
    line(pen, top, Point { x: top.x, y: 70.0 }, "rgb(0 0 0 / 0.13)", 3.0)
  }

  pen.begin_path()
  for (x, y) in gable { pen.line_to(x * 1.04, y) }
  stroke(pen, colors.dark, 20.0)

  disc(pen, Point { y: -52.0 }, 17.0, "#ffd978")
  stroke(pen, cream, 6.0)
  box(pen, -44.0, -10.0, 88.0, 80.0, colors.dark)
  stroke(pen, cream, 7.0)
  for x in [-44.0, 44.0] {
    line(pen, Point { x, y: -10.0 }, Point { x: -x, y: 70.0 }, cream, 6.0)
  }

  box(pen, -76.0, 78.0, 152.0, 38.0, cream, radius: 10.0)
  stroke(pen, colors.dark, 4.0)
  brush.label(pen, name, Point { y: 97.0 }, 27, colors.dark)
}

fn paint_toadstool(pen: Pen, colors: Colors) {
  oval(pen, Point { x: 4.0, y: 42.0 }, 42.0, 11.0, brush.shadow)
  box(pen, -26.0, -10.0, 52.0, 54.0, "#f6ead0", radius: 13.0)
  box(pen, -15.0, 16.0, 17.0, 28.0, "#7a5230", radius: 7.0)
  disc(pen, Point { x: 13.0, y: 19.0 }, 5.5, "#ffd978")
  stroke(pen, ink, 2.0)

  pen.begin_path()
  pen.ellipse(0, -2, 48, 44, 0, pi, 0)
  pen.ellipse(0, -2, 48, 9, 0, 0, pi)
  fill(pen, colors.main)
  for (x, y, radius) in [(-25.0, -13.0, 7.0), (-3.0, -30.0, 8.0), (24.0, -14.0, 9.0)] {
    disc(pen, Point { x, y }, radius, cream)
  }
}
