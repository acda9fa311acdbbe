// The haulers, and the arrows that show how they pull.
import browser
import ../rules/crew { Hauler }
import ./brush { Pen, cream, disc, ink, line, oval, placed, polygon, stroke }
import ./layout { Layout, Point, cell_size }
import ./scene { Figure }

pub fn paint_peg(pen: Pen, layout: Layout, figure: Figure) {
  hold = figure.hold else return
  (at, peg) = (layout.place(figure.at), layout.place(hold.peg))
  line(pen, peg, at, "#5b3418", 11.0)
  line(pen, peg, at, "#c99a5b", 5.0)
  disc(pen, peg, 9.0, "#5b3418")
}

// An arrow as it lies in the picture. As far as `tucked` from its tail, it's behind the haulers.
pub data Arrow {
  hauler: Hauler,
  tail: Point,
  angle: F64,
  length: F64,
  half_width: F64,
  tucked: F64,
}

// How far the head sticks out on each side of the shaft.
const barb = 10.0

// An arrow has one of two shapes, or is partway between them. `tail` is from its hauler's middle.
data Shape { tail: Point, length: F64, half_width: F64 }

// An arrow that points up the screen has this much further to go, to clear its hauler's hat.
const hat_allowance = 22.0

fn ordinary_length(hauler: Hauler, angle: F64) -> F64 {
  upward = max(0.0, -angle.sin())
  62.0 + 8.0 * F64(hauler.strength) + hat_allowance * upward
}

// It reaches from behind its hauler into the cell ahead. Its size goes by their strength.
fn ordinary_shape(hauler: Hauler, angle: F64) -> Shape {
  Shape {
    tail: Point {},
    length: ordinary_length(hauler, angle),
    half_width: 3.5 + 1.5 * F64(hauler.strength),
  }
}

// How far a crowded arrow's line is from its hauler's middle, so that it misses their number.
const to_side = 31.0
const to_feet = 37.0

// How far it runs behind their middle and ahead of it. Their cell ends half a `cell_size` away.
const crowded_behind = 32.0
const crowded_ahead = 46.0

// It's thinner, and stays in its hauler's own cell. It runs across their feet if they pull
// sideways, down the right of the cell if they pull down, and up the left if they pull up.
fn crowded_shape(hauler: Hauler, angle: F64) -> Shape {
  way = Point.polar(angle, 1.0)
  beside = Point { x: way.y * to_side * scale_of(hauler), y: way.x.abs() * to_feet }
  Shape {
    tail: beside - way * crowded_behind,
    length: crowded_behind + crowded_ahead,
    half_width: 3.5 + 0.9 * F64(hauler.strength),
  }
}

fn Shape.toward(self, other: Shape, part: F64) -> Shape {
  Shape {
    tail: @tail.toward(other.tail, part),
    length: @length + (other.length - @length) * part,
    half_width: @half_width + (other.half_width - @half_width) * part,
  }
}

fn cell_ahead(figure: Figure) -> Point {
  figure.at + (figure.hold.map(hold => Point.polar(hold.angle, 1.0)) else Point {})
}

// This is 1 if someone else stands in the cell ahead or points into it, and 0 if nobody does. It
// changes smoothly as they move, so that an arrow never jumps from one shape to the other.
fn crowding(figure: Figure, figures: [Figure]) -> F64 {
  others = figures.filter(other => other.hauler != figure.hauler)
  taken = others.flat_map(other => [other.at, cell_ahead(other)])
  nearest = taken.map(place => (place - cell_ahead(figure)).length()).min() else 1.0
  max(0.0, 1.0 - nearest)
}

pub fn arrows_of(layout: Layout, figures: [Figure]) -> List<Arrow> {
  figures.filter_map(figure => {
    (hauler, hold) = (figure.hauler, try figure.hold)
    angle = layout.angle() + hold.angle
    how_crowded = crowding(figure, figures)
    ordinary = ordinary_shape(hauler, angle)
    shape = ordinary.toward(crowded_shape(hauler, angle), how_crowded)

    // An ordinary arrow's whole shaft is behind the haulers, and none of a crowded one's is.
    shaft = ordinary.length - brush.head_length(shape.half_width, barb)
    Arrow {
      hauler,
      tail: layout.place(figure.at) + shape.tail,
      angle,
      length: shape.length,
      half_width: shape.half_width,
      tucked: shaft * (1.0 - how_crowded),
    }
  })
}

// An arrow passes both behind the haulers and in front of them, so it's painted in two coats. The
// whole of it goes under them, and then the part that isn't tucked goes over them.
pub fn paint_arrow_under(pen: Pen, arrow: Arrow) { paint_arrow_from(pen, arrow, 0.0) }
pub fn paint_arrow_over(pen: Pen, arrow: Arrow) { paint_arrow_from(pen, arrow, arrow.tucked) }

// Half of an arrow's cream edge lies outside its outline, and `edge_room` is enough for that.
const edge_width = 3.5
const edge_room = 2.0

// Paints the part of the arrow that's `start` or more from its tail. A shorter arrow would have an
// edge across its cut end, so this paints the whole one through a window. Only the window's near
// side cuts anything, since no arrow is a cell wide or two cells long.
fn paint_arrow_from(pen: Pen, arrow: Arrow, start: F64) {
  color = brush.colors_of(arrow.hauler.village).main
  placed(pen, arrow.tail, angle: arrow.angle, paint: () => {
    pen.begin_path()
    pen.rect(start - edge_room, -cell_size / 2.0, 2.0 * cell_size, cell_size)
    pen.clip()
    brush.arrow(pen, 0.0, arrow.length, arrow.half_width, barb, color)
    stroke(pen, cream, edge_width)
  })
}

fn scale_of(hauler: Hauler) -> F64 { 0.78 + 0.07 * F64(hauler.strength) }

// Paints where the hauler's body is, given the way that they pull and how far their feet have
// tramped, which `seconds` drives.
fn posed(pen: Pen, layout: Layout, figure: Figure, seconds: F64, paint: fn(Point, F64)) {
  way = figure.hold.map(hold => Point.polar(layout.angle() + hold.angle, 1.0)) else Point {}
  stride = (seconds * 7.0 + F64(Int(figure.hauler)) * 2.0).sin() * way.length()
  placed(
    pen,
    layout.place(figure.at).shifted(0.0, -70.0 * figure.leap),
    angle: way.x * (0.2 + stride * 0.03),
    scale: scale_of(figure.hauler),
    paint: () => paint(way, stride),
  )
}

pub fn paint_hauler(pen: Pen, layout: Layout, figure: Figure, seconds: F64) {
  (at, scale) = (layout.place(figure.at), scale_of(figure.hauler))
  oval(pen, at.shifted(0.0, 33.0 * scale), 27.0 * scale, 9.0 * scale, brush.shadow)
  posed(pen, layout, figure, seconds, (way, stride) => {
    paint_body(pen, figure.hauler, stride)
    paint_head(pen, figure, way)
  })

  if figure.is_resting { paint_snores(pen, at, seconds) }
}

// The number comes with its own patch of shirt, so it can be read over whatever else is there.
pub fn paint_number(pen: Pen, layout: Layout, figure: Figure, seconds: F64) {
  posed(pen, layout, figure, seconds, (_, _) => {
    disc(pen, Point { y: 13.0 }, 16.0, brush.colors_of(figure.hauler.village).main)
    brush.label(pen, "{figure.hauler.strength}", Point { y: 12.0 }, 30, cream)
  })
}

fn paint_body(pen: Pen, hauler: Hauler, stride: F64) {
  for side in [-1.0, 1.0] {
    oval(pen, Point { x: side * 11.0, y: 31.0 + side * stride * 3.0 }, 9.0, 6.0, ink)
  }

  colors = brush.colors_of(hauler.village)
  oval(pen, Point { y: 8.0 }, 24.0, 23.0, colors.main)
  stroke(pen, colors.dark, 3.5)
}

// They look the way that they're pulling.
fn paint_head(pen: Pen, figure: Figure, way: Point) {
  colors = brush.colors_of(figure.hauler.village)
  oval(
    pen,
    Point { y: -17.0 },
    17.0,
    15.0,
    ["#f7cfa4", "#b97c4e", "#e6ad7c"][Int(figure.hauler) % 3],
  )
  for side in [-1.0, 1.0] {
    eye = Point { x: side * 6.5, y: -15.0 } + Point { x: way.x * 4.5, y: way.y * 2.0 }
    if figure.is_resting { oval(pen, eye, 3.8, 1.3, ink) } else { oval(pen, eye, 2.4, 3.2, ink) }
  }

  polygon(pen, [(-19.0, -23.0), (19.0, -23.0), (-way.x * 14.0, -55.0)], colors.main)
  stroke(pen, colors.dark, 3.5)
  disc(pen, Point { x: -way.x * 14.0, y: -55.0 }, 5.0, cream)
}

fn paint_snores(pen: Pen, at: Point, seconds: F64) {
  for i in 0..2 {
    rise = (seconds * 0.5 + 0.3 + F64(i) * 0.5).floor_mod(1.0)
    place = at.shifted(26.0 + rise * 16.0, -28.0 - rise * 30.0)
    brush.label(pen, "z", place, 28, "rgb(51 38 26 / {1.0 - rise * rise})")
  }
}
