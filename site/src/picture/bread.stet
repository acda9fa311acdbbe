// The crumb, and the pieces that have broken off it.
import browser
import math { pi, tau }
import ../rules/crumb { Crumb, Morsel }
import ../rules/grid { Direction, Vector }
import ./brush { Pen, disc, fill, lump, oval, placed, scatter, stroke }
import ./layout { Layout, Point, angle_of, cell_size }
import ./scene { Burst, Lump, Stance, lump_radius }

const crust = "#a8621f"
const dough = "#f6d58d"

pub fn paint_crumb(pen: Pen, layout: Layout, crumb: Crumb, stance: Stance) {
  at = layout.place(stance.raisin)
  angle = layout.angle() + stance.angle

  // The layers are stacked down the screen however the crumb has turned, which gives it a height.
  placed(pen, at.shifted(5.0, 16.0), angle: angle, paint: () => {
    trace_crumb(pen, crumb)
    fill(pen, brush.shadow)
  })

  for (drop, edge, inside) in [(7.0, "#7d4413", crust), (-4.0, "#d4923a", dough)] {
    placed(pen, at.shifted(0.0, drop), angle: angle, paint: () => {
      trace_crumb(pen, crumb)
      stroke(pen, edge, 13.0)
      fill(pen, inside)
    })
  }

  placed(pen, at.shifted(0.0, -4.0), angle: angle, paint: () => {
    for morsel in crumb.morsels {
      placed(pen, Point.of(morsel.offset) * cell_size, () => paint_topping(pen, morsel))
    }
  })
}

// Makes one path of all the squares. Filling it after stroking it hides the seams between them.
pub fn trace_crumb(pen: Pen, crumb: Crumb) {
  pen.begin_path()
  for morsel in crumb.morsels {
    middle = Point.of(morsel.offset) * cell_size
    for i, point in outline(crumb, morsel.offset) {
      at = middle + point
      if i == 0 { pen.move_to(at.x, at.y) } else { pen.line_to(at.x, at.y) }
    }

    pen.close_path()
  }
}

// A square's outline runs clockwise. It's ragged where it's bare, and straight where it's joined.
fn outline(crumb: Crumb, offset: Vector) -> List<Point> {
  var points = List<Point>()
  for side in Direction.all {
    next = side.turned(:clockwise)
    (is_bare, is_next_bare) = (crumb.is_bare(offset, side), crumb.is_bare(offset, next))
    if is_bare {
      for i in -2..=2 {
        bump = scatter(seed_of(offset) + Int(side) * 5, i) * 9.0
        points.push(Point { x: 38.0 + bump, y: F64(i) * 14.0 }.rotated(angle_of(side)))
      }
    }

    corner = match (is_bare, is_next_bare) {
      (true, true) => Point { x: 37.0, y: 37.0 }
      (true, false) => Point { x: 42.0, y: 58.0 }
      (false, true) => Point { x: 58.0, y: 42.0 }
      (false, false) if crumb.is_bare(offset.plus(side.step), next) => Point { x: 44.0, y: 44.0 }
      (false, false) => Point { x: 58.0, y: 58.0 }
    }

    points.push(corner.rotated(angle_of(side)))
  }

  points
}

fn seed_of(offset: Vector) -> Int { offset.x * 23 + offset.y * 149 }

fn paint_topping(pen: Pen, morsel: Morsel) {
  seed = seed_of(morsel.offset)
  for pore in 0..6 {
    at = Point.polar((F64(pore) + scatter(seed, pore)) * tau / 6.0, 31.0)
    oval(pen, at, 3.0 + scatter(seed, pore + 6) * 4.5, 3.0, "#e3b463", tilt: F64(pore))
  }

  if morsel.offset == Vector {} { paint_raisin(pen) } else { paint_chips(pen, morsel.weight, seed) }
}

// There's a chocolate chip for each unit of weight.
fn paint_chips(pen: Pen, weight: Int, seed: Int) {
  for chip in 0..weight {
    angle = (F64(chip) / F64(weight) + scatter(seed, 12)) * tau
    at = Point.polar(angle, if weight == 1 { 0.0 } else { 15.0 })
    lump(pen, at, 9.0, seed + chip, "#5b3418")
    disc(pen, at.shifted(-2.0, -2.5), 2.2, "#9a6a42")
  }
}

fn paint_raisin(pen: Pen) {
  disc(pen, Point {}, 32.0, "#e3b463")
  lump(pen, Point {}, 27.0, 5, "#55254f")
  for wrinkle in -1..=1 {
    pen.begin_path()
    pen.arc(F64(wrinkle) * 11.0 + 22.0, 0, 26, pi * 0.84, pi * 1.16)
    stroke(pen, "#8d5585", 3.5)
  }
}

pub fn paint_piece(pen: Pen, layout: Layout, shown: Lump, seed: Int) {
  placed(pen, layout.place(shown.at), scale: shown.radius / lump_radius, paint: () => {
    for bit in 0..6 {
      lump(pen, Point.polar(scatter(seed, bit) * tau, 42.0), 5.0, seed + bit, "#e9bd68")
    }

    lump(pen, Point { x: 2.0, y: 8.0 }, 34.0, seed, brush.shadow)
    lump(pen, Point {}, 32.0, seed, dough)
    stroke(pen, crust, 5.0)
    pen.scale(0.9, 0.9)
    paint_chips(pen, shown.piece.weight, seed)
  })
}

// A piece still counts while the crumb lies on top of it, so a dotted ring shows that it's there.
pub fn paint_buried_piece(pen: Pen, layout: Layout, shown: Lump) {
  placed(pen, layout.place(shown.at), scale: shown.radius / lump_radius, paint: () => {
    for dot in 0..14 {
      disc(pen, Point.polar(F64(dot) * tau / 14.0, 34.0), 2.5, crust)
    }
  })
}

pub fn paint_burst(pen: Pen, layout: Layout, burst: Burst) {
  for bit in 0..burst.count {
    flight = Point.polar(scatter(bit, 1) * tau, (40.0 + scatter(bit, 2) * 110.0) * burst.age.sqrt())
    at = layout.place(burst.at) + flight.shifted(0.0, -40.0 * (burst.age * pi).sin())
    lump(pen, at, (6.0 + scatter(bit, 3) * 9.0) * (1.0 - burst.age), bit, dough)
    stroke(pen, crust, 3.0 * (1.0 - burst.age))
  }
}
