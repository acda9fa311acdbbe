// Everything that stays put during a game: the ground, the wall, the pebbles and the villages.
import browser
import math { tau }
import ../rules/crew { Village }
import ../rules/grid { Vector }
import ../rules/meadow { Ground, Meadow, is_barnyard }
import ./brush { Pen, box, disc, line, lump, oval, scatter }
import ./ground { colors_of_ground, dark_straw, light_straw, loose_straw }
import ./layout { Layout, Point, cell_size }
import ./village { paint_village }

pub fn paint_scenery(pen: Pen, layout: Layout, field: Meadow) {
  paint_verge(pen, layout, field.ground)
  for y in 0..meadow.height {
    for x in 0..meadow.width { paint_ground(pen, layout, Vector { x, y }, field.ground) }
  }

  paint_chalk_line(pen, layout)
  for i, cell in meadow.wall() {
    paint_wall_stone(pen, layout.place_cell(cell), i, field.ground)
  }

  for i, cell in field.pebbles() { paint_pebble(pen, layout.place_cell(cell), i + 90) }
  for village in Village.all { paint_village(pen, layout, village) }
}

// Long grass, or snow with the grass poking through.
fn paint_verge(pen: Pen, layout: Layout, ground: Ground) {
  colors = colors_of_ground(ground)
  box(pen, 0.0, 0.0, layout.width, layout.height, colors.verge)
  for seed in 0..520 {
    at = Point { x: scatter(seed, 0) * layout.width, y: scatter(seed, 1) * layout.height }
    if ground == :grass and seed % 8 == 0 {
      paint_daisy(pen, at)
    } else {
      paint_tuft(pen, at, colors.verge_tuft)
    }
  }
}

fn paint_ground(pen: Pen, layout: Layout, cell: Vector, ground: Ground) {
  colors = colors_of_ground(ground)
  is_light = (cell.x + cell.y) % 2 == 0
  color = if is_barnyard(cell) {
    if is_light { light_straw } else { dark_straw }
  } else {
    if is_light { colors.light } else { colors.dark }
  }

  middle = layout.place_cell(cell)
  corner = middle - cell_size / 2.0
  box(pen, corner.x, corner.y, cell_size + 1.0, cell_size + 1.0, color)

  seed = cell.x * 31 + cell.y
  if is_barnyard(cell) {
    for straw in 0..4 {
      at = middle + Point.polar(scatter(seed, straw) * tau, 26.0)
      line(pen, at, at + Point.polar(scatter(seed, straw + 4) * tau, 20.0), loose_straw, 3.0)
    }
  } else if scatter(seed, 0) < 0.4 {
    way = scatter(seed, 1) * tau
    match ground {
      :grass => paint_tuft(pen, middle + Point.polar(way, 28.0), colors.detail)
      :ice => paint_glint(pen, middle + Point.polar(way, 18.0), colors.detail)
    }
  }
}

// Each village's color runs along its own side of the line.
fn paint_chalk_line(pen: Pen, layout: Layout) {
  middle = F64(meadow.width - 1) / 2.0
  for village in Village.all {
    x = middle + F64(village.home.step.x) * 0.07
    paint_across(pen, layout, x, brush.colors_of(village).main + "70", 8.0)
  }

  paint_across(pen, layout, middle, brush.cream, 7.0)
}

fn paint_across(pen: Pen, layout: Layout, x: F64, color: Str, width: F64) {
  (top, bottom) = (Point { x, y: -0.47 }, Point { x, y: F64(meadow.height) - 0.53 })
  line(pen, layout.place(top), layout.place(bottom), color, width)
}

fn paint_tuft(pen: Pen, at: Point, color: Str) {
  for lean in [-1.0, 0.1, 1.0] {
    line(
      pen,
      at.shifted(lean * 3.0, 0.0),
      at.shifted(lean * 8.0, lean.abs() * 5.0 - 17.0),
      color,
      3.0,
    )
  }
}

fn paint_glint(pen: Pen, at: Point, color: Str) {
  line(pen, at.shifted(-20.0, 16.0), at.shifted(16.0, -20.0), color, 5.0)
  line(pen, at.shifted(-2.0, 16.0), at.shifted(16.0, -2.0), color, 3.0)
}

fn paint_daisy(pen: Pen, at: Point) {
  for petal in 0..5 {
    disc(pen, at + Point.polar(F64(petal) * tau / 5.0, 7.0), 5.0, "#f4f7e8")
  }

  disc(pen, at, 4.0, "#f2c230")
}

// The wall is mossy or snowy, so that it doesn't draw the eye from the pebbles.
fn paint_wall_stone(pen: Pen, at: Point, seed: Int, ground: Ground) {
  colors = colors_of_ground(ground)
  lightness = colors.stone_lightness + scatter(seed, 20) * 8.0
  lump(pen, at.shifted(2.0, 7.0), 47.0, seed, colors.stone_shadow)
  lump(pen, at, 46.0, seed, "hsl({colors.stone_hue} 13% {lightness}%)")
  lump(pen, at.shifted(-5.0, -7.0), 32.0, seed, "rgb(255 255 255 / 0.14)")
  if seed % 3 == 0 {
    lump(pen, at.shifted(12.0, 14.0), 17.0, seed + 1, colors.stone_patch)
  }
}

fn paint_pebble(pen: Pen, at: Point, seed: Int) {
  lump(pen, at.shifted(4.0, 10.0), 40.0, seed, brush.shadow)
  lump(pen, at.shifted(0.0, 3.0), 39.0, seed, "#5d6470")
  brush.stroke(pen, "#454b57", 3.0)
  lump(pen, at.shifted(-1.0, -3.0), 34.0, seed, "#8c94a1")
  oval(pen, at.shifted(-11.0, -15.0), 13.0, 7.0, "#c3c9d2", tilt: -0.5)
}
