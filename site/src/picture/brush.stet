// The plain shapes and the colors that everything is painted with.
import browser
import math { tau }
import ../rules/crew { Village }
import ./layout { Point }

pub type Pen = CanvasRenderingContext2D

pub const ink = "#33261a"
pub const cream = "#fffaf0"
pub const shadow = "rgb(30 45 15 / 0.28)"

pub data Colors { main: Text, dark: Text, pale: Text }

pub fn colors_of(village: Village) -> Colors {
  match village {
    :bluebell => Colors { main: "#3f6fe0", dark: "#24408f", pale: "#c5d6ff" }
    :poppy => Colors { main: "#e2462f", dark: "#922414", pale: "#ffcfc2" }
  }
}

// A number from 0 to 1 that looks random, but is the same in every frame.
pub fn scatter(seed: Int, part: Int) -> F64 {
  (F64(seed * 127 + part * 311 + 7).sin() * 43758.5453).floor_mod(1.0)
}

pub fn fill(pen: Pen, color: Str) {
  pen.fill_style = color
  pen.fill()
}

pub fn stroke(pen: Pen, color: Str, width: F64) {
  pen.stroke_style = color
  pen.line_width = width
  pen.line_cap = :round
  pen.line_join = :round
  pen.stroke()
}

// Each shape begins a new path and leaves it there, so a `stroke` afterward outlines it.
pub fn oval(pen: Pen, at: Point, across: F64, down: F64, color: Str, tilt: F64 = 0.0) {
  pen.begin_path()
  pen.ellipse(at.x, at.y, across, down, tilt, 0, tau)
  fill(pen, color)
}

pub fn disc(pen: Pen, at: Point, radius: F64, color: Str) { oval(pen, at, radius, radius, color) }

pub fn box(pen: Pen, x: F64, y: F64, width: F64, height: F64, color: Str, radius: F64 = 0.0) {
  pen.begin_path()
  pen.round_rect(x, y, width, height, radius)
  fill(pen, color)
}

pub fn polygon(pen: Pen, corners: [(F64, F64)], color: Str) {
  pen.begin_path()
  for (x, y) in corners { pen.line_to(x, y) }
  pen.close_path()
  fill(pen, color)
}

pub fn line(pen: Pen, from: Point, to: Point, color: Str, width: F64) {
  pen.begin_path()
  pen.move_to(from.x, from.y)
  pen.line_to(to.x, to.y)
  stroke(pen, color, width)
}

pub fn head_length(half_width: F64, barb: F64) -> F64 { (half_width + barb) * 1.25 }

// An arrow along the x axis. Its barbs stick out that far from its shaft.
pub fn arrow(pen: Pen, from: F64, to: F64, half_width: F64, barb: F64, color: Str) {
  neck = to - head_length(half_width, barb)
  edge = [(from, half_width), (neck, half_width), (neck, half_width + barb), (to, 0.0)]
  polygon(pen, edge[..] + edge.reversed().map(((x, y)) => (x, -y)), color)
}

// A smooth, uneven lump, such as a stone.
pub fn lump(pen: Pen, at: Point, radius: F64, seed: Int, color: Str) {
  corners = List.filled_by(7, i => {
    angle = (F64(i) + scatter(seed, i) * 0.5) * tau / 7.0
    at + Point.polar(angle, radius * (0.95 + scatter(seed, i + 7) * 0.25))
  })

  pen.begin_path()
  start = corners[6].toward(corners[0], 0.5)
  pen.move_to(start.x, start.y)
  for i, corner in corners {
    end = corner.toward(corners[(i + 1) % 7], 0.5)
    pen.quadratic_curve_to(corner.x, corner.y, end.x, end.y)
  }

  fill(pen, color)
}

pub fn label(pen: Pen, text: Str, at: Point, size: Int, color: Str) {
  pen.font = "bold {size}px system-ui, sans-serif"
  pen.text_align = :center
  pen.text_baseline = :middle
  pen.fill_style = color
  pen.fill_text(text, at.x, at.y + F64(size) * 0.05)
}

// Paints with the origin moved to `at`, and then puts the pen back as it was.
pub fn placed(pen: Pen, at: Point, paint: fn(), angle: F64 = 0.0, scale: F64 = 1.0) {
  pen.save()
  pen.translate(at.x, at.y)
  pen.rotate(angle)
  pen.scale(scale, scale)
  paint()
  pen.restore()
}
