import random
import test_tabs { BrowserTab, TestColor, css, wait }
import ./picture/folk { arrows_of }
import ./picture/layout { angle_of }
import ./playing { color_of, open_page, pixel_of, score }
import ./rules/contest { Contest }
import ./rules/crew { Hauler }
import ./rules/game { Game, Move, aim }
import ./rules/grid { Direction, Vector }

with test_tabs

// With less motion, everyone stands still, so two frames can be compared.
fn still_page() -> BrowserTab {
  tab = open_page()
  tab.set_reduced_motion(true)
  wait(400ms)
  tab
}

// The colors at 25 points in a square round this one, which reaches `reach` cells each way.
fn patch(tab: BrowserTab, x: F64, y: F64, reach: F64) -> List<TestColor> {
  (across, down) = pixel_of(tab, x, y)
  step = (pixel_of(tab, x + reach, y).0 - across) / 2.0
  List.filled_by(25, i => {
    tab.color_at(css("canvas"), across + F64(i % 5 - 2) * step, down + F64(i / 5 - 2) * step)
  })
}

fn is_cream(color: TestColor) -> Bool { color.r > 0xe8 and color.g > 0xe0 and color.b > 0xd8 }

test "no marker or preview changes a pixel of anyone else's number" {
  set_time_limit(120s)
  (hauler, way, neighbor) = each(("1", "up", 3.0), ("2", "down", 4.0))
  tab = still_page()
  places = [(3.0, neighbor), (4.0, 5.0), (7.0, 3.0), (8.0, 4.0), (8.0, 5.0)]
  before = places.map(((x, y)) => patch(tab, x, y + 0.13, 0.07))
  expect before.all(colors => colors.any(is_cream))
  for key in [hauler, way] { tab.press(key) }
  wait(400ms)
  expect tab.is_visible("Heave to confirm")
  expect places.map(((x, y)) => patch(tab, x, y + 0.13, 0.07)) == before
}

fn bruno_trying_up() -> BrowserTab {
  tab = still_page()
  for key in ["1", "up"] { tab.press(key) }
  wait(400ms)
  tab
}

fn is_ink(color: TestColor) -> Bool { color.r < 0x70 and color.g < 0x68 and color.b < 0x60 }

test "a turn's outline shows over the crumb, the markers and the grass" {
  set_time_limit(120s)
  tab = bruno_trying_up()

  // These are on the crumb, on two markers, and on the grass. The last is between two squares.
  on_edge = [(7.0, 4.5), (6.5, 4.2), (4.0, 3.5), (6.0, 5.5), (7.1, 5.5), (4.0, 6.5), (5.5, 6.0)]
  for (x, y) in on_edge { expect patch(tab, x, y, 0.02).any(is_ink) }
  expect not patch(tab, 6.5, 5.0, 0.02).any(is_ink)
}

test "a turn's arrows show over the markers, each in its village's color with its own number" {
  set_time_limit(120s)
  tab = bruno_trying_up()
  (blue, red) = (
    TestColor { r: 0xc5, g: 0xd6, b: 0xff, a: 0xff },
    TestColor { r: 0xff, g: 0xcf, b: 0xc2, a: 0xff },
  )

  // Bruno's, Wren's and Pip's each cross a marker. The rest are Marge's, Otto's and Dot's.
  arrows = [(5.45, 2.0), (6.0, 1.45), (4.0, 2.5), (5.0, 7.55), (6.0, 6.5), (4.0, 7.5)]
  expect arrows.map(((x, y)) => color_of(tab, x, y)) == [blue, blue, blue, red, red, red]

  // The villages' numbers match in pairs, as their strengths do.
  tails = [(5.0, 2.0), (6.0, 2.0), (4.0, 3.0), (5.0, 7.0), (6.0, 6.0), (4.0, 7.0)]
  digits = tails.map(((x, y)) => patch(tab, x, y, 0.1).map(color => color.g < 0x88))
  for ours in 0..3 {
    nearest = [3, 4, 5].min_by(theirs => differences(digits[ours], digits[theirs]))
    expect nearest == ours + 3
  }
}

fn differences(one: [Bool], other: [Bool]) -> Int {
  List.filled_by(one.size, i => one[i] != other[i]).count(it => it)
}

// Gives the window that shape and a sharp screen, and returns the picture's scale in pixels.
fn show_still(tab: BrowserTab, shape: Layout) -> F64 {
  tab.set_reduced_motion(true)
  match shape {
    :wide => tab.resize(1000, 640, pixel_ratio: 2.5)
    :tall => tab.resize(360, 640, pixel_ratio: 4.0)
  }

  wait(400ms)
  tab.bounding_box(css("canvas")).width / shape.width
}

fn is_shirt(color: TestColor, hauler: Hauler) -> Bool {
  (color.r, color.g, color.b)
    == if hauler.village == :bluebell { (0x3f, 0x6f, 0xe0) } else { (0xe2, 0x46, 0x2f) }
}

// Whether a wedge of the hauler's color, edged with cream, comes to its point here.
fn shows_head(tab: BrowserTab, scale: F64, hauler: Hauler, tip: Point, angle: F64) -> Bool {
  spots = [(9.0, 0.0), (15.0, -7.0), (15.0, 7.0), (10.0, -8.0), (10.0, 8.0)]
  colors = spots.map(((back, across)) => {
    at = (tip + Point { x: -back, y: across }.rotated(angle)) * scale
    tab.color_at(css("canvas"), at.x, at.y)
  })

  colors[..3].all(color => is_shirt(color, hauler)) and colors[3..].all(is_cream)
}

// Whether the middle of the hauler's shirt has a cream figure on it.
fn shows_number(tab: BrowserTab, scale: F64, hauler: Hauler, standing: Point) -> Bool {
  colors = List.filled_by(15, i => {
    at = standing.shifted(F64(i % 3 - 1) * 5.0, 13.0 + F64(i / 3 - 2) * 4.0) * scale
    tab.color_at(css("canvas"), at.x, at.y)
  })

  colors.any(is_cream) and colors.any(color => is_shirt(color, hauler))
}

// A hauler's cell, the way that they pull on the screen, and how far from them their arrow ends.
data Pull { hauler: Hauler, cell: (Int, Int), way: Direction, tip: (F64, F64) }

fn expect_pulls(moves: List<Move>, leaves: Str, shape: Layout, pulls: [Pull]) {
  tab = open_page(Contest { moves })
  scale = show_still(tab, shape)
  expect score(tab) == leaves
  for pull in pulls {
    standing = shape.place_cell(Vector { x: pull.cell.0, y: pull.cell.1 })
    tip = standing.shifted(pull.tip.0, pull.tip.1)
    expect shows_head(tab, scale, pull.hauler, tip, angle_of(pull.way))
    expect shows_number(tab, scale, pull.hauler, standing)
  }
}

test "a hauler who pulls toward a neighbor shows an arrow, in a wide window and a tall one" {
  set_time_limit(120s)
  expect_pulls([aim(:wren, :south)], "4 to 19", :wide, [
    Pull { hauler: :bruno, cell: (4, 4), way: :west, tip: (-102.0, 0.0) },
    Pull { hauler: :wren, cell: (4, 3), way: :south, tip: (30.7, 46.0) },
  ])
  expect_pulls([aim(:wren, :south)], "4 to 19", :tall, [
    Pull { hauler: :bruno, cell: (4, 4), way: :south, tip: (0.0, 102.0) },
    Pull { hauler: :wren, cell: (4, 3), way: :east, tip: (46.0, 37.0) },
  ])
}

test "two who pull at each other both show their arrows, and so does everyone else" {
  set_time_limit(120s)
  expect_pulls([aim(:wren, :south), aim(:dot, :north), aim(:bruno, :north)], "0 to 23", :wide, [
    Pull { hauler: :pip, cell: (6, 5), way: :west, tip: (-78.0, 0.0) },
    Pull { hauler: :otto, cell: (9, 3), way: :east, tip: (86.0, 0.0) },
    Pull { hauler: :marge, cell: (10, 4), way: :east, tip: (102.0, 0.0) },
    Pull { hauler: :wren, cell: (5, 3), way: :south, tip: (30.7, 46.0) },
    Pull { hauler: :bruno, cell: (5, 4), way: :north, tip: (-35.0, -46.0) },
    Pull { hauler: :dot, cell: (10, 5), way: :north, tip: (-28.5, -46.0) },
  ])
}

// Whatever might come between an arrow's head and the eye.
type Hazard = neighbor | hat_on_a_stone | confetti

fn has(shown: Scene, shape: Layout, hazard: Hazard) -> Bool {
  if hazard == :confetti { return shown.winner is not none }
  shown.figures.any(figure => {
    hold = figure.hold else return false
    ahead = shape.place(figure.at + Point.polar(hold.angle, 1.0))
    shown.figures.filter(other => other.hauler != figure.hauler).any(other => {
      place = shape.place(other.at)
      if hazard == :neighbor { return (place - ahead).length() < 1.0 }
      shown.ground_height(other.at) > 0.1 and (place.shifted(0.0, -100.0) - ahead).length() < 1.0
    })
  })
}

fn random_game_with(hazard: Hazard, shape: Layout, seed: Int) -> (Contest, Scene) {
  var rng = random.new(seed)
  loop {
    var contest = Contest { meadow: Meadow.all[rng.below(Meadow.all.size)] }
    var game = Game(contest.meadow)
    while not game.is_over() {
      moves = game.moves()
      move = moves[rng.below(moves.size)]
      contest.moves.push(move)
      _ = game.play(move)
      if has(scene_of(game), shape, hazard) { return (contest, scene_of(game)) }
    }
  }
}

test "in random games, nothing is painted over the head of anyone's arrow" {
  set_time_limit(120s)
  (hazard, shape) = (each(Hazard.all), each(Layout.all))
  (contest, shown) = random_game_with(hazard, shape, each(0..3))
  tab = open_page(contest)
  scale = show_still(tab, shape)
  for arrow in arrows_of(shape, shown.figures) {
    tip = arrow.tail + Point.polar(arrow.angle, arrow.length)
    expect shows_head(tab, scale, arrow.hauler, tip, arrow.angle)
  }
}
