// What's painted on the canvas, read back from its pixels. The tests in picture/ check the
// geometry, without a canvas.
import random
import test_tabs { BrowserTab, TestColor, css, wait }
import ./picture/folk { arrows_of }
import ./picture/layout { angle_of }
import ./playing { color_of, crumb_map, open_page, pixel_of, point, score, try_move }
import ./rules/contest { Contest }
import ./rules/crew { Hauler }
import ./rules/game { Game, Move, aim, grab }
import ./rules/grid { Direction, Vector }

with test_tabs

fn rgb(color: TestColor) -> (Int, Int, Int) { (color.r, color.g, color.b) }

// The crumb and its pieces.

test "the crumb, the pebbles and the haulers are drawn where the map has them" {
  tab = open_page()
  expect crumb_map(tab, 1, 6) == [
    "..........",
    ".....#....",
    "...###....",
    "...####...",
    "....###...",
    "..........",
  ]

  (pebble, bruno, marge) =
    (color_of(tab, 9.0, 6.0), color_of(tab, 2.3, 4.0), color_of(tab, 8.7, 4.0))
  expect rgb(pebble) == (0x8c, 0x94, 0xa1)
  expect bruno.b > 200 > bruno.r and marge.r > 200 > marge.b
}

test "a broken piece is drawn where it fell, and is gone from the crumb" {
  moves = [
    aim(:pip, :north),
    aim(:marge, :west),
    aim(:wren, :south),
    aim(:otto, :west),
    aim(:pip, :west),
    aim(:dot, :west),
  ]

  tab = open_page(Contest { moves: moves[..] })
  expect crumb_map(tab, 3, 5) == ["###.......", "####......", ".###......"]

  // A piece is a round lump, so grass shows in the corner of its cell.
  (middle, corner) = (color_of(tab, 3.0, 2.0), color_of(tab, 2.63, 1.61))
  expect middle.r > 0xe0 and corner.g > corner.r
  expect tab.has_text(css(".needs"), "At a weight of 21, a twist of 9 turns it.")
}

// Counts the separate patches of chocolate in a cell, looking at points a 25th of a cell apart.
fn chips_in(tab: BrowserTab, x: F64, y: F64) -> Int {
  (left, top) = pixel_of(tab, x - 0.5, y - 0.5)
  step = (pixel_of(tab, x + 0.5, y).0 - left) / 25.0
  var patches = List<List<(Int, Int)>>()
  for row in 0..25 {
    for column in 0..25 {
      color = tab.color_at(css("canvas"), left + F64(column) * step, top + F64(row) * step)
      if color.r >= 0x70 or color.g >= 0x50 { continue }
      var joined: List<(Int, Int)> = [(row, column)], others = List<List<(Int, Int)>>()
      for patch in patches {
        touches = patch.any(((r, c)) => (r - row).abs() <= 1 and (c - column).abs() <= 1)
        if touches { joined.extend(patch) } else { others.push(patch) }
      }

      patches = others + [joined]
    }
  }

  patches.size
}

test "pieces that broke off in the same cell all show their chips" {
  set_time_limit(120s)

  // Two corners break off, and then two more in the very same cells. Each weighs 1.
  moves: List<Move> = [
    grab(:wren, 1, -2, :east),
    grab(:dot, 1, -2, :south),
    aim(:bruno, :east),
    grab(:marge, 1, 1, :west),
  ]

  tab = open_page(Contest { meadow: :rockery, moves })
  expect tab.has_text(css(".needs"), "At a weight of 17,")
  expect (chips_in(tab, 3.0, 5.0), chips_in(tab, 4.0, 6.0)) == (2, 2)
}

// The ground.

fn brightness(color: TestColor) -> Int { (3 * Int(color.r) + 6 * Int(color.g) + Int(color.b)) / 10 }

// How much a light cell outshines the dark one beside it, and the chalk line outshines both.
fn contrasts(tab: BrowserTab) -> (Int, Int) {
  light = brightness(color_of(tab, 6.42, 8.42))
  dark = brightness(color_of(tab, 7.42, 8.42))
  chalk = brightness(color_of(tab, 5.5, 8.0))
  (light - dark, chalk - light)
}

test "the ground is ice, whose cells and chalk line stand out as much as the lawn's do" {
  tab = open_page()
  on_grass = contrasts(tab)
  expect on_grass.0 > 5 and on_grass.1 > 50
  tab.click("New game")
  expect tab.count(css(".meadows [fill='#8ac7df']")) == 1
  expect tab.count(css(".choice:last-child [fill='#8ac7df']")) == 1
  for label in ["Frozen Puddle", "Start"] { tab.click(label) }
  wait(400ms)
  (ice, on_ice) = (color_of(tab, 6.42, 8.42), contrasts(tab))
  expect ice.b > ice.g > ice.r
  expect on_ice.0 >= on_grass.0 and on_ice.1 >= on_grass.1
}

// The colors at 680 points in the strip beyond the top of the wall.
fn verge_colors(tab: BrowserTab) -> List<(Int, Int, Int)> {
  (left, top) = pixel_of(tab, -2.9, -2.1)
  step = (pixel_of(tab, -1.9, -2.1).0 - left) / 10.0
  List.filled_by(680, i => {
    rgb(tab.color_at(css("canvas"), left + F64(i % 168) * step, top + F64(i / 168) * step))
  })
}

test "outside the wall there's snow or else daisies, and the same stones have a patch of either" {
  set_time_limit(120s)
  (meadow, verge, on_stones) = each(
    (Meadow.picnic, (0x6a, 0x9c, 0x48), (0x74, 0xa0, 0x4e)),
    (Meadow.puddle, (0xdd, 0xe9, 0xf1), (0xf7, 0xfb, 0xfe)),
  )

  tab = open_page(Contest { meadow })
  colors = verge_colors(tab)
  expect colors.count(color => color == verge) > colors.size / 2
  petal = (0xf4, 0xf7, 0xe8)
  expect colors.has(petal) == (meadow == :picnic)

  columns = List.filled_by(12, x => x)
  expect columns.filter(x => rgb(color_of(tab, F64(x) + 0.12, -0.86)) == on_stones) == [2, 5, 8, 11]
  stone = color_of(tab, 0.0, -1.0)
  expect if meadow == :puddle { stone.b > stone.g > stone.r } else { stone.g > stone.r > stone.b }
}

// Previews.

test "a preview shows where the crumb would land" {
  tab = open_page()
  tab.click("Wren")
  grass = color_of(tab, 7.0, 2.0)
  point(tab, 3.0, 2.4)
  wait(400ms)
  landing = color_of(tab, 7.0, 2.0)
  expect grass.b < 0x80 and rgb(landing) == (0xdc, 0xeb, 0xb4)
}

test "a skid's preview is outlined two cells away" {
  tab = open_page(Contest { meadow: :puddle })
  try_move(tab, "1", "right")
  wait(400ms)

  // The tip would go from column 6 to column 8, and the front edge from 7.5 to 9.5.
  landing = TestColor { r: 0xd3, g: 0xed, b: 0xf6, a: 0xff }
  expect [7.2, 8.0, 9.0].map(x => color_of(tab, x, 2.0) == landing) == [false, true, false]
  expect [9.5, 10.5].map(x => brightness(color_of(tab, x, 4.5)) < 0x70) == [true, false]
}

test "the curved arrow round the raisin goes the way of the turn" {
  tab = open_page()
  tab.click("Bruno")

  // Only a clockwise arrow has its tail at the lower left.
  point(tab, 3.0, 3.4)
  wait(400ms)
  expect color_of(tab, 4.56, 4.44).r < 0x40 and color_of(tab, 5.44, 4.44).r > 0x40
  point(tab, 3.0, 4.6)
  wait(400ms)
  expect color_of(tab, 4.56, 4.44).r > 0x40 and color_of(tab, 5.44, 4.44).r < 0x40
}

// With less motion, everyone stands still, so two frames can be compared.
fn still_page() -> BrowserTab {
  tab = open_page()
  tab.set_reduced_motion(true)
  wait(400ms)
  tab
}

// The colors at 25 points in a square round this one, which reaches `reach` cells each way.
fn patch(tab: BrowserTab, x: F64, y: F64, reach: F64) -> List<TestColor> {
  (across, down) = pixel_of(tab, x, y)
  step = (pixel_of(tab, x + reach, y).0 - across) / 2.0
  List.filled_by(25, i => {
    tab.color_at(css("canvas"), across + F64(i % 5 - 2) * step, down + F64(i / 5 - 2) * step)
  })
}

fn is_cream(color: TestColor) -> Bool { color.r > 0xe8 and color.g > 0xe0 and color.b > 0xd8 }

test "no marker or preview changes a pixel of anyone else's number" {
  set_time_limit(120s)
  (hauler, way, neighbor) = each(("1", "up", 3.0), ("2", "down", 4.0))
  tab = still_page()
  places = [(3.0, neighbor), (4.0, 5.0), (7.0, 3.0), (8.0, 4.0), (8.0, 5.0)]
  before = places.map(((x, y)) => patch(tab, x, y + 0.13, 0.07))
  expect before.all(colors => colors.any(is_cream))
  for key in [hauler, way] { tab.press(key) }
  wait(400ms)
  expect tab.is_visible("Heave to confirm")
  expect places.map(((x, y)) => patch(tab, x, y + 0.13, 0.07)) == before
}

fn bruno_trying_up() -> BrowserTab {
  tab = still_page()
  for key in ["1", "up"] { tab.press(key) }
  wait(400ms)
  tab
}

fn is_ink(color: TestColor) -> Bool { color.r < 0x70 and color.g < 0x68 and color.b < 0x60 }

test "a turn's outline shows over the crumb, the markers and the grass" {
  set_time_limit(120s)
  tab = bruno_trying_up()

  // These are on the crumb, on two markers, and on the grass. The last is between two squares.
  on_edge = [(7.0, 4.5), (6.5, 4.2), (4.0, 3.5), (6.0, 5.5), (7.1, 5.5), (4.0, 6.5), (5.5, 6.0)]
  for (x, y) in on_edge { expect patch(tab, x, y, 0.02).any(is_ink) }
  expect not patch(tab, 6.5, 5.0, 0.02).any(is_ink)
}

test "a turn's arrows show over the markers, each in its village's color with its own number" {
  set_time_limit(120s)
  tab = bruno_trying_up()
  (blue, red) = (
    TestColor { r: 0xc5, g: 0xd6, b: 0xff, a: 0xff },
    TestColor { r: 0xff, g: 0xcf, b: 0xc2, a: 0xff },
  )

  // Bruno's, Wren's and Pip's each cross a marker. The rest are Marge's, Otto's and Dot's.
  arrows = [(5.45, 2.0), (6.0, 1.45), (4.0, 2.5), (5.0, 7.55), (6.0, 6.5), (4.0, 7.5)]
  expect arrows.map(((x, y)) => color_of(tab, x, y)) == [blue, blue, blue, red, red, red]

  // The villages' numbers match in pairs, as their strengths do.
  tails = [(5.0, 2.0), (6.0, 2.0), (4.0, 3.0), (5.0, 7.0), (6.0, 6.0), (4.0, 7.0)]
  digits = tails.map(((x, y)) => patch(tab, x, y, 0.1).map(color => color.g < 0x88))
  for ours in 0..3 {
    nearest = [3, 4, 5].min_by(theirs => differences(digits[ours], digits[theirs]))
    expect nearest == ours + 3
  }
}

fn differences(one: [Bool], other: [Bool]) -> Int {
  List.filled_by(one.size, i => one[i] != other[i]).count(it => it)
}

// The haulers' arrows.

test "after a turn, the arrows on the meadow point the new ways" {
  // Marge was three cells east of the raisin and pulling east, and Bruno two west and pulling
  // north. Now he pulls toward Wren, so his arrow is at his feet.
  tab = open_page(Contest { moves: [aim(:bruno, :north)] })
  (below_marge, right_of_bruno) = (color_of(tab, 5.0, 7.7), color_of(tab, 5.33, 2.37))
  expect rgb(below_marge) == (0xe2, 0x46, 0x2f)
  expect rgb(right_of_bruno) == (0x3f, 0x6f, 0xe0)
}

test "a hauler who stands on the wall and pulls outward has an arrow that can be seen" {
  // The flake has slid up to the wall, where Marge now stands.
  moves: List<Move> = [
    grab(:bruno, 1, 2, :east), grab(:dot, 1, -2, :south), grab(:wren, 1, 2, :south),
  ]
  tab = open_page(Contest { meadow: :rockery, moves })
  expect pixel_of(tab, 5.0, -2.1).1 > 0.0
  head = color_of(tab, 5.0, -2.1)
  expect rgb(head) == (0xe2, 0x46, 0x2f)
}

// Gives the window that shape and a sharp screen, and returns the picture's scale in pixels.
fn show_still(tab: BrowserTab, shape: Layout) -> F64 {
  tab.set_reduced_motion(true)
  match shape {
    :wide => tab.resize(1000, 640, pixel_ratio: 2.5)
    :tall => tab.resize(360, 640, pixel_ratio: 4.0)
  }

  wait(400ms)
  tab.bounding_box(css("canvas")).width / shape.width
}

fn is_shirt(color: TestColor, hauler: Hauler) -> Bool {
  rgb(color) == if hauler.village == :bluebell { (0x3f, 0x6f, 0xe0) } else { (0xe2, 0x46, 0x2f) }
}

// Whether a wedge of the hauler's color, edged with cream, comes to its point here.
fn shows_head(tab: BrowserTab, scale: F64, hauler: Hauler, tip: Point, angle: F64) -> Bool {
  spots = [(9.0, 0.0), (15.0, -7.0), (15.0, 7.0), (10.0, -8.0), (10.0, 8.0)]
  colors = spots.map(((back, across)) => {
    at = (tip + Point { x: -back, y: across }.rotated(angle)) * scale
    tab.color_at(css("canvas"), at.x, at.y)
  })

  colors[..3].all(color => is_shirt(color, hauler)) and colors[3..].all(is_cream)
}

// Whether the middle of the hauler's shirt has a cream figure on it.
fn shows_number(tab: BrowserTab, scale: F64, hauler: Hauler, standing: Point) -> Bool {
  colors = List.filled_by(15, i => {
    at = standing.shifted(F64(i % 3 - 1) * 5.0, 13.0 + F64(i / 3 - 2) * 4.0) * scale
    tab.color_at(css("canvas"), at.x, at.y)
  })

  colors.any(is_cream) and colors.any(color => is_shirt(color, hauler))
}

// A hauler's cell, the way that they pull on the screen, and how far from them their arrow ends.
data Pull { hauler: Hauler, cell: (Int, Int), way: Direction, tip: (F64, F64) }

fn expect_pulls(moves: List<Move>, leaves: Str, shape: Layout, pulls: [Pull]) {
  tab = open_page(Contest { moves })
  scale = show_still(tab, shape)
  expect score(tab) == leaves
  for pull in pulls {
    standing = shape.place_cell(Vector { x: pull.cell.0, y: pull.cell.1 })
    tip = standing.shifted(pull.tip.0, pull.tip.1)
    expect shows_head(tab, scale, pull.hauler, tip, angle_of(pull.way))
    expect shows_number(tab, scale, pull.hauler, standing)
  }
}

test "a hauler who pulls toward a neighbor shows an arrow, in a wide window and a tall one" {
  set_time_limit(120s)
  expect_pulls([aim(:wren, :south)], "4 to 19", :wide, [
    Pull { hauler: :bruno, cell: (4, 4), way: :west, tip: (-102.0, 0.0) },
    Pull { hauler: :wren, cell: (4, 3), way: :south, tip: (30.7, 46.0) },
  ])
  expect_pulls([aim(:wren, :south)], "4 to 19", :tall, [
    Pull { hauler: :bruno, cell: (4, 4), way: :south, tip: (0.0, 102.0) },
    Pull { hauler: :wren, cell: (4, 3), way: :east, tip: (46.0, 37.0) },
  ])
}

test "two who pull at each other both show their arrows, and so does everyone else" {
  set_time_limit(120s)
  expect_pulls([aim(:wren, :south), aim(:dot, :north), aim(:bruno, :north)], "0 to 23", :wide, [
    Pull { hauler: :pip, cell: (6, 5), way: :west, tip: (-78.0, 0.0) },
    Pull { hauler: :otto, cell: (9, 3), way: :east, tip: (86.0, 0.0) },
    Pull { hauler: :marge, cell: (10, 4), way: :east, tip: (102.0, 0.0) },
    Pull { hauler: :wren, cell: (5, 3), way: :south, tip: (30.7, 46.0) },
    Pull { hauler: :bruno, cell: (5, 4), way: :north, tip: (-35.0, -46.0) },
    Pull { hauler: :dot, cell: (10, 5), way: :north, tip: (-28.5, -46.0) },
  ])
}

// Whatever might come between an arrow's head and the eye.
type Hazard = neighbor | hat_on_a_stone | confetti

fn has(shown: Scene, shape: Layout, hazard: Hazard) -> Bool {
  if hazard == :confetti { return shown.winner is not none }
  shown.figures.any(figure => {
    hold = figure.hold else return false
    ahead = shape.place(figure.at + Point.polar(hold.angle, 1.0))
    shown.figures.filter(other => other.hauler != figure.hauler).any(other => {
      place = shape.place(other.at)
      if hazard == :neighbor { return (place - ahead).length() < 1.0 }
      shown.ground_height(other.at) > 0.1 and (place.shifted(0.0, -100.0) - ahead).length() < 1.0
    })
  })
}

fn random_game_with(hazard: Hazard, shape: Layout, seed: Int) -> (Contest, Scene) {
  var rng = random.new(seed)
  loop {
    var contest = Contest { meadow: Meadow.all[rng.below(Meadow.all.size)] }
    var game = Game(contest.meadow)
    while not game.is_over() {
      moves = game.moves()
      move = moves[rng.below(moves.size)]
      contest.moves.push(move)
      _ = game.play(move)
      if has(scene_of(game), shape, hazard) { return (contest, scene_of(game)) }
    }
  }
}

test "in random games, nothing is painted over the head of anyone's arrow" {
  set_time_limit(120s)
  (hazard, shape) = (each(Hazard.all), each(Layout.all))
  (contest, shown) = random_game_with(hazard, shape, each(0..3))
  tab = open_page(contest)
  scale = show_still(tab, shape)
  for arrow in arrows_of(shape, shown.figures) {
    tip = arrow.tail + Point.polar(arrow.angle, arrow.length)
    expect shows_head(tab, scale, arrow.hauler, tip, arrow.angle)
  }
}
