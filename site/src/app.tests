import test_tabs { BrowserTab, becomes_true, css, open_tab, wait }
import ./playing { color_of, come_to_rest, crumb_map, open_page, open_saved, pick_puzzle, pixel_of }
import ./rules/contest { Contest }
import ./rules/game { Move, aim, grab }

with test_tabs

test "the meadow stands on end in a tall window" {
  tab = open_tab("/")
  wide = tab.bounding_box(css("canvas"))
  expect wide.width > wide.height
  tab.resize(390, 844)
  wait(100ms)
  tall = tab.bounding_box(css("canvas"))
  expect tall.width < tall.height and not tab.overflows_horizontally(css("html"))
}

test "the crumb, the pebbles and the haulers are drawn where the map has them" {
  tab = open_page()
  expect crumb_map(tab, 1, 6) == [
    "..........",
    ".....#....",
    "...###....",
    "...####...",
    "....###...",
    "..........",
  ]

  (pebble, bruno, marge) =
    (color_of(tab, 9.0, 6.0), color_of(tab, 2.3, 4.0), color_of(tab, 8.7, 4.0))
  expect (pebble.r, pebble.g, pebble.b) == (0x8c, 0x94, 0xa1)
  expect bruno.b > 200 > bruno.r and marge.r > 200 > marge.b
}

test "on a phone, the whole meadow and the Heave button are in view together" {
  tab = open_page()
  tab.resize(390, 844)
  wait(400ms)
  heave = tab.bounding_box("Heave!")
  expect heave.y + heave.height <= 844.0 and tab.bounding_box(css("canvas")).width > 340.0
}

test "on a small phone, even the longest preview can be read without scrolling" {
  set_time_limit(120s)

  // Bruno can now break off the corners that all six are holding.
  moves: List<Move> = [
    grab(:wren, 1, -2, :south), aim(:otto, :west), grab(:pip, 0, -2, :west),
    grab(:dot, 1, -2, :north), grab(:wren, 0, -2, :north), grab(:marge, 2, -1, :west),
  ]

  tab = open_page(Contest { meadow: :rockery, moves })
  sentence = css(".prompt [role=status] p")
  tab.press("1")
  for _ in 0..20 {
    if not tab.has_text(sentence, "Marge loses hold. Bruno loses hold.") { tab.press("n") }
  }

  expect tab.texts(sentence)[0].size > 240
  for (width, height) in [(320, 568), (360, 640), (375, 667), (320, 710), (568, 320)] {
    tab.resize(width, height)
    wait(400ms)
    tab.scroll_by(css(".prompt"), 0.0, -1000.0)
    wait(400ms)
    box = tab.bounding_box(sentence)
    expect tab.bounding_box(css("h1")).y >= 0.0
    if width < height { expect tab.bounding_box(css("canvas")).width > 260.0 }
    expect (width, height, box.y + box.height <= F64(height)) == (width, height, true)
  }
}

test "on a small phone on its side, the score keeps clear of the panel" {
  tab = open_page()
  tab.resize(568, 320)
  wait(400ms)
  expect not tab.bounding_box(css(".share.poppy")).overlaps(tab.bounding_box(css(".prompt")))
}

test "in a window of any shape, nothing spills out of its place and the meadow has room" {
  set_time_limit(120s)
  tab = open_page(Contest { meadow: :rockery, rival: :cunning })
  if each(false, true) { pick_puzzle(tab, "The Long Way Round") }
  for width in [280, 320, 420, 500, 540, 568, 640, 720, 1024] {
    for height in [280, 400, 530, 800] {
      tab.resize(width, height)
      wait(200ms)
      parts = ["html", ".game > header", ".stage", "aside", ".prompt"]
      spilling = parts.filter(part => tab.overflows_horizontally(css(part)))
      is_cramped = tab.bounding_box(css("canvas")).width < 200.0
      expect (width, height, spilling, is_cramped) == (width, height, [], false)
    }
  }
}

test "the sound stays off once it's turned off" {
  tab = open_page()
  expect tab.attribute("Sound", "aria-pressed") == "true"
  tab.click("Sound")
  tab.reload()
  expect tab.attribute("Sound", "aria-pressed") == "false"
}

test "a broken piece is drawn where it fell, and is gone from the crumb" {
  moves = [
    aim(:pip, :north),
    aim(:marge, :west),
    aim(:wren, :south),
    aim(:otto, :west),
    aim(:pip, :west),
    aim(:dot, :west),
  ]

  tab = open_page(Contest { moves: moves[..] })
  expect crumb_map(tab, 3, 5) == ["###.......", "####......", ".###......"]

  // A piece is a round lump, so grass shows in the corner of its cell.
  (middle, corner) = (color_of(tab, 3.0, 2.0), color_of(tab, 2.63, 1.61))
  expect middle.r > 0xe0 and corner.g > corner.r
  expect tab.has_text(css(".needs"), "At a weight of 21, a twist of 9 turns it.")
}

// Counts the separate patches of chocolate in a cell, looking at points a 25th of a cell apart.
fn chips_in(tab: BrowserTab, x: F64, y: F64) -> Int {
  (left, top) = pixel_of(tab, x - 0.5, y - 0.5)
  step = (pixel_of(tab, x + 0.5, y).0 - left) / 25.0
  var patches = List<List<(Int, Int)>>()
  for row in 0..25 {
    for column in 0..25 {
      color = tab.color_at(css("canvas"), left + F64(column) * step, top + F64(row) * step)
      if color.r >= 0x70 or color.g >= 0x50 { continue }
      var joined: List<(Int, Int)> = [(row, column)], others = List<List<(Int, Int)>>()
      for patch in patches {
        touches = patch.any(((r, c)) => (r - row).abs() <= 1 and (c - column).abs() <= 1)
        if touches { joined.extend(patch) } else { others.push(patch) }
      }

      patches = others + [joined]
    }
  }

  patches.size
}

test "pieces that broke off in the same cell all show their chips" {
  set_time_limit(120s)

  // Two corners break off, and then two more in the very same cells. Each weighs 1.
  moves: List<Move> = [
    grab(:wren, 1, -2, :east),
    grab(:dot, 1, -2, :south),
    aim(:bruno, :east),
    grab(:marge, 1, 1, :west),
  ]

  tab = open_page(Contest { meadow: :rockery, moves })
  expect tab.has_text(css(".needs"), "At a weight of 17,")
  expect (chips_in(tab, 3.0, 5.0), chips_in(tab, 4.0, 6.0)) == (2, 2)
}

test "after a turn, the arrows on the meadow point the new ways" {
  // Marge was three cells east of the raisin and pulling east, and Bruno two west and pulling
  // north. Now he pulls toward Wren, so his arrow is at his feet.
  tab = open_page(Contest { moves: [aim(:bruno, :north)] })
  (below_marge, right_of_bruno) = (color_of(tab, 5.0, 7.7), color_of(tab, 5.33, 2.37))
  expect (below_marge.r, below_marge.g, below_marge.b) == (0xe2, 0x46, 0x2f)
  expect (right_of_bruno.r, right_of_bruno.g, right_of_bruno.b) == (0x3f, 0x6f, 0xe0)
}

test "a hauler who stands on the wall and pulls outward has an arrow that can be seen" {
  // The flake has slid up to the wall, where Marge now stands.
  moves: List<Move> = [
    grab(:bruno, 1, 2, :east), grab(:dot, 1, -2, :south), grab(:wren, 1, 2, :south),
  ]
  tab = open_page(Contest { meadow: :rockery, moves })
  expect pixel_of(tab, 5.0, -2.1).1 > 0.0
  head = color_of(tab, 5.0, -2.1)
  expect (head.r, head.g, head.b) == (0xe2, 0x46, 0x2f)
}

test "a whole game can be played against the page" {
  set_time_limit(180s)
  tab = open_saved(none)
  tab.set_reduced_motion(true)
  for _ in 0..15 {
    if tab.count(css(".ending")) == 1 { break }
    tab.click("Hint")
    expect becomes_true(5s, () => tab.is_visible("Heave to confirm"))
    tab.click("Heave!")
    come_to_rest(tab)
  }

  expect tab.is_visible("You win!")
}

test "clicking about at random breaks nothing" {
  set_time_limit(180s)
  open_saved(none).run_random_steps(60)
}
