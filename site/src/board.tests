import test_tabs { BrowserTab, TestColor, css, wait }
import ./playing { color_of, open_page, pixel_of }

with test_tabs

// With less motion, everyone stands still, so two frames can be compared.
fn still_page() -> BrowserTab {
  tab = open_page()
  tab.set_reduced_motion(true)
  wait(400ms)
  tab
}

// The colors at 25 points in a square round this one, which reaches `reach` cells each way.
fn patch(tab: BrowserTab, x: F64, y: F64, reach: F64) -> List<TestColor> {
  (across, down) = pixel_of(tab, x, y)
  step = (pixel_of(tab, x + reach, y).0 - across) / 2.0
  List.filled_by(25, i => {
    tab.color_at(css("canvas"), across + F64(i % 5 - 2) * step, down + F64(i / 5 - 2) * step)
  })
}

fn is_cream(color: TestColor) -> Bool { color.r > 0xe8 and color.g > 0xe0 and color.b > 0xd8 }

test "no marker or preview changes a pixel of anyone else's number" {
  set_time_limit(120s)
  (hauler, way, neighbor) = each(("1", "up", 3.0), ("2", "down", 4.0))
  tab = still_page()
  places = [(3.0, neighbor), (4.0, 5.0), (7.0, 3.0), (8.0, 4.0), (8.0, 5.0)]
  before = places.map(((x, y)) => patch(tab, x, y + 0.13, 0.07))
  expect before.all(colors => colors.any(is_cream))
  for key in [hauler, way] { tab.press(key) }
  wait(400ms)
  expect tab.is_visible("Heave to confirm")
  expect places.map(((x, y)) => patch(tab, x, y + 0.13, 0.07)) == before
}

fn bruno_trying_up() -> BrowserTab {
  tab = still_page()
  for key in ["1", "up"] { tab.press(key) }
  wait(400ms)
  tab
}

fn is_ink(color: TestColor) -> Bool { color.r < 0x70 and color.g < 0x68 and color.b < 0x60 }

test "a turn's outline shows over the crumb, the markers and the grass" {
  set_time_limit(120s)
  tab = bruno_trying_up()

  // These are on the crumb, on two markers, and on the grass. The last is between two squares.
  on_edge = [(7.0, 4.5), (6.5, 4.2), (4.0, 3.5), (6.0, 5.5), (7.1, 5.5), (4.0, 6.5), (5.5, 6.0)]
  for (x, y) in on_edge { expect patch(tab, x, y, 0.02).any(is_ink) }
  expect not patch(tab, 6.5, 5.0, 0.02).any(is_ink)
}

test "a turn's arrows show over the markers, each in its village's color with its own number" {
  set_time_limit(120s)
  tab = bruno_trying_up()
  (blue, red) = (
    TestColor { r: 0xc5, g: 0xd6, b: 0xff, a: 0xff },
    TestColor { r: 0xff, g: 0xcf, b: 0xc2, a: 0xff },
  )

  // Bruno's, Wren's and Pip's each cross a marker. The rest are Marge's, Otto's and Dot's.
  arrows = [(5.45, 2.0), (6.0, 1.45), (4.0, 2.5), (5.0, 7.55), (6.0, 6.5), (4.0, 7.5)]
  expect arrows.map(((x, y)) => color_of(tab, x, y)) == [blue, blue, blue, red, red, red]

  // The villages' numbers match in pairs, as their strengths do.
  tails = [(5.0, 2.0), (6.0, 2.0), (4.0, 3.0), (5.0, 7.0), (6.0, 6.0), (4.0, 7.0)]
  digits = tails.map(((x, y)) => patch(tab, x, y, 0.1).map(color => color.g < 0x88))
  for ours in 0..3 {
    nearest = [3, 4, 5].min_by(theirs => differences(digits[ours], digits[theirs]))
    expect nearest == ours + 3
  }
}

fn differences(one: [Bool], other: [Bool]) -> Int {
  List.filled_by(one.size, i => one[i] != other[i]).count(it => it)
}
