import test_tabs { BrowserTab, TestColor, css, wait }
import ./playing { open_page, pixel_of }

with test_tabs

// With less motion, everyone stands still, so two frames can be compared.
fn still_page() -> BrowserTab {
  tab = open_page()
  tab.set_reduced_motion(true)
  wait(400ms)
  tab
}

// The colors at 25 points in a square round this one, which reaches `reach` cells each way.
fn patch(tab: BrowserTab, x: F64, y: F64, reach: F64) -> List<TestColor> {
  (across, down) = pixel_of(tab, x, y)
  step = (pixel_of(tab, x + reach, y).0 - across) / 2.0
  List.filled_by(25, i => {
    tab.color_at(css("canvas"), across + F64(i % 5 - 2) * step, down + F64(i / 5 - 2) * step)
  })
}

fn is_cream(color: TestColor) -> Bool { color.r > 0xe8 and color.g > 0xe0 and color.b > 0xd8 }

test "no marker or preview changes a pixel of anyone else's number" {
  set_time_limit(120s)
  (hauler, way, neighbor) = each(("1", "up", 3.0), ("2", "down", 4.0))
  tab = still_page()
  places = [(3.0, neighbor), (4.0, 5.0), (7.0, 3.0), (8.0, 4.0), (8.0, 5.0)]
  before = places.map(((x, y)) => patch(tab, x, y + 0.13, 0.07))
  expect before.all(colors => colors.any(is_cream))
  for key in [hauler, way] { tab.press(key) }
  wait(400ms)
  expect tab.is_visible("Heave to confirm")
  expect places.map(((x, y)) => patch(tab, x, y + 0.13, 0.07)) == before
}
