import test_tabs { css, open_tab, wait }
import ./playing { color_of, crumb_map, open_page }

with test_tabs

test "the meadow stands on end in a tall window" {
  tab = open_tab("/")
  wide = tab.bounding_box(css("canvas"))
  expect wide.width > wide.height
  tab.resize(390, 844)
  wait(100ms)
  tall = tab.bounding_box(css("canvas"))
  expect tall.width < tall.height and not tab.overflows_horizontally(css("html"))
}

test "the crumb, the pebbles and the haulers are drawn where the map has them" {
  tab = open_page()
  expect crumb_map(tab, 1, 6) == [
    "..........",
    ".....#....",
    "...###....",
    "...####...",
    "....###...",
    "..........",
  ]

  (pebble, bruno, marge) =
    (color_of(tab, 9.0, 6.0), color_of(tab, 2.3, 4.0), color_of(tab, 8.7, 4.0))
  expect (pebble.r, pebble.g, pebble.b) == (0x8c, 0x94, 0xa1)
  expect bruno.b > 200 > bruno.r and marge.r > 200 > marge.b
}

test "on a phone, the whole meadow and the Heave button are in view together" {
  tab = open_page()
  tab.resize(390, 844)
  wait(400ms)
  heave = tab.bounding_box("Heave!")
  expect heave.y + heave.height <= 844.0 and tab.bounding_box(css("canvas")).width > 340.0
}

test "the sound stays off once it's turned off" {
  tab = open_page()
  expect tab.attribute("Sound", "aria-pressed") == "true"
  tab.click("Sound")
  tab.reload()
  expect tab.attribute("Sound", "aria-pressed") == "false"
}
