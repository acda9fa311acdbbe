import test_tabs { css, open_tab, wait }

with test_tabs

test "the meadow stands on end in a tall window" {
  tab = open_tab("/")
  wide = tab.bounding_box(css("canvas"))
  expect wide.width > wide.height
  tab.resize(390, 844)
  wait(100ms)
  tall = tab.bounding_box(css("canvas"))
  expect tall.width < tall.height and not tab.overflows_horizontally(css("html"))
}
