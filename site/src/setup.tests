import test_tabs { css }
import ./playing { click, color_of, crumb_map, open_page, settle }

with test_tabs

test "a new game has the meadow and the rival that were chosen" {
  tab = open_page()
  tab.click("New game")
  expect tab.is_checked("Picnic Lawn") and tab.is_checked("A friend")
  tab.click("Garden Path")
  tab.click("Crafty")
  tab.click("Start")
  settle()
  expect tab.texts(css(".matchup")) == ["Garden Path, against Crafty"]
  expect tab.texts(css(".share")) == ["Bluebell 13", "Poppy 12"]
  expect crumb_map(tab, 2, 3) == ["...#......", "...##....."]
  expect color_of(tab, 9.0, 1.0).b == 0xa1 and color_of(tab, 9.0, 6.0).b < 0x80
}

test "Cancel leaves the game alone, and forgets what was chosen" {
  tab = open_page()
  tab.click("New game")
  tab.click("The Rockery")
  tab.click("Cancel")
  expect tab.texts(css(".matchup")) == ["Picnic Lawn, against a friend"]
  tab.click("New game")
  expect tab.is_checked("Picnic Lawn")
}

test "a heave that's under way doesn't land in the new game" {
  tab = open_page()
  tab.click("Wren")
  click(tab, 3.0, 2.4)
  tab.click("New game")
  tab.click("Start")
  settle()
  expect tab.is_visible("Bluebell's turn") and tab.count(css(".story li")) == 0
}
