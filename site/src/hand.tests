import test_tabs { BrowserTab, css, wait }
import ./playing { click, crumb_map, open_page, pixel_of, point, settle, tap }

with test_tabs

// The row that the raisin starts on, once any heave is over.
fn middle_row(tab: BrowserTab) -> Text {
  settle()
  crumb_map(tab, 4, 4)[0]
}

const untouched = "...####..."
const slid_east = "....####.."

test "clicking a hauler and then an arrow beside them changes their pull" {
  tab = open_page()
  click(tab, 3.0, 3.0)
  click(tab, 3.0, 2.4)
  expect middle_row(tab) == slid_east
}

test "dragging a hauler to a handhold moves them, and here it turns the crumb" {
  tab = open_page()
  point(tab, 3.0, 4.0)
  tab.pointer_down()
  point(tab, 7.0, 5.55)
  tab.pointer_up()
  settle()
  expect crumb_map(tab, 3, 6) == ["....##....", "...###....", "...####...", "...##....."]
}

test "a press that slips off its marker makes no move" {
  tab = open_page()
  click(tab, 3.0, 3.0)
  point(tab, 3.0, 2.4)
  tab.pointer_down()
  point(tab, 4.0, 2.45)
  tab.pointer_up()
  click(tab, 1.0, 8.0)
  expect middle_row(tab) == untouched
}

test "the other village's haulers can't be moved" {
  tab = open_page()
  click(tab, 7.0, 3.0)
  click(tab, 7.0, 2.4)
  expect middle_row(tab) == untouched
}

test "a finger's first tap on a marker only shows the move, and its second makes it" {
  tab = open_page()
  tap(tab, 3.0, 3.0)
  tap(tab, 3.0, 2.4)
  tap(tab, 1.0, 8.0)
  expect middle_row(tab) == untouched

  tap(tab, 3.0, 3.0)
  tap(tab, 3.0, 2.4)
  tap(tab, 3.0, 2.4)
  expect middle_row(tab) == slid_east
}

test "a touch that's interrupted doesn't confirm a move" {
  tab = open_page()
  tap(tab, 3.0, 3.0)
  tap(tab, 3.0, 2.4)
  (x, y) = pixel_of(tab, 3.0, 2.4)
  tab.finger_down(css("canvas"), x, y)
  tab.cancel_touch()
  tap(tab, 1.0, 8.0)
  expect middle_row(tab) == untouched
}

test "nothing can be chosen while a heave plays out, so a double click makes one move" {
  tab = open_page()
  click(tab, 3.0, 3.0)
  click(tab, 3.0, 2.4)
  click(tab, 3.0, 2.4)
  click(tab, 3.0, 4.0)
  click(tab, 3.0, 4.6)
  expect tab.is_disabled("Bruno") and tab.is_visible("Wren pulls up. Heave!")
  expect middle_row(tab) == slid_east and tab.count(css(".story li")) == 1
}

test "someone who prefers less motion gets the result at once" {
  tab = open_page()
  tab.set_reduced_motion(true)
  click(tab, 3.0, 3.0)
  click(tab, 3.0, 2.4)
  wait(600ms)
  expect tab.is_visible("Poppy's turn")
}

test "a click on a hauler's edge doesn't land on the marker that appears there" {
  tab = open_page()
  click(tab, 3.0, 2.6)
  expect middle_row(tab) == untouched and tab.attribute("Wren", "aria-pressed") == "true"
}
