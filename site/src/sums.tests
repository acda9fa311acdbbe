import test_tabs { BrowserTab, css, wait }
import ./playing { click, open_page, point, rows, settle, totals }

with test_tabs

test "at the start everything cancels" {
  tab = open_page()
  expect totals(tab) == ["0", "0", "0"]
  expect rows(tab) == [
    "Bruno 5 left 0",
    "Wren 3 left 3 ↺",
    "Pip 2 left 2 ↻",
    "Marge 5 right 0",
    "Otto 3 right 3 ↻",
    "Dot 2 right 2 ↺",
  ]
  expect tab.texts(css(".needs"))
    == ["At a weight of 23, a twist of 10 turns it. Failing that, a pull of 2 slides it."]
}

test "the sums follow a preview, and then turn with the crumb" {
  tab = open_page()
  tab.click("Bruno")
  point(tab, 3.0, 3.4)
  expect totals(tab) == ["5 right", "5 up", "10 ↻"] and rows(tab)[0] == "Bruno 5 up 10 ↻"

  click(tab, 3.0, 3.4)
  settle()
  expect totals(tab) == ["5 right", "5 down", "10 ↻"]
  expect rows(tab)[0] == "Bruno 5 right 10 ↻" and rows(tab)[3] == "Marge 5 down 0"
}

test "the table fits its card" {
  expect not open_page().overflows_horizontally(css(".shares"))
}

test "the sums stay up while the heave that they explain plays out" {
  tab = open_page()
  tab.click("Bruno")
  click(tab, 3.0, 3.4)
  wait(600ms)
  expect tab.is_visible("Bruno pulls up. Heave!") and totals(tab) == ["5 right", "5 up", "10 ↻"]
}

// How far along its track a gauge's needle is. The shaded band runs from 33 to 67.
fn needle(tab: BrowserTab, gauge: Int) -> F64 {
  style = tab.attribute(css(".gauge:nth-child({gauge}) i"), "style") else ""
  style.replace("left:", "").replace("%;", "").trim().to_float() else panic("its style is {style}")
}

test "a needle leaves the shaded band, on the right side, just when the need is met" {
  tab = open_page()
  tab.click("Pip")
  point(tab, 4.0, 4.4)
  expect totals(tab) == ["2 right", "2 up", "0"]
  expect needle(tab, 1) > 67.0 and needle(tab, 2) < 33.0 and needle(tab, 3) == 50.0
  expect tab.texts(css(".enough dt")) == ["Across", "Up, down"]
  tab.click("Wren")
  point(tab, 3.0, 2.4)
  expect totals(tab)[2] == "9 ↻" and 60.0 < needle(tab, 3) < 67.0
  expect not tab.texts(css(".enough dt")).has("Twist")
}
