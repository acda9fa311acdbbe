import test_tabs { css, wait }
import ./playing { advice, open_page, settle, type_keys }

with test_tabs

test "a round can be played from the keyboard" {
  tab = open_page()
  type_keys(tab, ["2", "up"])
  expect advice(tab) == "Wren pulls up. The crumb slides toward Poppy. The score would be 4 to 19."
  tab.press("enter")
  settle()
  type_keys(tab, ["1", "left", "enter"])
  settle()
  expect tab.texts(css(".story li"))[0] == "Marge pulls left. The crumb slides toward Bluebell."

  // Wren is resting.
  type_keys(tab, ["2", "down", "enter"])
  settle()
  expect tab.is_visible("Bluebell's turn")
}

test "on a phone's tall meadow, the arrows and the sums go by the screen" {
  tab = open_page()
  tab.resize(390, 844)
  wait(400ms)
  type_keys(tab, ["3", "up"])
  expect advice(tab) == "Pip pulls up. The crumb slides toward Poppy. The score would be 4 to 19."
  expect tab.texts(css(".amount")) == ["0", "4 up", "4 ↺"]
}

test "browsing goes through the aims and then round the crumb, and wraps" {
  tab = open_page()
  var seen = List<Text>()
  for _ in 0..12 {
    tab.press("n")
    seen.push(advice(tab).cut('.').0.split(' ').list().last() else "")
  }

  expect seen.join(" ") == "up right down up up left up right down down down up"
  tab.click("Previous move")
  expect advice(tab).starts_with("Bruno takes a new handhold and pulls down.")
  type_keys(tab, ["escape", "enter"])
  expect advice(tab).starts_with("Pick a hauler.")
}

test "keys don't reach the game from the rules" {
  tab = open_page()
  tab.click("How to play")
  type_keys(tab, ["1", "escape"])
  expect not tab.is_visible("Got it") and advice(tab).starts_with("Pick a hauler.")
  tab.click("How to play")
  expect tab.is_visible("Got it")
}
