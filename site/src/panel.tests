import test_tabs { BrowserTab, css, wait }
import ./playing {
  advice, click, open_page, point, pull, rows, score, settle, tap, totals, try_move,
}
import ./rules/contest { Contest }
import ./rules/game { aim }
import ./rules/meadow { Meadow }

with test_tabs

// The story, with the score that's now on the scoreboard.
fn told_as_a_preview(tab: BrowserTab) -> List<Text> {
  tab.texts(css(".story li")).map(turn => "{turn} The score would be {score(tab)}.")
}

test "the preview gives the score that a turn would leave, and the scoreboard stays as it is" {
  tab = open_page()
  tab.press("1")
  tab.press("up")
  expect advice(tab) == "Bruno pulls up. The crumb turns clockwise. The score would be 14 to 9."
  expect tab.texts(css(".share")) == ["Bluebell 12", "Poppy 11"]
}

test "on Poppy's turn, the preview's score is still in the scoreboard's order" {
  tab = open_page(Contest { moves: [aim(:wren, :north)] })
  tab.press("1")
  tab.press("left")
  expect advice(tab).ends_with("slides toward Bluebell. The score would be 12 to 11.")
}

test "pointing at a marker says what would happen, and then that's what happens" {
  tab = open_page()
  expect tab.texts(css(".share")) == ["Bluebell 12", "Poppy 11"]
  tab.click("Wren")
  point(tab, 3.0, 2.4)
  expect advice(tab) == "Wren pulls up. The crumb slides toward Poppy. The score would be 4 to 19."
  expect tab.texts(css(".share")) == ["Bluebell 12", "Poppy 11"]

  click(tab, 3.0, 2.4)
  wait(600ms)
  expect tab.texts(css(".share")) == ["Bluebell 12", "Poppy 11"]
    and tab.count(css(".story li")) == 0
  settle()
  expect tab.texts(css(".story li")) == ["Wren pulls up. The crumb slides toward Poppy."]
  expect tab.texts(css(".share")) == ["Bluebell 4", "Poppy 19"]
  expect tab.attribute(css(".balance div"), "style") == "width: 17%;"
  expect tab.is_visible("Poppy's turn") and tab.is_visible("Round 1 of 15")
}

test "a hauler who has just moved is resting in the next round" {
  tab = open_page()
  tab.click("Wren")
  click(tab, 3.0, 2.4)
  settle()
  tab.click("Marge")
  click(tab, 8.4, 4.0)
  settle()
  expect tab.is_visible("Round 2 of 15")
  expect tab.is_disabled("Wren") and tab.has_text("Wren", "resting") and tab.is_enabled("Pip")
  expect tab.texts(css(".story li"))[0] == "Marge pulls left. The crumb slides toward Bluebell."
}

test "a hint is only shown, until Heave makes the very move that it describes" {
  tab = open_page()
  tab.click("Hint")
  settle()
  hinted = advice(tab)
  expect hinted.contains("The crumb") and tab.count(css(".story li")) == 0
  tab.click("Heave!")
  settle()
  expect told_as_a_preview(tab) == [hinted]
}

test "a hint that's still being sought doesn't outlive the position that it was for" {
  tab = open_page(Contest { moves: [aim(:wren, :north)] })
  tab.click("Hint")
  expect tab.attribute("Hint", "aria-busy") == "true"
  tab.click("Undo")
  settle()
  expect advice(tab).starts_with("Pick a hauler.") and not tab.is_visible("Heave to confirm")
}

test "a hint that comes late doesn't replace the move that was chosen meanwhile" {
  tab = open_page()
  for key in ["h", "2", "right"] { tab.press(key) }
  chosen = advice(tab)
  expect chosen.starts_with("Wren pulls right.")
  settle()
  tab.press("enter")
  settle()
  expect told_as_a_preview(tab) == [chosen]
}

type Choice = key(Text) | button(Text) | click_at(F64, F64) | tap_at(F64, F64)

test "whatever is chosen after asking for a hint stays chosen" {
  set_time_limit(120s)
  choice = each<Choice>(
    :key("2"),
    :key("3"),
    :key("down"),
    :key("n"),
    :key("p"),
    :key("escape"),
    :button("Wren"),
    :button("Next move"),
    :click_at(3.0, 3.0),
    :tap_at(3.0, 3.0),
    :tap_at(4.0, 5.6),
  )

  tab = open_page()
  tab.click("Pip")
  tab.click("Hint")
  expect tab.attribute("Hint", "aria-busy") == "true"
  match choice {
    :key(name) => tab.press(name)
    :button(label) => tab.click(label)
    :click_at(x, y) => click(tab, x, y)
    :tap_at(x, y) => tap(tab, x, y)
  }

  chosen = advice(tab)
  settle()
  expect advice(tab) == chosen
}

test "Heave does nothing until a move is shown" {
  tab = open_page()
  tab.click("Wren")
  expect tab.attribute("Heave!", "aria-disabled") == "true"
  tab.press_in("Heave!", "enter")
  settle()
  expect tab.is_visible("Bluebell's turn")
}

test "a preview tells a snag from a jam" {
  set_time_limit(120s)
  (meadow, obstacle) = each(
    (Meadow.picnic, "it snags. 1 more twist would snap the corner off."),
    (Meadow.puddle, "it's jammed against a stone."),
  )

  tab = open_page(Contest { meadow })
  for (hauler, way) in [("1", "right"), ("2", "down")] {
    pull(tab, hauler, way)
    settle()
  }

  try_move(tab, "2", "up")
  expect totals(tab)[2] == "12 ↻"
  expect advice(tab)
    == "Wren pulls up. The crumb tries to turn clockwise, but {obstacle} The score would be 0 to 23."
}

test "a hauler who has lost hold adds nothing to the sums, and has no way to pull" {
  set_time_limit(120s)
  tab = open_page(Contest { meadow: :rockery })
  for (hauler, way) in [("1", "right"), ("1", "down")] {
    pull(tab, hauler, way)
    settle()
  }

  expect score(tab) == "5 to 16" and rows(tab)[4] == "Otto no hold 0"
  expect tab.texts(css(".story li"))[0].ends_with("2 of its weight breaks off. Otto loses hold.")

  pull(tab, "2", "right")
  settle()
  expect score(tab) == "6 to 15"
  tab.click("Otto")
  picked = tab.screen()
  expect advice(tab) == "Pick a handhold for Otto. The gold ones turn the crumb."
  for key in ["left", "right", "up", "down", "enter"] {
    tab.press(key)
    settle()
    expect tab.screen() == picked
  }
}
