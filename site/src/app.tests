import test_tabs { becomes_true, css, open_tab, wait }
import ./playing {
  advice, click, come_to_rest, comes_to, gets_your_turn_in, open_page, open_saved, pick_puzzle,
  point, score, try_move,
}
import ./rules/contest { Contest }
import ./rules/game { Move, aim, grab }

with test_tabs

test "the meadow stands on end in a tall window" {
  tab = open_tab("/")
  wide = tab.bounding_box(css("canvas"))
  expect wide.width > wide.height
  tab.resize(390, 844)
  wait(100ms)
  tall = tab.bounding_box(css("canvas"))
  expect tall.width < tall.height and not tab.overflows_horizontally(css("html"))
}

test "on a phone, the whole meadow and the Heave button are in view together" {
  tab = open_page()
  tab.resize(390, 844)
  wait(400ms)
  heave = tab.bounding_box("Heave!")
  expect heave.y + heave.height <= 844.0 and tab.bounding_box(css("canvas")).width > 340.0
}

test "on a small phone, even the longest preview can be read without scrolling" {
  set_time_limit(120s)

  // Bruno can now break off the corners that all six are holding.
  moves: List<Move> = [
    grab(:wren, 1, -2, :south), aim(:otto, :west), grab(:pip, 0, -2, :west),
    grab(:dot, 1, -2, :north), grab(:wren, 0, -2, :north), grab(:marge, 2, -1, :west),
  ]

  tab = open_page(Contest { meadow: :rockery, moves })
  sentence = css(".prompt [role=status] p")
  tab.press("1")
  for _ in 0..20 {
    if not tab.has_text(sentence, "Marge loses hold. Bruno loses hold.") { tab.press("n") }
  }

  expect tab.texts(sentence)[0].size > 240
  for (width, height) in [(320, 568), (360, 640), (375, 667), (320, 710), (568, 320)] {
    tab.resize(width, height)
    wait(400ms)
    tab.scroll_by(css(".prompt"), 0.0, -1000.0)
    wait(400ms)
    box = tab.bounding_box(sentence)
    expect tab.bounding_box(css("h1")).y >= 0.0
    if width < height { expect tab.bounding_box(css("canvas")).width > 260.0 }
    expect (width, height, box.y + box.height <= F64(height)) == (width, height, true)
  }
}

test "on a small phone on its side, the score keeps clear of the panel" {
  tab = open_page()
  tab.resize(568, 320)
  wait(400ms)
  expect not tab.bounding_box(css(".share.poppy")).overlaps(tab.bounding_box(css(".prompt")))
}

test "in a window of any shape, nothing spills out of its place and the meadow has room" {
  set_time_limit(120s)
  tab = open_page(Contest { meadow: :rockery, rival: :cunning })
  if each(false, true) { pick_puzzle(tab, "The Long Way Round") }
  for width in [280, 320, 420, 500, 540, 568, 640, 720, 1024] {
    for height in [280, 400, 530, 800] {
      tab.resize(width, height)
      wait(200ms)
      parts = ["html", ".game > header", ".stage", "aside", ".prompt"]
      spilling = parts.filter(part => tab.overflows_horizontally(css(part)))
      is_cramped = tab.bounding_box(css("canvas")).width < 200.0
      expect (width, height, spilling, is_cramped) == (width, height, [], false)
    }
  }
}

test "the sound stays off once it's turned off" {
  tab = open_page()
  expect tab.attribute("Sound", "aria-pressed") == "true"
  tab.click("Sound")
  tab.reload()
  expect tab.attribute("Sound", "aria-pressed") == "false"
}

test "README.md's first move goes as it's shown there, by mouse or by keyboard" {
  set_time_limit(120s)
  tab = open_saved(none)
  expect tab.texts(css(".matchup")) == ["Picnic Lawn, against Dozy"] and score(tab) == "12 to 11"
  is_by_mouse = each(true, false)
  if is_by_mouse {
    click(tab, 3.0, 4.0)
    point(tab, 3.0, 3.5)
  } else {
    try_move(tab, "1", "up")
  }

  expect advice(tab) == "Bruno pulls up. The crumb turns clockwise. The score would be 14 to 9."
  if is_by_mouse { click(tab, 3.0, 3.5) } else { tab.press("enter") }
  expect comes_to(tab, "Poppy's turn") and score(tab) == "14 to 9"
  expect gets_your_turn_in(tab, 2)
  expect tab.has_text("Bruno", "resting") and tab.is_enabled("Wren") and tab.is_enabled("Pip")
}

test "a whole game can be played against the page" {
  set_time_limit(180s)
  tab = open_saved(none)
  tab.set_reduced_motion(true)
  for _ in 0..15 {
    if tab.count(css(".ending")) == 1 { break }
    tab.click("Hint")
    expect becomes_true(5s, () => tab.is_visible("Heave to confirm"))
    tab.click("Heave!")
    come_to_rest(tab)
  }

  expect tab.is_visible("You win!")
}

test "clicking about at random breaks nothing" {
  set_time_limit(180s)
  open_saved(none).run_random_steps(60)
}
