import random
import test_tabs { BrowserTab, TabStorageArea, becomes_true, css, open_tab, wait }
import time
import ./playing { come_to_rest, open_page, pick_puzzle, pull, score, settle }
import ./rules/game { Move, aim }

with test_tabs

// What the browser has in each area that lasts, by key.
type Disk = Map<(TabStorageArea, Text), Text>

fn disk_of(tab: BrowserTab) -> Disk {
  var disk = Disk()
  for place in [TabStorageArea.local, TabStorageArea.unsent] {
    for key in tab.stored_keys(place) { disk[(place, key)] = tab.stored(place, key) else continue }
  }

  disk
}

// A crash takes the browser back to what it had written a while before.
fn reopen_from(tab: BrowserTab, written: Disk) {
  for (place, key), _ in disk_of(tab) { tab.store(place, key, none, is_heard: false) }
  for (place, key), text in written { tab.store(place, key, text, is_heard: false) }
  wait(1s)
  tab.reload()
}

// A moment later, the texts in :unsent come back, over any that have the same keys by then.
fn put_back(tab: BrowserTab, latest: Disk) {
  for (place, key), text in latest {
    if place == :unsent { tab.store(place, key, text) }
  }
}

fn prizes(tab: BrowserTab) -> List<Text> {
  tab.click("New game")
  ribbons = tab.texts(css(".choice:has(.ribbon) :is(b, .ribbon)"))
  for label in ["Cancel", "Puzzles"] { tab.click(label) }
  stars = tab.texts(css(".puzzles li:has(.star) b"))
  tab.click("Close")
  ribbons + stars
}

// One hint from here beats Dozy.
const nearly_won: List<Move> = [
  aim(:wren, :south), aim(:marge, :south), aim(:pip, :south), aim(:otto, :east),
]

type Deed = move | undo | start | star

fn carry_out(tab: BrowserTab, deed: Deed) {
  match deed {
    :move => if tab.count(css(".ending")) == 0 {
      tab.press("h")
      expect becomes_true(5s, () => tab.is_visible("Heave to confirm"))
      tab.press("enter")
    }
    :undo => tab.press("u")
    :start => for label in ["New game", "Garden Path", "Start"] { tab.click(label) }
    :star => {
      pick_puzzle(tab, "On the Doorstep")
      pull(tab, "1", "left")
      tab.click("Back to game")
    }
  }
}

test "wherever a crash takes the browser back to, everything returns and nothing since is lost" {
  set_time_limit(120s)
  since = each<Deed?>(none, :move, :undo, :start, :star)
  var rng = random.new(each(0..2) * 10 + (since.map(deed => Int(deed) + 1) else 0))
  tab = open_page(Contest { meadow: :puddle, rival: :dozy, moves: nearly_won })
  var earlier = [disk_of(tab)].list()
  for deed in [Deed.move] + List.filled_by(3, _ => Deed.all[rng.below(Deed.all.size)]) {
    carry_out(tab, deed)
    earlier.push(disk_of(tab))
    come_to_rest(tab)
  }

  (latest, earned) = (disk_of(tab), prizes(tab))
  var shown = tab.screen()
  expect earned.has("Beat Dozy")

  // The rival may answer in the earlier game before the later one is back.
  reopen_from(tab, earlier[rng.below(earlier.size)])
  come_to_rest(tab)
  if since is some(deed) {
    before = tab.screen()
    carry_out(tab, deed)
    come_to_rest(tab)
    if deed == :start or tab.screen() != before { shown = tab.screen() }
  }

  put_back(tab, latest)
  settle()
  for reopened in [tab, open_tab("/")] {
    expect reopened.screen() == shown
    found = prizes(reopened)
    expect earned.all(prize => found.has(prize))
    if since == Deed.star { expect found.has("On the Doorstep") }
  }
}

const puddle_game = Contest {
  meadow: :puddle,
  moves: [aim(:wren, :south), aim(:marge, :south), aim(:pip, :south)],
}

// The puddle game comes back, from this long before the page's clock starts.
fn bring_back_the_puddle_game(tab: BrowserTab, age: Duration = 1m) {
  changed_at = (time.parse("2027-03-01T09:00:00Z") else panic("that's a time")) - age
  tab.store(:unsent, "game/{changed_at.ms()}", json.encode(puddle_game))
}

test "a game that comes back drops a move that's being chosen, or the rival's" {
  set_time_limit(120s)
  is_rivals = each(false, true)
  tab = open_page(Contest {
    rival: :dozy,
    moves: if is_rivals { [aim(:wren, :north)] } else { [] },
  })

  if is_rivals { wait(each(0ms, 600ms)) } else { tab.press(each("n", "h")) }
  bring_back_the_puddle_game(tab)
  expect score(tab) == "21 to 2"
  wait(4s)
  expect score(tab) == "21 to 2" and tab.texts(css(".prompt h2")) == ["Poppy's turn"]
  expect tab.count(css(".crew [aria-pressed=true]")) == 0
}

test "a game that comes back waits behind a puzzle, and leaves its heave alone" {
  tab = open_page()
  pick_puzzle(tab, "On the Doorstep")
  pull(tab, "1", "left")
  bring_back_the_puddle_game(tab)
  expect not tab.is_visible("Puzzle solved!")
  settle()
  expect tab.is_visible("Puzzle solved!")
  tab.click("Back to game")
  expect score(tab) == "21 to 2"
}

test "a game comes back to every tab, but not over a move that couldn't be saved" {
  (idle, busy) = (open_page(), open_tab("/"))
  busy.set_storage_full(true)
  pull(busy, "2", "up")
  expect busy.has_text(css("body"), "couldn't be saved")
  busy.set_storage_full(false)
  for tab in [idle, busy] { bring_back_the_puddle_game(tab) }
  settle()
  expect (score(idle), score(busy)) == ("21 to 2", "4 to 19")
}

test "a game that was saved before the clock was set back returns, and gives way to the next" {
  tab = open_page()
  bring_back_the_puddle_game(tab, age: -24h)
  expect score(tab) == "21 to 2"
  tab.click("Undo")
  tab.reload()
  expect score(tab) == "5 to 18"
}

test "a game, a ribbon and a star that an earlier version saved all open, and play goes on" {
  tab = open_page(puddle_game)
  tab.store(:local, "ribbons", `[{"meadow":"path","level":"crafty"}]`)
  tab.store(:unsent, "mark/doorstep/star", "earned")
  tab.reload()
  expect score(tab) == "21 to 2" and tab.is_visible("Poppy's turn")
  tab.click("Undo")
  tab.reload()
  expect score(tab) == "5 to 18" and tab.is_visible("Bluebell's turn")
  expect prizes(tab) == ["Garden Path", "Beat Crafty", "On the Doorstep"]
}
