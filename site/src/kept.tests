// Which game the browser keeps, through crashes and among several tabs.
import random
import test_tabs { BrowserTab, TabStorageArea, becomes_true, css, open_tab, wait }
import time
import ./playing {
  come_to_rest, gets_your_turn_in, open_page, open_saved, pick_puzzle, pull, pull_up_with_wren,
  ribbons_shown, score, settle, start_game, stored_game, type_keys,
}
import ./rules/game { Game, Move, aim }
import ./rules/meadow { Meadow }

with test_tabs

const puddle_game = Contest {
  meadow: :puddle,
  moves: [aim(:wren, :south), aim(:marge, :south), aim(:pip, :south)],
}

// These first tests are of crashes, and of what earlier versions of the page saved.

// What the browser has in each area that lasts, by key.
type Disk = Map<(TabStorageArea, Text), Text>

fn disk_of(tab: BrowserTab) -> Disk {
  var disk = Disk()
  for place in [TabStorageArea.local, TabStorageArea.unsent] {
    for key in tab.stored_keys(place) { disk[(place, key)] = tab.stored(place, key) else continue }
  }

  disk
}

// A crash takes the browser back to what it had written a while before.
fn reopen_from(tab: BrowserTab, written: Disk) {
  for (place, key), _ in disk_of(tab) { tab.store(place, key, none, is_heard: false) }
  for (place, key), text in written { tab.store(place, key, text, is_heard: false) }
  wait(1s)
  tab.reload()
}

// A moment later, the texts in :unsent come back, over any that have the same keys by then.
fn put_back(tab: BrowserTab, latest: Disk) {
  for (place, key), text in latest {
    if place == :unsent { tab.store(place, key, text) }
  }
}

fn prizes(tab: BrowserTab) -> List<Text> {
  tab.click("New game")
  ribbons = ribbons_shown(tab)
  for label in ["Cancel", "Puzzles"] { tab.click(label) }
  stars = tab.texts(css(".puzzles li:has(.star) b"))
  tab.click("Close")
  ribbons + stars
}

// One hint from here beats Dozy.
const nearly_won: List<Move> = [
  aim(:wren, :south), aim(:marge, :south), aim(:pip, :south), aim(:otto, :east),
]

// Whatever a person can do that saves something.
type SavingDeed = move | undo | start | star

fn carry_out(tab: BrowserTab, deed: SavingDeed) {
  match deed {
    :move => if tab.count(css(".ending")) == 0 {
      tab.press("h")
      expect becomes_true(5s, () => tab.is_visible("Heave to confirm"))
      tab.press("enter")
    }
    :undo => tab.press("u")
    :start => start_game(tab, "Garden Path")
    :star => {
      pick_puzzle(tab, "On the Doorstep")
      pull(tab, "1", "left")
      tab.click("Back to game")
    }
  }
}

test "wherever a crash takes the browser back to, everything returns and nothing since is lost" {
  set_time_limit(120s)
  since = each<SavingDeed?>(none, :move, :undo, :start, :star)
  var rng = random.new(each(0..2) * 10 + (since.map(deed => Int(deed) + 1) else 0))
  tab = open_page(Contest { meadow: :puddle, rival: :dozy, moves: nearly_won })
  var earlier = [disk_of(tab)].list()
  drawn = List.filled_by(3, _ => SavingDeed.all[rng.below(SavingDeed.all.size)])
  for deed in [SavingDeed.move] + drawn {
    carry_out(tab, deed)
    earlier.push(disk_of(tab))
    come_to_rest(tab)
  }

  (latest, earned) = (disk_of(tab), prizes(tab))
  var shown = tab.screen()
  expect earned.has("Beat Dozy")

  // The rival may answer in the earlier game before the later one is back.
  reopen_from(tab, earlier[rng.below(earlier.size)])
  come_to_rest(tab)
  if since is some(deed) {
    before = tab.screen()
    carry_out(tab, deed)
    come_to_rest(tab)
    if deed == :start or tab.screen() != before { shown = tab.screen() }
  }

  put_back(tab, latest)
  settle()
  for reopened in [tab, open_tab("/")] {
    expect reopened.screen() == shown
    found = prizes(reopened)
    expect earned.all(prize => found.has(prize))
    if since == SavingDeed.star { expect found.has("On the Doorstep") }
  }
}

fn clock_start() -> Moment {
  time.parse("2027-03-01T09:00:00Z") else panic("that's a time")
}

// The puddle game comes back, from this long before the page's clock starts.
fn bring_back_the_puddle_game(tab: BrowserTab, age: Duration = 1m) {
  changed_at = clock_start() - age
  tab.store(:unsent, "game/{changed_at.ms()}", json.encode(puddle_game))
}

test "a game that comes back drops a move that's being chosen, or the rival's" {
  set_time_limit(120s)
  is_rivals = each(false, true)
  tab = open_page(Contest {
    rival: :dozy,
    moves: if is_rivals { [aim(:wren, :north)] } else { [] },
  })

  if is_rivals { wait(each(0ms, 600ms)) } else { tab.press(each("n", "h")) }
  bring_back_the_puddle_game(tab)
  expect score(tab) == "21 to 2"
  wait(4s)
  expect score(tab) == "21 to 2" and tab.texts(css(".prompt h2")) == ["Poppy's turn"]
  expect tab.count(css(".crew [aria-pressed=true]")) == 0
}

test "a game that comes back waits behind a puzzle, and leaves its heave alone" {
  tab = open_page()
  pick_puzzle(tab, "On the Doorstep")
  pull(tab, "1", "left")
  bring_back_the_puddle_game(tab)
  expect not tab.is_visible("Puzzle solved!")
  settle()
  expect tab.is_visible("Puzzle solved!")
  tab.click("Back to game")
  expect score(tab) == "21 to 2"
}

test "a game comes back to every tab, but not over a move that couldn't be saved" {
  (idle, busy) = (open_page(), open_tab("/"))
  busy.set_storage_full(true)
  pull(busy, "2", "up")
  expect busy.has_text(css("body"), "couldn't be saved")
  busy.set_storage_full(false)
  for tab in [idle, busy] { bring_back_the_puddle_game(tab) }
  settle()
  expect (score(idle), score(busy)) == ("21 to 2", "4 to 19")
}

test "a game that was saved before the clock was set back returns, and gives way to the next" {
  tab = open_page()
  bring_back_the_puddle_game(tab, age: -24h)
  expect score(tab) == "21 to 2"
  tab.click("Undo")
  tab.reload()
  expect score(tab) == "5 to 18"
}

test "a game, a ribbon and a star that an earlier version saved all open, and play goes on" {
  tab = open_page(puddle_game)
  tab.store(:local, "ribbons", `[{"meadow":"path","level":"crafty"}]`)
  tab.store(:unsent, "mark/doorstep/star", "earned")
  tab.reload()
  expect score(tab) == "21 to 2" and tab.is_visible("Poppy's turn")
  tab.click("Undo")
  tab.reload()
  expect score(tab) == "5 to 18" and tab.is_visible("Bluebell's turn")
  expect prizes(tab) == ["Garden Path", "Beat Crafty", "On the Doorstep"]
}

// Other versions of the page read these, so the keys and the texts can't change.
test "a game and a ribbon are each stored in two forms, and a mark in one" {
  set_time_limit(120s)
  tab = open_page(Contest { meadow: :puddle, rival: :dozy, moves: nearly_won })
  for deed in [SavingDeed.move, SavingDeed.star] { carry_out(tab, deed) }
  game = stored_game(tab) else panic("nothing was saved")
  expect game.starts_with(`{"meadow":"puddle","rival":"dozy","moves":[{"hauler":"wren","change":`)
  expect tab.stored_keys(:local).sorted() == ["contest", "ribbons"]
  expect tab.stored(:local, "ribbons") == `[{"meadow":"puddle","level":"dozy"}]`

  [game_key, mark_key, ribbon_key] = tab.stored_keys(:unsent).sorted() else panic("not three keys")
  changed_at = game_key.strip_prefix("game/")?.to_int() else panic("the key is {game_key}")
  expect 0 <= changed_at - clock_start().ms() < 60_000
  expect mark_key == "mark/doorstep/star" and tab.stored(:unsent, mark_key) == "earned"
  expect ribbon_key == "ribbon/puddle/dozy" and tab.stored(:unsent, ribbon_key) == "won"
}

test "a rival's answer in an earlier version's game is dated before every other save" {
  tab = open_page(Contest { rival: :dozy, moves: [aim(:wren, :north)] })
  expect gets_your_turn_in(tab, 2)
  expect tab.stored_keys(:unsent) == ["game/0"]
  expect json.decode<Contest>(stored_game(tab) else "").moves.size == 2
}

// The rest are of several tabs.

test "the Undo key, in a tab with nothing to undo, leaves another tab's game saved" {
  idle = open_page()
  busy = open_page()
  pull_up_with_wren(busy)
  settle()
  idle.press("u")
  busy.reload()
  expect busy.texts(css(".story li")) == ["Wren pulls up. The crumb slides toward Poppy."]
}

// Makes the moves of `puddle_game` by hand.
fn play_the_puddle_game(tab: BrowserTab) {
  for label in ["New game", "Frozen Puddle", "A friend", "Start"] { tab.click(label) }
  for hauler in ["2", "1", "3"] {
    pull(tab, hauler, "down")
    settle()
  }
}

fn standing(tab: BrowserTab) -> List<Text> {
  tab.texts(css(".matchup, .share b, .round, .prompt h2"))
}

// How the page shows `puddle_game`.
const puddle_standing: List<Text> = [
  "Frozen Puddle, against a friend",
  "21",
  "2",
  "Round 2 of 15",
  "Poppy's turn",
]

test "looking at an old tab, whose rival then answers, leaves the newer game kept" {
  set_time_limit(120s)
  (first, second) = (open_saved(none), open_saved(none))
  pull(first, "2", "up")
  wait(400ms)
  first.hide()
  play_the_puddle_game(second)
  is_closed = each(false, true)
  if is_closed { second.close() } else { second.hide() }

  first.show()
  expect gets_your_turn_in(first, 2)
  if not is_closed { second.reload() }
  expect standing(if is_closed { open_tab("/") } else { second }) == puddle_standing
}

test "a game that's come back to from a puzzle is kept only once a person moves in it" {
  set_time_limit(120s)
  (first, second) = (open_saved(none), open_saved(none))
  pull(first, "2", "up")
  pick_puzzle(first, "On the Doorstep")
  play_the_puddle_game(second)
  second.close()
  first.click("Back to game")
  expect gets_your_turn_in(first, 2)
  third = open_tab("/")
  expect standing(third) == puddle_standing
  third.close()

  pull(first, "3", "down")
  expect gets_your_turn_in(first, 3)
  expect open_tab("/").screen() == first.screen()
}

// What a person can do with two tabs that each have a game between friends.
type FriendlyDeed = move | undo | reload | change_tabs | pause

// Makes some move by the keyboard, once the tab is ready for one.
fn make_a_move(tab: BrowserTab, edit model: Contest) {
  position = model.turns().last()?.after else Game(model.meadow)
  move = position.moves().last_where(it => it.change is :aim(:north | :south)) else return
  settle()
  tab.press("{Int(move.hauler) % 3 + 1}")
  tab.press(if move.change is :aim(:north) { "up" } else { "down" })
  tab.press("enter")
  model.moves.push(move)
}

test "whatever is done in two tabs, and whenever, the game last changed is the one that's kept" {
  set_time_limit(120s)
  var rng = random.new(each(0..6))
  tabs = [open_page(), open_page()]
  var games = [Contest {}, Contest {}], kept = Contest {}, front = 0

  // A small window is quicker to paint.
  for tab in tabs { tab.resize(667, 375) }
  tabs[1].hide()
  for _ in 0..20 {
    before = copy games[front]
    deed = FriendlyDeed.all[rng.below(FriendlyDeed.all.size)]
    match deed {
      :move => make_a_move(tabs[front], edit games[front])
      :undo => {
        tabs[front].press("u")
        _ = games[front].moves.pop()
      }
      :reload => {
        tabs[front].reload()
        games[front] = kept
      }
      :change_tabs => {
        tabs[front].hide()
        front = 1 - front
        tabs[front].show()
      }
      :pause => wait(Duration.from_ms(rng.below(2000)))
    }

    if games[front] != before and deed is :move | :undo { kept = games[front] }
    expect stored_game(tabs[front]) == json.encode(kept)
  }
}

// The tab is closed before any time passes, so its own rival never moves.
fn kept_screen() -> Text {
  tab = open_tab("/")
  screen = tab.screen()
  tab.close()
  screen
}

fn come_back_to(tab: BrowserTab) {
  tab.show()
  if tab.count(css(".goal")) == 1 { tab.click("Back to game") }
  come_to_rest(tab)
}

// What a person can do in a tab that has a rival. Most of the draws are moves.
type RivalDeed = reload | start | undo | move
const rival_deeds: List<RivalDeed> = [:reload, :start, :undo, :move, :move, :move, :move]

test "whichever tab's rival answers, and whenever, what's kept is the game a person last changed" {
  set_time_limit(240s)
  var rng = random.new(each(0..4))
  tabs = [open_saved(none), open_saved(none)]
  for tab in tabs {
    tab.resize(667, 375)
    tab.hide()
  }

  var kept = kept_screen()

  // Whether each tab has the kept game, as it's kept.
  var has_kept = [true, true]
  for _ in 0..10 {
    front = rng.below(2)
    tab = tabs[front]
    come_back_to(tab)
    if has_kept[front] and tab.screen() != kept {
      kept = tab.screen()
      has_kept[1 - front] = false
    }

    expect kept_screen() == kept
    deed = rival_deeds[rng.below(rival_deeds.size)]
    before = tab.screen()
    match deed {
      :reload => tab.reload()
      :start => start_game(tab, Meadow.all[rng.below(2)].title)
      :undo => tab.press("u")
      :move => type_keys(tab, ["n", "enter"])
    }

    if deed == :reload {
      has_kept[front] = true
    } else if deed == :start or tab.screen() != before {
      has_kept = [front == 0, front == 1]
      kept = kept_screen()
    }

    // Either way, the rival can't answer until the person comes back.
    if deed == :reload or rng.below(2) == 0 { pick_puzzle(tab, "On the Doorstep") }
    tab.hide()
  }
}

test "an old tab's rival doesn't answer for a newer game that has gone the same way" {
  set_time_limit(120s)
  tabs = [open_saved(none), open_saved(none)]
  for tab in tabs {
    pull(tab, "2", "up")
    wait(400ms)
    tab.hide()
  }

  unanswered = kept_screen()
  come_back_to(tabs[0])
  expect kept_screen() == unanswered
  come_back_to(tabs[1])
  expect kept_screen() == tabs[1].screen()
}
