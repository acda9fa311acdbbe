// Steps and questions that the page tests share. They find cells by their own arithmetic, so they
// check the picture's too.
import json
import test_tabs { BrowserTab, TestColor, becomes_true, css, open_blank_tab, wait }
import ./rules/contest { Contest }

// Opens the page as if this had been saved. By default it's a new game between two people.
pub fn open_page(contest: Contest = Contest {}) -> BrowserTab { open_saved(json.encode(contest)) }

pub fn open_saved(text: Str?) -> BrowserTab {
  tab = open_blank_tab()
  tab.store(:local, "contest", text)
  tab.visit("/")
  tab.set_frame_rate(5)
  wait(400ms)
  tab
}

fn game_keys(tab: BrowserTab) -> List<Text> {
  tab.stored_keys(:unsent).filter(key => key.starts_with("game/"))
}

// Leaves this as the only saved game, in the way that earlier versions of the page saved one.
pub fn store_game(tab: BrowserTab, text: Str?) {
  for key in game_keys(tab) { tab.store(:unsent, key, none) }
  tab.store(:local, "contest", text)
}

// The saved game, of which every copy has to be the same.
pub fn stored_game(tab: BrowserTab) -> Text? {
  text = tab.stored(:local, "contest")
  expect game_keys(tab).size <= 1 and game_keys(tab).all(key => tab.stored(:unsent, key) == text)
  text
}

// Where a point in the meadow's cells is on a wide canvas, in pixels.
pub fn pixel_of(tab: BrowserTab, x: F64, y: F64) -> (F64, F64) {
  canvas = tab.bounding_box(css("canvas"))
  cell = canvas.width / 17.0
  ((x + 3.0) * cell, canvas.height / 2.0 + (y - 4.0) * cell)
}

pub fn color_of(tab: BrowserTab, x: F64, y: F64) -> TestColor {
  (across, down) = pixel_of(tab, x, y)
  tab.color_at(css("canvas"), across, down)
}

// The crumb's top, its pores, or a blend of the two.
fn is_dough(color: TestColor) -> Bool {
  0xe3 <= color.r <= 0xf6 and 0xb4 <= color.g <= 0xd5 and 0x63 <= color.b <= 0x8d
}

// The cells in columns 1 to 10 of these rows, with a # for each that's painted as the crumb.
pub fn crumb_map(tab: BrowserTab, top: Int, bottom: Int) -> List<Text> {
  var rows = List<Text>()
  for y in top..=bottom {
    var row = ""
    for x in 1..=10 {
      color = color_of(tab, F64(x) + 0.25, F64(y) - 0.31)
      row.add(if is_dough(color) { "#" } else { "." })
    }

    rows.push(row)
  }

  rows
}

pub fn point(tab: BrowserTab, x: F64, y: F64) {
  (across, down) = pixel_of(tab, x, y)
  tab.point_at(css("canvas"), across, down)
}

pub fn click(tab: BrowserTab, x: F64, y: F64) {
  point(tab, x, y)
  tab.pointer_down()
  tab.pointer_up()
}

pub fn tap(tab: BrowserTab, x: F64, y: F64) {
  (across, down) = pixel_of(tab, x, y)
  tab.finger_down(css("canvas"), across, down)
  tab.finger_up()
}

// Starts a game on the meadow of this title, against the same rival as the last.
pub fn start_game(tab: BrowserTab, title: Str) {
  for label in ["New game", title, "Start"] { tab.click(label) }
}

pub fn pick_puzzle(tab: BrowserTab, title: Str) {
  tab.click("Puzzles")
  tab.click(css(".puzzles button", showing: title))
}

pub fn type_keys(tab: BrowserTab, names: [Str]) {
  for name in names { tab.press(name) }
}

// Picks a hauler and a way to pull by their keys, which only shows the move.
pub fn try_move(tab: BrowserTab, hauler: Str, way: Str) { type_keys(tab, [hauler, way]) }

// The same, and then heaves.
pub fn pull(tab: BrowserTab, hauler: Str, way: Str) { type_keys(tab, [hauler, way, "enter"]) }

// Makes each move of a puzzle of this length as Hint shows it.
pub fn follow_hints(tab: BrowserTab, moves: Int) {
  for number in 1..=moves {
    expect comes_to(tab, "Move {number} of {moves}")
    tab.press("h")
    expect comes_to(tab, "Heave to confirm")
    tab.press("enter")
  }
}

// Long enough for one heave to play out.
pub fn settle() { wait(2s) }

// Waits until the game is over, or is waiting for a person's move.
pub fn come_to_rest(tab: BrowserTab) {
  expect becomes_true(10s, () => tab.count(css(".ending")) == 1 or tab.is_enabled("Hint"))
}

pub fn comes_to(tab: BrowserTab, text: Str) -> Bool {
  becomes_true(10s, () => tab.is_visible(text))
}

pub fn gets_your_turn_in(tab: BrowserTab, round: Int) -> Bool {
  becomes_true(
    10s,
    () => tab.is_visible("Round {round} of 15") and tab.is_visible("Your turn, Bluebell"),
  )
}

// The sentence under the panel's heading, which is where a preview is told.
pub fn advice(tab: BrowserTab) -> Text { tab.texts(css(".prompt [role=status] p"))[0] }

pub fn score(tab: BrowserTab) -> Text { tab.texts(css(".share b")).join(" to ") }

// The total pull across, the total pull up or down, and the total twist.
pub fn totals(tab: BrowserTab) -> List<Text> { tab.texts(css(".amount")) }

// The first move of a game on Picnic Lawn, made by mouse.
pub fn pull_up_with_wren(tab: BrowserTab) {
  tab.click("Wren")
  click(tab, 3.0, 2.4)
}

// While New game is open, this is each meadow that has a ribbon, followed by what that says.
pub fn ribbons_shown(tab: BrowserTab) -> List<Text> {
  tab.texts(css(".choice:has(.ribbon) :is(b, .ribbon)"))
}

// Each hauler's row in the sums.
pub fn rows(tab: BrowserTab) -> List<Text> { tab.texts(css(".shares tbody tr")) }
