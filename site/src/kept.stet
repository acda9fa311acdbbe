// The one game that the browser keeps, which is the one that a person last changed in any tab.
//
// Each of a person's changes is saved under a key of its own, which says when it was made, and the
// newest counts. A rival's answer goes under the key of the move that it answers, so it can never
// take the place of a later game. Nor can a save that comes back after a crash.
import json
import page
import storage
import ./rules/contest { Contest }

pub const prefix = "game/"

// What a crash takes from here is put back a moment after the page opens.
const area = page.StorageArea.unsent

// `changed_at` is in milliseconds.
data Save { changed_at: Int, contest: Contest }

// Earlier versions of the page keep the game here alone. It also says so if the browser is full.
live plain_copy = storage.slot("contest", Contest { rival: :dozy })

// The game as this tab last read or saved it.
var ours = current()

var opened_at = Clock.now().ms()
var is_changed_here = false

pub live contest = @ours.contest

fn keys() -> List<Text> { Storage.keys(area).filter(key => key.starts_with(prefix)) }
fn key_of(save: Save) -> Text { "{prefix}{save.changed_at}" }

fn read(key: Str) -> Save? {
  changed_at = try key.strip_prefix(prefix)?.to_int()
  Save { changed_at, contest: try json.try_decode<Contest>(try Storage.get(area, key)) }
}

fn newest() -> Save? {
  keys().filter_map(key => read(key)).max_by(save => save.changed_at)
}

fn current() -> Save {
  newest() else Save { changed_at: 0, contest: @plain_copy.value }
}

fn write(save: Save) {
  @ours = save
  _ = Storage.set(area, key_of(save), json.encode(save.contest))
  @plain_copy.set(save.contest)
}

// A person has moved, taken a move back or started a game.
pub fn replace_with(contest: Contest) {
  @is_changed_here = true
  write(Save { changed_at: Clock.now().ms(), contest })
  for key in keys().filter(key => key != key_of(@ours)) { _ = Storage.set(area, key, none) }
}

// The rival has answered, in a game that may no longer be the kept one.
pub fn add_answer(answered: Contest) {
  if current() == @ours { write(Save { ..@ours, contest: answered }) }
}

// The game that this tab should have opened with, if that has only just turned up. One that a
// person has changed since then is another tab's own.
pub fn take_recovered() -> Contest? {
  save = try newest()
  is_changed_since = @opened_at <= save.changed_at <= Clock.now().ms()
  if @is_changed_here or is_changed_since or save == @ours { return none }
  @ours = save
  save.contest
}
