// The one game that the browser keeps, which is the one that a person last changed in any tab.
//
// Each of a person's changes is a dated save, under a key of its own that says when it was made.
// The newest dated save is the copy that counts. A rival's answer goes under the key of the move
// that it answers, so it can never take the place of a later game. Nor can a save that comes back
// after a crash.
import json
import storage
import ./lasting
import ./rules/contest { Contest }

pub const prefix = "game/"

// `changed_at` is when a person last changed the game, in milliseconds since 1970.
data Save { changed_at: Int, contest: Contest }

// The date of a game that nobody has changed in this version of the page: one that an earlier
// version saved, or the one that a first visit opens with. Every change is newer.
const undated = 0

// Earlier versions of the page keep the game in this slot alone, so it's read only if there's no
// dated save. It's still written so that those versions open the latest game, and since a slot
// tells the player if the browser refuses a save.
live old_style = storage.slot("contest", Contest { rival: :dozy })

// The game as this tab last read or saved it.
var ours = current()

var opened_at = Clock.now().ms()
var is_changed_here = false

pub live contest = @ours.contest

fn key_of(save: Save) -> Text { "{prefix}{save.changed_at}" }

fn read(key: Str) -> Save? {
  changed_at = try key.strip_prefix(prefix)?.to_int()
  Save { changed_at, contest: try json.try_decode<Contest>(try lasting.get(key)) }
}

// A crash can put back dated saves that had been replaced, so there may be several. If the clock
// was set back between two of them, this picks the one that was really made first.
fn newest() -> Save? {
  lasting.keys(prefix).filter_map(key => read(key)).max_by(save => save.changed_at)
}

fn current() -> Save {
  newest() else Save { changed_at: undated, contest: @old_style.value }
}

fn write(save: Save) {
  @ours = save
  _ = lasting.set(key_of(save), json.encode(save.contest))
  @old_style.set(save.contest)
}

// A person has moved, taken a move back or started a game. The other dated saves all go, so this
// one counts even if the clock has been set back since they were made.
pub fn replace_with(contest: Contest) {
  @is_changed_here = true
  write(Save { changed_at: Clock.now().ms(), contest })
  for key in lasting.keys(prefix).filter(key => key != key_of(@ours)) { lasting.remove(key) }
}

// The rival has answered, in a game that may no longer be the kept one.
pub fn add_answer(answered: Contest) {
  if current() == @ours { write(Save { ..@ours, contest: answered }) }
}

// A save that's dated in the future was made before the clock was set back, so it counts as old.
fn is_changed_since_opening(save: Save) -> Bool {
  @opened_at <= save.changed_at <= Clock.now().ms()
}

// The game that this tab should have opened with, if that has only just turned up. It has come back
// after a crash, or has had its rival's answer in another tab. One that a person has changed since
// this tab opened is another tab's own, and nothing takes the place of a change that was made here.
pub fn take_recovered() -> Contest? {
  save = try newest()
  if @is_changed_here or is_changed_since_opening(save) or save == @ours { return none }
  @ours = save
  save.contest
}
