// The part of the browser's storage that outlasts a crash, where the game, the ribbons and the
// marks all go. A browser that's killed can lose its latest saves. Those that were made here are
// put back a moment after the page next opens, and `storage.watch` hears that as it does another
// tab's save.
import page
import storage

const area = page.StorageArea.unsent

pub fn keys(prefix: Str) -> List<Text> { Storage.keys(area).filter(key => key.starts_with(prefix)) }

pub fn get(key: Str) -> Text? { Storage.get(area, key) }

// Returns false if the browser refused.
pub fn set(key: Str, text: Str) -> Bool { Storage.set(area, key, text) }

pub fn remove(key: Str) { _ = Storage.set(area, key, none) }

// The names of the prizes of one kind that the player has earned. Each has a key of its own, which
// is only ever added, so neither another tab's save nor one that's put back can undo it. `text` is
// what's stored under each key, and is never read.
pub helper prizes(prefix: Str, text: Str) {
  var earned = keys(prefix)
  live outside_saves = storage.watch(prefix, on.outside_change: @earned = keys(prefix))

  pub fn has(name: Str) -> Bool { @earned.has("{prefix}{name}") }

  // Returns false if the browser refused.
  pub fn add(name: Str) -> Bool {
    is_saved = set("{prefix}{name}", text)
    @earned = keys(prefix)
    is_saved
  }
}
