// Once a save has failed, a `storage.slot` keeps its own value whatever other tabs save, until it's
// next `set`. So each of the page's slots has a follower, which gives that value up for theirs.
import json { Json }
import storage

pub helper follower<T: Json + Copy + Owned>(slot: storage.slot<T>, key: Str, on.outside_change) {
  live watch = storage.watch(key, on.outside_change: catch_up())

  // While the slot has something unsaved, any other text under its key is another tab's.
  var last_text: Text? = none

  task note_failure {
    run while slot.has_failed

    @last_text = Storage.get(:local, key)
  }

  // Text that has been cleared or can't be read is no tab's save, so nothing is given up for it.
  pub fn catch_up() {
    if not slot.has_failed { return }
    text = Storage.get(:local, key) else return
    if text == @last_text { return }
    saved = json.try_decode<T>(text) else return
    @last_text = text
    write_back(slot, saved)
    on.outside_change()
  }
}

// This is what's saved already, so it needs no room. It stands apart for app.stet's claim to name.
fn write_back<T: Json + Copy + Owned>(slot: storage.slot<T>, saved: T) { slot.set(saved) }
