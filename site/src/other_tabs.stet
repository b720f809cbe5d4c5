// Keeps a saved value the same in every tab. A `storage.slot` only does that until a save fails,
// and then keeps its own value whatever other tabs save, until it's next `set`.
import json { Json }
import storage

// A value that's saved under `key`. What this tab couldn't save is given up once another tab saves
// there. The compiler can't follow a key through here, so app.tests holds each to its name.
pub helper shared_value<T: Json + Copy + Owned>(key: Str, default: T, on.outside_change) {
  live slot = storage.slot(key, default, on.outside_change: on.outside_change())
  live watch = storage.watch(key, on.outside_change: catch_up())

  pub live value = @slot.value

  // This ends at the first change, even if that can't be saved over the unreadable text.
  pub live is_unreadable = @slot.is_unreadable and @slot.found is none

  pub fn set(next: T) { @slot.set(next) }

  // Changes the newest value, even one that this tab hasn't yet heard of.
  pub fn change<R: Owned>(make_change: pure fn(edit T) -> R) -> R {
    catch_up()
    answer = @slot.change(make_change)

    // After a failed save, `change` won't write over text that has been cleared or spoiled since.
    if @slot.has_failed { @slot.set(copy @slot.value) }
    answer
  }

  // While the slot has something unsaved, any other text under its key is another tab's.
  var last_text: Text? = none

  task note_failure {
    run while @slot.has_failed

    @last_text = stored_text()
  }

  fn stored_text() -> Text? { Storage.get(:local, key) }

  // Text that has been cleared or can't be read is no tab's save, so nothing is given up for it.
  fn catch_up() {
    if not @slot.has_failed { return }
    text = stored_text() else return
    if text == @last_text or not write_back(@slot, text) { return }
    @last_text = text
    on.outside_change()
  }
}

// Has a slot take up text that's saved already, and so needs no room. Returns false if it can't be
// read. This stands apart for app.stet's claims, which let it have only what `stored_text` gave.
fn write_back<T: Json + Copy + Owned>(slot: storage.slot<T>, text: Str) -> Bool {
  saved = json.try_decode<T>(text) else return false
  slot.set(saved)
  true
}
