// The logbook that's kept in the browser. Its slot is private, so the three public functions are
// the only ways to change it, and app.stet's claims say who may call them.
import storage
import ./game
import ./other_tabs
import ./rules/challenges { Challenge }
import ./rules/launch { Launch }
import ./rules/logbook { Logbook }

live slot = storage.slot("logbook", Logbook(), on.outside_change: game.show_latest())
live follower = other_tabs.follower(@slot, "logbook", on.outside_change: game.show_latest())

pub live value = @slot.value

// If a launch can't be saved, the unreadable text is still there, but the new game has begun.
pub live is_unreadable = @slot.is_unreadable and @slot.found is none

// Changes the newest logbook, even one that this tab hasn't yet heard of.
fn change<R: Owned>(make_change: pure fn(edit Logbook) -> R) -> R {
  @follower.catch_up()
  answer = @slot.change(make_change)

  // After a failed save, `change` won't write over text that has been cleared or spoiled since.
  if @slot.has_failed { @slot.set(copy @slot.value) }
  answer
}

// Returns false if the challenge has had its five launches, even in a tab that this one hasn't yet
// heard from.
pub fn record(challenge: Challenge, launch: Launch) -> Bool {
  change(it => it.record(challenge, launch))
}

// Returns false if the challenge's launches are no longer those that the player saw.
pub fn ask_for_hint(challenge: Challenge, seen: [Launch]) -> Bool {
  change(it => it.ask_for_hint(challenge, seen))
}

pub fn start_over(challenge: Challenge, given_up: [Launch]) {
  change(it => it.start_over(challenge, given_up))
}
