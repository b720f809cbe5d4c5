// The logbook that's kept in the browser. The three public functions are the only ways to change
// it, and app.stet's claims say who may call them.
import ./other_tabs { shared_value }
import ./playback
import ./rules/challenges { Challenge }
import ./rules/launch { Launch }
import ./rules/logbook { Logbook }

live saved = shared_value("logbook", Logbook(), on.outside_change: playback.show_latest())

pub live value = @saved.value
pub live is_unreadable = @saved.is_unreadable

// Returns false if the challenge has had its five launches, even in a tab that this one hasn't yet
// heard from.
pub fn record(challenge: Challenge, launch: Launch) -> Bool {
  @saved.change(it => it.record(challenge, launch))
}

// Returns false if the challenge's launches are no longer those that the player saw.
pub fn ask_for_hint(challenge: Challenge, seen: [Launch]) -> Bool {
  @saved.change(it => it.ask_for_hint(challenge, seen))
}

pub fn start_over(challenge: Challenge, given_up: [Launch]) {
  @saved.change(it => it.start_over(challenge, given_up))
}
