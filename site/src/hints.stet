// The offer of a hint, and the hint that's on show.
import ./game
import ./on_show
import ./playback
import ./rules/challenges { Challenge }
import ./rules/hint { Hint }
import ./rules/launch { Launch }
import ./saved_logbook
import ./scores
import ./stance
import ./workbench

pub live is_offered =
  3 <= game.launches.size <= 4 and not playback.is_airborne and not scores.is_open_challenge_won

// A hint lasts until any of these changes. Its request is dropped if it couldn't be saved before
// another tab saved the logbook.
data Occasion {
  challenge: Challenge,
  launches: List<Launch>,
  shown_index: Int?,
  is_requested: Bool,
}

live occasion = Occasion {
  challenge: stance.challenge,
  launches: game.launches,
  shown_index: on_show.attempt?.index,
  is_requested: saved_logbook.value.is_helped(stance.challenge, game.launches.size),
}

var given: (Occasion, Hint)? = none

pub live shown = if @given is some((asked_on, hint)) and asked_on == @occasion {
  some(hint)
} else {
  none
}

// The flight of the suggestion that the bench and the aim match, if there is one.
live ready = Launch { design: workbench.design, throw: stance.throw }

pub live preview = if @shown is some(hint) and hint.suggestions().has(@ready) {
  some(@ready.flight(stance.challenge))
} else {
  none
}

// Going back to the launch that a hint was about doesn't bring it back.
task forget {
  run while @given is not none and @shown is none

  @given = none
}

pub fn ask() {
  // The request is logged first, so that no hint is seen without it.
  if @is_offered and saved_logbook.ask_for_hint(stance.challenge, copy game.launches) { give() }
}

fn give() {
  attempt = on_show.attempt else panic("a hint is only given about a launch")
  @given = (@occasion, Hint.of(attempt.launch, stance.challenge))
  Window.scroll_into_view("hint")
}
