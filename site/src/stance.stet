// The challenge that's open, and the aim.
import json { Json }
import ./other_tabs { shared_value }
import ./playback
import ./rules/challenges { Challenge }
import ./rules/flight { Throw }

data Stance { challenge: Challenge = :poetry, throw: Throw = Throw { angle: 45, speed: 40 } }
Stance is Json

live saved = shared_value("stance", Stance {}, on.outside_change: playback.show_latest())

pub live challenge = @saved.value.challenge
pub live throw = @saved.value.throw

pub fn open(next: Challenge) {
  if next == @challenge { return }
  save(Stance { challenge: next, throw: @throw })
  playback.show_latest()
}

pub fn aim(next: Throw) { save(Stance { challenge: @challenge, throw: next }) }

// app.stet's claim on who may save excuses all that a listed function calls. So it lists this,
// which calls nothing else, and not `open` and `aim`.
fn save(next: Stance) { @saved.set(next) }
