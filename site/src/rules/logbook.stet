// Counts each challenge's launches. The plane on the bench isn't kept here, so refolding it can't
// cost anything.
import json { Json }
import ./challenges { Challenge }
import ./launch { Launch, stars }

pub const launches_allowed = 5

pub type Logbook {
  rounds: Map<Text, List<Launch>> = Map(),
  // How many of a challenge's launches had been made when its first hint was asked for.
  asked_after: Map<Text, Int> = Map(),
}
  // No challenge ever has more than five launches.
  claim every _, launches in @rounds { launches.size <= 5 }

pub Logbook is Json

pub fn Logbook.new() -> Logbook { Logbook {} }

pub fn Logbook.launches(self, challenge: Challenge) -> List<Launch> {
  claim result.size <= 5

  @rounds.get(challenge.name) else []
}

pub fn Logbook.launches_left(self, challenge: Challenge) -> Int {
  claim result == 5 - @launches(challenge).size

  launches_allowed - @launches(challenge).size
}

// Whether the launch at this index is made after a hint was asked for. It may be still to come.
pub fn Logbook.is_helped(self, challenge: Challenge, index: Int) -> Bool {
  @asked_after.get(challenge.name) is some(count) and index >= count
}

pub fn Logbook.is_won_without_help(self, challenge: Challenge) -> Bool {
  claim result == any index, launch in @launches(challenge) {
    not @is_helped(challenge, index) and stars(launch.flight(challenge), challenge) > 0
  }

  for index, launch in @launches(challenge) {
    if not @is_helped(challenge, index) and stars(launch.flight(challenge), challenge) > 0 {
      return true
    }
  }

  false
}

// Returns false if the challenge has had its five launches.
pub fn Logbook.record(edit self, challenge: Challenge, launch: Launch) -> Bool {
  // Each of the first five is allowed, whatever the plane and however the others went.
  claim result == ((old self).launches(challenge).size < 5)
  claim if result {
    @launches(challenge) == (old self).launches(challenge) + [launch]
  } else {
    identical(self, old self)
  }

  claim every other: Challenge {
    other == challenge or @launches(other) == (old self).launches(other)
  }

  // No launch gains or loses its mark.
  claim every each: Challenge {
    every index in 0..5 { @is_helped(each, index) == (old self).is_helped(each, index) }
  }

  if @launches_left(challenge) == 0 { return false }
  @rounds[challenge.name] = @launches(challenge) + [launch]
  true
}

// Notes a request for a hint. `seen` is the page as the player saw it. If another tab has changed
// that, the hint would be about some other state of play, and this returns false.
pub fn Logbook.ask_for_hint(edit self, challenge: Challenge, seen: [Launch]) -> Bool {
  claim result == ((old self).launches(challenge) == seen)

  // Asking neither spends a launch nor returns one.
  claim every each: Challenge { @launches(each) == (old self).launches(each) }

  // Every launch that's still to come in this set is marked, and no other's mark changes.
  claim every each: Challenge {
    every index in 0..5 {
      if result and each == challenge and index >= seen.size {
        @is_helped(each, index)
      } else {
        @is_helped(each, index) == (old self).is_helped(each, index)
      }
    }
  }

  if @launches(challenge) != seen { return false }
  if not @is_helped(challenge, seen.size) { @asked_after[challenge.name] = seen.size }
  true
}

// Tears out a finished challenge's page, stars and all. One that's under way has to be played out,
// so this can't be used to take back a bad launch. `given_up` is the page as the player saw it,
// since another tab may have filled a new one.
pub fn Logbook.start_over(edit self, challenge: Challenge, given_up: [Launch]) {
  // No launch is ever lost unless the player gave it up.
  claim every each: Challenge {
    every launch in (old self).launches(each) {
      @launches(each).has(launch) or (each == challenge and given_up.has(launch))
    }
  }

  claim if (old self).launches(challenge) == given_up and given_up.size == 5 {
    @launches(challenge).is_empty() and every index in 0..5 { not @is_helped(challenge, index) }
  } else {
    identical(self, old self)
  }

  claim every other: Challenge {
    other == challenge or @launches(other) == (old self).launches(other)
  }

  claim every other: Challenge {
    every index in 0..5 {
      other == challenge or @is_helped(other, index) == (old self).is_helped(other, index)
    }
  }

  if @launches_left(challenge) == 0 and @launches(challenge) == given_up {
    @rounds[challenge.name] = []
    _ = @asked_after.swap_remove(challenge.name)
  }
}
