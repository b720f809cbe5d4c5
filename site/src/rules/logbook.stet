// Counts each challenge's launches. The plane on the bench isn't kept here, so refolding it can't
// cost anything.
import json { Json }
import ./challenges { Challenge }
import ./launch { Launch }

pub const launches_allowed = 5

pub type Logbook { rounds: Map<Text, List<Launch>> = Map() }
  // No challenge ever has more than five launches.
  claim every _, launches in @rounds { launches.size <= 5 }

pub Logbook is Json

pub fn Logbook.new() -> Logbook { Logbook {} }

pub fn Logbook.launches(self, challenge: Challenge) -> List<Launch> {
  claim result.size <= 5

  @rounds.get(challenge.name) else []
}

pub fn Logbook.launches_left(self, challenge: Challenge) -> Int {
  claim result == 5 - @launches(challenge).size

  launches_allowed - @launches(challenge).size
}

// Returns false if the challenge has had its five launches.
pub fn Logbook.record(edit self, challenge: Challenge, launch: Launch) -> Bool {
  // Each of the first five is allowed, whatever the plane and however the others went.
  claim result == ((old self).launches(challenge).size < 5)
  claim if result {
    @launches(challenge) == (old self).launches(challenge) + [launch]
  } else {
    identical(self, old self)
  }

  claim every other: Challenge {
    other == challenge or @launches(other) == (old self).launches(other)
  }

  if @launches_left(challenge) == 0 { return false }
  @rounds[challenge.name] = @launches(challenge) + [launch]
  true
}

// Tears out a finished challenge's page, stars and all. One that's under way has to be played out,
// so this can't be used to take back a bad launch. `given_up` is the page as the player saw it,
// since another tab may have filled a new one.
pub fn Logbook.start_over(edit self, challenge: Challenge, given_up: [Launch]) {
  // No launch is ever lost unless the player gave it up.
  claim every each: Challenge {
    every launch in (old self).launches(each) {
      @launches(each).has(launch) or (each == challenge and given_up.has(launch))
    }
  }

  claim if (old self).launches(challenge) == given_up and given_up.size == 5 {
    @launches(challenge).is_empty()
  } else {
    identical(self, old self)
  }

  claim every other: Challenge {
    other == challenge or @launches(other) == (old self).launches(other)
  }

  if @launches_left(challenge) == 0 and @launches(challenge) == given_up {
    @rounds[challenge.name] = []
  }
}
