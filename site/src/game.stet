// The open challenge's launches, and what the player can do about them.
import ./gestures
import ./playback
import ./rules/challenges { Challenge }
import ./rules/flight { Flight }
import ./rules/launch { Launch, stars }
import ./saved_logbook
import ./stance
import ./workbench

// A launch that has been made at the open challenge, and what came of it.
pub data Attempt { key index: Int, launch: Launch, flight: Flight, stars: Int }

// The page counts launches from 1.
pub fn Attempt.number(self) -> Int { @index + 1 }

pub live launches = saved_logbook.value.launches(stance.challenge)
pub live launches_left = saved_logbook.value.launches_left(stance.challenge)
pub live can_launch = @launches_left > 0 and not playback.is_airborne

pub live attempts = List.filled_by(@launches.size, index => {
  launch = @launches[index]
  flight = launch.flight(stance.challenge)
  Attempt { index, launch, stars: stars(flight, stance.challenge), flight }
})

// A challenge's launches, but for one that's still in the air.
pub fn launches_down(challenge: Challenge) -> List<Launch> {
  all = saved_logbook.value.launches(challenge)
  is_one_up = playback.is_airborne and challenge == stance.challenge
  all[..if is_one_up { max(all.size - 1, 0) } else { all.size }]
}

pub fn launch() {
  claim if old @can_launch { saved_logbook.record called }

  if not @can_launch { return }
  made = Launch { design: workbench.design, throw: stance.throw }
  is_logged = saved_logbook.record(stance.challenge, made)
  playback.show_latest()

  // Another tab may have used the last launch, before this one heard of it.
  if is_logged {
    playback.take_off(@attempts[@attempts.size - 1].flight.last_step())
  }
}

pub fn start_over(finished: Challenge, given_up: [Launch]) {
  saved_logbook.start_over(finished, given_up)
  playback.show_latest()
}

// Sets up an earlier launch again, to change it or to repeat it.
pub fn reuse(index: Int) {
  earlier = @launches.get(index) else return
  set_up(earlier)
}

pub fn set_up(next: Launch) {
  workbench.replace(next.design)
  gestures.aim(next.throw)
}
