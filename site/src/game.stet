// The open challenge's launches, and the flight that's on show.
import ./playback
import ./rules/challenges { Challenge }
import ./rules/launch { Launch, stars }
import ./rules/notes { notes }
import ./saved_logbook
import ./stance
import ./workbench

pub live launches = saved_logbook.value.launches(stance.challenge)
pub live launches_left = saved_logbook.value.launches_left(stance.challenge)
pub live can_launch = @launches_left > 0 and not playback.is_airborne

pub live flights = @launches.map(launch => launch.flight(stance.challenge))
pub live shown_index = playback.chosen_index else (@launches.size - 1)
pub live last_step = (@flights.get(@shown_index)?.samples.size else 1) - 1
pub live step = min(playback.chosen_step else @last_step, @last_step)

// While a flight plays, its trace only goes as far as the plane has.
pub live known_step = if playback.is_playing { @step } else { @last_step }
pub live shown_notes = @flights.get(@shown_index).map(notes) else []
pub live known_notes = @shown_notes.filter(note => note.stretch.last <= @known_step)

// Each challenge's best result among its launches that have come down.
pub live scores = Challenge.all.map(each => {
  all = saved_logbook.value.launches(each)
  count = if playback.is_airborne and each == stance.challenge {
    max(all.size - 1, 0)
  } else {
    all.size
  }

  all[..count].map(launch => stars(launch.flight(each), each)).max() else 0
})

pub fn launch() {
  claim if old @can_launch { saved_logbook.record called }

  if not @can_launch { return }
  made = Launch { design: workbench.design, throw: stance.throw }
  is_logged = saved_logbook.record(stance.challenge, made)
  playback.show_latest()

  // Another tab may have used the last launch, before this one heard of it.
  if is_logged { playback.take_off(@last_step) }
}

pub fn start_over(finished: Challenge, given_up: [Launch]) {
  saved_logbook.start_over(finished, given_up)
  playback.show_latest()
}

// Sets up an earlier launch again, to change it or to repeat it.
pub fn reuse(index: Int) {
  earlier = @launches.get(index) else return
  set_up(earlier)
}

pub fn set_up(next: Launch) {
  workbench.replace(next.design)
  stance.aim(next.throw)
}

pub fn replay() {
  if not @launches.is_empty() { playback.replay(@last_step) }
}
