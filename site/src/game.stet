// The challenge that's open, its launches, and the flight that's on show.
import json { Json }
import ./gestures
import ./other_tabs { shared_value }
import ./rules/challenges { Challenge }
import ./rules/flight { Flight, Throw, steps_a_second }
import ./rules/launch { Launch, stars }
import ./rules/notes { notes }
import ./saved_logbook
import ./workbench

// Flights play a little slowly, so that the eye can follow a stall.
const playback_rate = 0.8

data Stance { challenge: Challenge = :poetry, throw: Throw = Throw { angle: 45, speed: 40 } }
Stance is Json

live stance = shared_value("stance", Stance {}, on.outside_change: show_latest())

pub live challenge = @stance.value.challenge
pub live throw = @stance.value.throw

// A launch is logged as it leaves the hand, so that a reload can't win it back. But its result is
// kept off the page while this is true.
pub var is_airborne = false

// The launch that the player asked to see, and the step of it. Otherwise it's the latest, at its
// end.
var chosen_index: Int? = none
var chosen_step: Int? = none

pub live launches = saved_logbook.value.launches(@challenge)
pub live launches_left = saved_logbook.value.launches_left(@challenge)
pub live can_launch = @launches_left > 0 and not @is_airborne

pub live flights = @launches.map(launch => launch.flight(@challenge))
pub live shown_index = @chosen_index else (@launches.size - 1)
pub live last_step = (@flights.get(@shown_index)?.samples.size else 1) - 1
pub live step = min(@chosen_step else @last_step, @last_step)

// While a flight plays, its trace only goes as far as the plane has.
pub live known_step = if play.running { @step } else { @last_step }
pub live shown_notes = @flights.get(@shown_index).map(notes) else []
pub live known_notes = @shown_notes.filter(note => note.stretch.last <= @known_step)

// Each challenge's best result among its launches that have come down.
pub live scores = Challenge.all.map(each => {
  all = saved_logbook.value.launches(each)
  count = if @is_airborne and each == @challenge { max(all.size - 1, 0) } else { all.size }
  all[..count].map(launch => stars(launch.flight(each), each)).max() else 0
})

pub fn open(next: Challenge) {
  if next == @challenge { return }
  set_stance(Stance { challenge: next, throw: @throw })
  show_latest()
}

pub fn aim(next: Throw) {
  if not gestures.is_taken_over { set_stance(Stance { challenge: @challenge, throw: next }) }
}

// Every save of the stance comes through here, so that app.stet's claim can excuse this alone.
fn set_stance(next: Stance) { @stance.set(next) }

pub fn launch() {
  claim if old @can_launch { saved_logbook.record called }

  if not @can_launch { return }
  made = Launch { design: workbench.design, throw: @throw }
  is_logged = saved_logbook.record(@challenge, made)
  show_latest()

  // Another tab may have used the last launch, before this one heard of it.
  if is_logged { take_off() }
}

fn take_off() {
  @is_airborne = true
  Window.scroll_into_view("atrium")
  play()
}

pub fn start_over(finished: Challenge, given_up: [Launch]) {
  saved_logbook.start_over(finished, given_up)
  show_latest()
}

pub fn show(index: Int) {
  if @is_airborne { return }
  show_latest()
  @chosen_index = index
  Window.scroll_into_view("atrium")
}

// Sets up an earlier launch again, to change it or to repeat it.
pub fn reuse(index: Int) {
  earlier = @launches.get(index) else return
  set_up(earlier)
}

pub fn set_up(next: Launch) {
  workbench.replace(next.design)
  aim(next.throw)
}

pub fn replay() {
  if @is_airborne or @launches.is_empty() { return }
  Window.scroll_into_view("atrium")
  play()
}

pub fn scrub_to(step: Int) {
  if @is_airborne { return }
  play.stop()
  @chosen_step = step
}

pub fn show_latest() {
  play.stop()
  @is_airborne = false
  @chosen_index = none
  @chosen_step = none
}

action play() {
  restart if running

  @chosen_step = 0
  var seconds = 0.0, last_frame = await Window.next_frame()
  while @step < @last_step {
    now = await Window.next_frame()

    // A hidden tab gets no frames, so a long gap counts as a short one.
    seconds += min(now - last_frame, 250.0) / 1000.0 * playback_rate
    last_frame = now
    @chosen_step = (seconds * F64(steps_a_second)).to_int_clamped(0, @last_step)
  }

  @chosen_step = none
  @is_airborne = false
}
