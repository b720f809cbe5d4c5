// Which launch the player has asked to see, and how far its flight has played.
import ./rules/flight { steps_a_second }

// Flights play a little slowly, so that the eye can follow a stall.
const playback_rate = 0.8

// A launch is logged as it leaves the hand, so that a reload can't win it back. But its result is
// kept off the page while this is true.
pub var is_airborne = false

// While these are none, the latest launch is on show, at its end.
pub var chosen_index: Int? = none
pub var chosen_step: Int? = none

pub live is_playing = play.running

pub fn take_off(last_step: Int) {
  @is_airborne = true
  Window.scroll_into_view("atrium")
  play(last_step)
}

pub fn replay(last_step: Int) {
  if @is_airborne { return }
  Window.scroll_into_view("atrium")
  play(last_step)
}

pub fn show(index: Int) {
  if @is_airborne { return }
  show_latest()
  @chosen_index = index
  Window.scroll_into_view("atrium")
}

pub fn scrub_to(step: Int) {
  if @is_airborne { return }
  play.stop()
  @chosen_step = step
}

// Whatever changes the open challenge or its launches calls this, so that nothing that was chosen
// or is playing outlasts its flight.
pub fn show_latest() {
  play.stop()
  @is_airborne = false
  @chosen_index = none
  @chosen_step = none
}

action play(last_step: Int) {
  restart if running

  @chosen_step = 0
  var seconds = 0.0, last_frame = await Window.next_frame()
  while @chosen_step is some(step) and step < last_step {
    now = await Window.next_frame()

    // A hidden tab gets no frames, so a long gap counts as a short one.
    seconds += min(now - last_frame, 250.0) / 1000.0 * playback_rate
    last_frame = now
    @chosen_step = (seconds * F64(steps_a_second)).to_int_clamped(0, last_step)
  }

  @chosen_step = none
  @is_airborne = false
}
