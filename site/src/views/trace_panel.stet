// Explains the flight that's on show.
import icons { Icon }
import ../gestures
import ../on_show
import ../playback
import ../rules/flight { Flight, seconds_at }
import ../rules/notes { Note }
import ./chart { Chart }
import ./slider { Slider }

pub view TracePanel() {
  <section class="sheet trace" aria-label="Flight trace">
    <header>
      <h2>
        "Flight trace "
        if on_show.attempt is some(attempt) { <small>"Launch {attempt.number()}"</small> }
      </h2>
      if on_show.attempt is not none {
        <button class="small" disabled={playback.is_airborne} on.click={on_show.replay()}>
          <Icon name={icons.play}/>"Replay"
        </button>
      }
    </header>
    if on_show.attempt is some(attempt) {
      <div class="panes">
        <div><Chart flight={attempt.flight}/><Scrubber flight={attempt.flight}/></div>
        <Notes/>
      </div>
    } else {
      <p class="quiet">"After a launch, this shows where the plane lost its speed, and why."</p>
    }
  </section>
}

// The angle is rounded away from zero, so that it reads as past the limit just when it is.
fn angle_words(angle: F64) -> Text {
  tenths = (angle.abs() * 10.0 - 1e-9).ceil()
  if tenths < 1.0 { "0.0°" } else { "{(tenths / 10.0).copysign(angle).to_fixed(1)}°" }
}

view Scrubber(flight: Flight) {
  sample = flight.samples.get(on_show.step) else return
  angle = sample.wing_angle()

  <fieldset disabled={playback.is_airborne}>
    <Slider
      label="Time"
      reading="{seconds_at(on_show.step).to_fixed(2)} s"
      least={0}
      most={on_show.last_step}
      amount={on_show.step}
      on.slide={playback.scrub_to(value)}
      on.pointerdown={gestures.begin_scrub(on_show.step)}
      on.pointercancel={gestures.cancel_scrub()}
    />
  </fieldset>
  <p class="readout">
    <span>"Speed " <b>"{sample.speed().to_fixed(1)} m/s"</b></span>
    <span>"Height " <b>"{max(flight.place(on_show.step).y, 0.0).to_fixed(1)} m"</b></span>
    <span>"Wing " <b>{angle_words(angle)}</b></span>
    if flight.airframe.is_stalled(angle) { <b class="stalled">"Stalled"</b> }
  </p>
}

view Notes() {
  // While a flight plays, its notes may be still to come.
  if on_show.known_notes.is_empty() and on_show.known_step == on_show.last_step {
    <p class="quiet">"The plane never stalled, and lost no speed to speak of before it stopped."</p>
  } else {
    <ol class="notes">
      for index, note in on_show.known_notes key index { <NoteRow note={note}/> }
    </ol>
  }
}

view NoteRow(note: Note) {
  <li>
    <button
      class="plain"
      class.current={note.stretch.first <= on_show.step <= note.stretch.last}
      on.click={playback.scrub_to(note.stretch.middle())}
    >
      match note.topic {
        :slowdown(number) => <span class="mark">"{number}"</span>
        :stall => <span class="mark stall">"!"</span>
      }
      <b>{note.headline}</b>
      <span class="detail">"{note.times()}. {note.detail}"</span>
    </button>
  </li>
}
