// Tells the story of a flight's speed, as notes in the order that things happened.
import ./flight { Flight, Losses, seconds_at }
import ./trace { Cause, Stretch, is_fall, is_past_limit, slowdowns, stalls, steepest_angle }

// A cause that took or gave less speed than this would print as 0.0.
const least_share = 0.05

// Slowdowns are numbered, so that they can be found in the hall and on the chart.
pub type Topic = slowdown(number: Int) | stall

pub data Note { topic: Topic, stretch: Stretch, headline: Text, detail: Text }

pub fn Note.times(self) -> Text {
  "{seconds_at(@stretch.first).to_fixed(2)}–{seconds_at(@stretch.last).to_fixed(2)} s"
}

pub fn notes(flight: Flight) -> List<Note> {
  // Every mark on the page comes from these, so the rule on stalls has to hold here.
  claim every note in result {
    0 <= note.stretch.first <= note.stretch.last < flight.samples.size
      and if note.topic is :stall {
        every step in note.stretch.first..=note.stretch.last { is_past_limit(flight, step) }
      }
  }

  claim every step in 0..flight.samples.size {
    if is_past_limit(flight, step) {
      any note in result {
        note.topic is :stall and note.stretch.first <= step <= note.stretch.last
      }
    }
  }

  // So does the rule on slowdowns: nothing but a fall is called one, and every fall is noted.
  claim every note in result {
    if note.topic is :slowdown(_) {
      is_fall(flight.speeds(), note.stretch.first, note.stretch.last)
    }
  }

  claim every first in 0..flight.samples.size {
    every last in 0..flight.samples.size {
      if is_fall(flight.speeds(), first, last) {
        any note in result {
          note.topic is :slowdown(_) and note.stretch.first <= first and last <= note.stretch.last
        }
      }
    }
  }

  var found = stalls(flight).map(stall => stall_note(flight, stall))
  for index, slowdown in slowdowns(flight) {
    stretch = slowdown.stretch
    (before, after) = (flight.samples[stretch.first].speed(), flight.samples[stretch.last].speed())
    cause = slowdown.main_cause().label
    found.push(Note {
      topic: :slowdown(index + 1),
      stretch,
      headline: "{before.to_fixed(1)} → {after.to_fixed(1)} m/s, mainly from {cause}",
      detail: breakdown(slowdown.losses),
    })
  }

  found.sorted_by(note => note.stretch.first)
}

fn stall_note(flight: Flight, stall: Stretch) -> Note {
  // This is rounded up, so that a narrow stall doesn't read as being at the limit.
  steepest = steepest_angle(flight, stall).ceil().to_fixed(0)
  limit = flight.airframe.limiting_angle.to_fixed(0)
  Note {
    topic: :stall,
    stretch: stall,
    headline: "Stalled, {flight.samples[stall.first].position.x.to_fixed(1)} m along the hall",
    detail: "The wing met the air at up to {steepest}°, past its limit of {limit}°.",
  }
}

fn breakdown(losses: Losses) -> Text {
  causes = Cause.all.sorted_by(cause => -cause.share_of(losses))
  taken = causes
    .filter(cause => cause.share_of(losses) >= least_share)
    .map(cause => "{cause.share_of(losses).to_fixed(1)} to {cause.label}")
  var text = "Lost {taken.join(", ")}."
  if losses.climb <= -least_share { text += " Sinking gave back {(-losses.climb).to_fixed(1)}." }
  if losses.wind <= -least_share {
    text += " Moving air gave back {(-losses.wind).to_fixed(1)}."
  }

  text
}

expect breakdown(Losses { climb: 0.8, drag: 1.24, stall: 0.01, wind: -0.3 })
  == "Lost 1.2 to drag, 0.8 to climbing. Moving air gave back 0.3."

expect breakdown(Losses { climb: -2.0, drag: 0.5, stall: 1.0, wind: 1.5 })
  == "Lost 1.5 to moving air, 1.0 to stalled drag, 0.5 to drag. Sinking gave back 2.0."
