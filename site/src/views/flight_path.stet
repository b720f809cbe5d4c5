// The flights, as they're drawn in the hall.
import ../game
import ../hints
import ../on_show
import ../rules/flight { Flight }
import ../rules/plane { Design, Shape }
import ../rules/trace { Stretch }
import ../rules/vector { Vector }
import ./drawing { in_hall, moved_to, points, steps_along }
import ./paper_plane { PaperPlane }

fn line(flight: Flight, stretch: Stretch) -> Text {
  points(steps_along(stretch).map(step => in_hall(flight.place(step))))
}

fn whole_line(flight: Flight) -> Text {
  line(flight, Stretch { first: 0, last: flight.last_step() })
}

// A landing's stars hang above the plane, and clear of the walls.
pub fn stars_place(flight: Flight) -> Vector {
  end = in_hall(flight.end())
  Vector { x: end.x.clamp(30.0, 1370.0), y: end.y - 95.0 }
}

pub view FlightPaths() {
  for attempt in game.attempts {
    if not on_show.has_index(attempt.index) { <OtherFlight flight={attempt.flight}/> }
  }
  if hints.preview is some(flight) {
    <polyline class="preview" points={whole_line(flight)}/>
  }
  if on_show.attempt is some(attempt) {
    flight = attempt.flight
    <Trail flight={flight} last={min(on_show.known_step, flight.last_step())}/>
    <FlyingPlane flight={flight} design={attempt.launch.design}/>
    if on_show.step == on_show.last_step { <Ending flight={flight} won={attempt.stars}/> }
  }
}

view OtherFlight(flight: Flight) {
  <g class="other">
    <polyline points={whole_line(flight)}/>
    <circle transform={moved_to(in_hall(flight.end()))} r="5"/>
  </g>
}

view Trail(flight: Flight, last: Int) {
  live trail = line(flight, Stretch { first: 0, last })

  <polyline class="halo" points={@trail}/>
  <polyline class="trail" points={@trail}/>
  for index, note in on_show.known_notes key index {
    if note.topic is not :slowdown(_) { continue }
    <polyline class="slowing" points={line(flight, note.stretch)}/>
  }

  // A stall is drawn as it happens, before its note is known.
  for index, note in on_show.all_notes key index {
    if note.topic is not :stall or note.stretch.first > last { continue }
    so_far = Stretch { ..note.stretch, last: min(note.stretch.last, last) }
    <polyline class="stall" points={line(flight, so_far)}/>
  }
}

// A landing throws up its stars, and a collision leaves a mark.
view Ending(flight: Flight, won: Int) {
  if won > 0 {
    <g transform={moved_to(stars_place(flight))}>
      for star in 0..won {
        <g transform="translate({(2 * star - won + 1) * 25})">
          <text class="star" style.animation-delay="{star * 140}ms">"★"</text>
        </g>
      }
    </g>
  } else if flight.contact is some(:shelf_side(_) | :banner | :wall | :roof) {
    <g transform={moved_to(in_hall(flight.end()))}>
      for ray in 0..8 {
        <path class="bump" transform="rotate({ray * 45 + 20})" d="M 30 0 H 44"/>
      }
    </g>
  }
}

view FlyingPlane(flight: Flight, design: Design) {
  live shape = Shape.of(design)
  live step = min(on_show.step, flight.last_step())

  // A plane that has come down on something lies flat on it.
  live is_resting =
    on_show.step == on_show.last_step and flight.contact is some(:floor | :shelf_top(_))

  <g class="flying">
    <PaperPlane
      shape={@shape}
      position={flight.place(@step)}
      pitch={if @is_resting { 0.0 } else { flight.samples[@step].pitch }}
    />
  </g>
}
