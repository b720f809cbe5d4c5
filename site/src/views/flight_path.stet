// The flights, as they're drawn in the hall.
import ../game
import ../rules/flight { Flight }
import ../rules/plane { Shape }
import ../rules/trace { stalls }
import ./drawing { in_hall, moved_to, points }
import ./paper_plane { PaperPlane }

// Every few steps are enough for a smooth line, but both of its ends are exact.
fn line(flight: Flight, from: Int, to: Int) -> Text {
  steps = List.filled_by((to - from) / 4 + 1, i => from + 4 * i) + [to]
  points(steps.map(step => in_hall(flight.samples[step].position)))
}

pub view FlightPaths() {
  for index, flight in game.flights key index {
    if index != game.shown_index { <OtherFlight flight={flight}/> }
  }
  if game.flights.get(game.shown_index) is some(flight) {
    <ShownFlight flight={flight} shape={Shape.of(game.launches[game.shown_index].design)}/>
  }
}

view OtherFlight(flight: Flight) {
  <g class="other">
    <polyline points={line(flight, 0, flight.samples.size - 1)}/>
    <circle transform={moved_to(in_hall(flight.last().position))} r="5"/>
  </g>
}

view ShownFlight(flight: Flight, shape: Shape) {
  live marks = stalls(flight)
  live end = flight.samples.size - 1
  live now = min(game.step, @end)
  live drawn_to = if game.play.running { @now } else { @end }
  live trail = line(flight, 0, @drawn_to)

  // A plane that has come down on something lies flat on it.
  live is_resting = @now == @end and flight.contact is some(:floor | :shelf_top(_))

  <polyline class="halo" points={@trail}/>
  <polyline class="trail" points={@trail}/>
  for stall in @marks key stall.from {
    if stall.from <= @drawn_to {
      <polyline class="stall" points={line(flight, stall.from, min(stall.to - 1, @drawn_to))}/>
    }
  }
  <g class="flying">
    <PaperPlane
      shape={shape}
      position={flight.samples[@now].position}
      pitch={if @is_resting { 0.0 } else { flight.samples[@now].pitch }}
    />
  </g>
}
