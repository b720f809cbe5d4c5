// One launch, and how it scored.
import ./airframe { Airframe }
import ./challenges { Challenge }
import ./flight { Flight, Throw, fly }
import ./plane { Design, Shape }

// A ribbon hangs from the middle of the shelf. These are centimeters from it.
pub const three_star_reach = 20
pub const two_star_reach = 60

// This is all that has to be kept of a flight, since flying it again gives the same one.
pub data Launch { design: Design, throw: Throw }

pub fn Launch.flight(self, challenge: Challenge) -> Flight {
  fly(Airframe.of(Shape.of(@design)), @throw, challenge.hall())
}

// How many centimeters to the right of the ribbon the flight ended.
pub fn centimeters_from_ribbon(flight: Flight, challenge: Challenge) -> Int {
  meters = flight.last().position.x - challenge.target().block.middle()
  (meters * 100.0).round().to_int_clamped(-10_000, 10_000)
}

pub fn stars(flight: Flight, challenge: Challenge) -> Int {
  claim 0 <= result <= 3

  // Only a landing on top of the challenge's own shelf scores, and every such landing does.
  claim (result > 0) == (flight.contact is some(:shelf_top(0)))

  if flight.contact is not some(:shelf_top(0)) { return 0 }
  stars_at(centimeters_from_ribbon(flight, challenge).abs())
}

fn stars_at(centimeters: Int) -> Int {
  if centimeters <= three_star_reach { 3 } else if centimeters <= two_star_reach { 2 } else { 1 }
}

expect [0, 20, 21, 60, 61].map(stars_at) == [3, 3, 2, 2, 1]
