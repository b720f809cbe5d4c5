// One launch, and how it scored.
import ./airframe { Airframe }
import ./challenges { Challenge }
import ./flight { Flight, Throw, fly }
import ./plane { Design, Shape }

// A ribbon hangs from the middle of the shelf. These are centimeters from it.
pub const three_star_reach = 20
pub const two_star_reach = 60

// This is all that has to be kept of a flight, since flying it again gives the same one.
pub data Launch { design: Design, throw: Throw }

pub fn Launch.flight(self, challenge: Challenge) -> Flight {
  claim identical(result.hall, challenge.hall()) and result.starts_with(@throw)

  // The plane is known to the flight by its shape alone, and no way of folding it saves weight.
  claim identical(result.airframe, Airframe.of(Shape.of(@design)))
  claim (result.airframe.mass - 0.0061896).abs() <= 1e-15

  fly(Airframe.of(Shape.of(@design)), @throw, challenge.hall())
}

// How many centimeters to the right of the ribbon the flight ended.
pub fn centimeters_from_ribbon(flight: Flight, challenge: Challenge) -> Int {
  centimeters(flight.end().x - challenge.target().block.middle())
}

fn centimeters(meters: F64) -> Int {
  claim if meters.abs() <= 0.204 { -20 <= result <= 20 }
  claim if 0.206 <= meters.abs() <= 0.604 { 20 < result.abs() <= 60 }
  claim if meters.abs() >= 0.606 { result.abs() > 60 }

  (meters * 100.0).round().to_int_clamped(-10_000, 10_000)
}

pub fn stars(flight: Flight, challenge: Challenge) -> Int {
  claim 0 <= result <= 3
  claim (result > 0) == (flight.contact is some(:shelf_top(0)))

  // A flight scores if its last move came down through the top of the shelf that the challenge
  // names, and not otherwise.
  claim if identical(flight.hall.shelves, challenge.hall().shelves) {
    (result > 0) == flight.comes_down_on(challenge.target().block, flight.samples.size - 1)
  }

  // It gets two stars within 60 cm of the ribbon, and three within 20.
  spec off = centimeters_from_ribbon(flight, challenge)
  claim if result > 0 {
    (result >= 2) == (-60 <= off <= 60) and (result == 3) == (-20 <= off <= 20)
  }

  // Those distances are from where the plane touched down, to the nearest centimeter.
  spec shelf = challenge.target().block
  spec meters = (flight.touchdown(shelf).x - (shelf.left + shelf.right) / 2.0).abs()
  claim if result > 0 and identical(flight.hall.shelves, challenge.hall().shelves) {
    (if meters <= 0.204 { result == 3 })
      and (if 0.206 <= meters <= 0.604 { result == 2 })
      and (if meters >= 0.606 { result == 1 })
  }

  if flight.contact is not some(:shelf_top(0)) { return 0 }
  stars_at(centimeters_from_ribbon(flight, challenge).abs())
}

// A player who brings a plane down on the named shelf, at any step of its flight, is never denied a
// star, and nobody else gets one.
pub proof fn scores_just_for_landing(launch: Launch, challenge: Challenge) {
  claim if launch.flight(challenge) returns flight {
    (stars(flight, challenge) > 0)
      == any step in 1..flight.samples.size { flight.comes_down_on(challenge.target().block, step) }
  }
}

fn stars_at(centimeters: Int) -> Int {
  if centimeters <= three_star_reach { 3 } else if centimeters <= two_star_reach { 2 } else { 1 }
}

expect [0, 20, 21, 60, 61].map(stars_at) == [3, 3, 2, 2, 1]
