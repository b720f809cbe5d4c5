import ./block { Block }
import ./examples { folded, thrown, winning_launch }
import ./hall { Hall }
import ./vector { Vector }

test "every challenge can be won with three stars" {
  for challenge in Challenge.all {
    expect stars(winning_launch(challenge).flight(challenge), challenge) == 3
  }
}

// Saved launches are flown again, so if this fails, the results in people's logbooks have changed.
test "the winning launches end when and where they always have" {
  flights = Challenge.all.map(challenge => winning_launch(challenge).flight(challenge))
  expect flights.map(flight => flight.samples.size - 1) == [713, 674, 481, 854, 991, 296, 940]
  expect flights.map(flight => flight.last().position.x.to_fixed(4))
    == ["10.9149", "10.8960", "12.2248", "12.5139", "10.0481", "5.0692", "12.5378"]
}

test "a small slip in a winning throw still lands on the shelf" {
  for challenge in Challenge.all {
    Launch { design, throw } = winning_launch(challenge)
    for slip in [-2, 2] {
      slipped = Launch {
        design,
        throw: Throw { angle: throw.angle + slip, speed: throw.speed - 2 },
      }

      expect stars(slipped.flight(challenge), challenge) > 0
    }
  }
}

test "the top shelf is out of reach without the hall's air" (attempt: Launch) {
  still = Hall { ..Challenge.rare_books.hall(), vents: [] }
  flight = fly(Airframe.of(Shape.of(attempt.design)), attempt.throw, still)
  expect stars(flight, :rare_books) == 0
}

test "the distance from the ribbon is from the middle of the named shelf" (attempt: Launch) {
  flight = attempt.flight(:fables)
  exact = flight.end().x * 100.0 - 1010.0
  expect F64(centimeters_from_ribbon(flight, :fables)).is_near(exact, 0.500001)
}

test "a landing on the wrong shelf scores nothing" {
  flight = folded([:corners, :corners], 20, 3, 0, 0, 75).flight(:fables)
  expect flight.contact == some(:shelf_top(1)) and stars(flight, :fables) == 0
}

test "a flight that enters the shelf by its side, just under the corner, scores nothing" {
  flight = thrown(:glider, 48, 53).flight(:poetry)
  expect flight.contact is some(:shelf_side(0)) and stars(flight, :poetry) == 0
}

test "a flight that comes down through the top's far corner has landed" {
  flight = thrown(:glider, -1, 60).flight(:poetry)
  expect flight.contact is some(:shelf_top(0)) and stars(flight, :poetry) == 1
}

test "a landing's stars go by where the plane touched down, and not by where that step ended" {
  // This one comes down 60 cm past the ribbon, and its step ends at 61.
  expect stars(thrown(:glider, 25, 43).flight(:astronomy), :astronomy) == 2

  // This one comes down 21 cm short, and its step ends at 20.
  expect stars(folded([:corners, :corners], 20, 24, 25, 26, 46).flight(:poetry), :poetry) == 2
}

// This test and the next are why no move can both land and meet something else.
test "no move of a flight is as long as 10 cm" (attempt: Launch, challenge: Challenge) {
  samples = attempt.flight(challenge).samples
  for step in 1..samples.size {
    expect (samples[step].position - samples[step - 1].position).length() < 0.1
  }
}

test "in every hall, each shelf's top is more than 10 cm from all else that's solid" {
  for challenge in Challenge.all {
    hall = challenge.hall()
    for shelf in hall.shelves {
      own = shelf.block
      expect 0.1 < own.left < own.right < 13.9 and own.bottom == 0.0 and 0.1 < own.top < 6.9
      blocks = hall.shelves.map(it => it.block) + hall.banners
      expect blocks.count(it => it.left <= own.right + 0.1 and own.left - 0.1 <= it.right) == 1
    }
  }
}

test "a flight stays in the hall until its last step" (attempt: Launch, challenge: Challenge) {
  samples = attempt.flight(challenge).samples
  for sample in samples[..samples.size - 1] {
    expect 0.0 < sample.position.x < 14.0 and 0.0 < sample.position.y < 7.0
  }
}

// How far a point is inside a block. It's negative outside, and zero on an edge.
fn depth_in(block: Block, point: Vector) -> F64 {
  min(
    min(point.x - block.left, block.right - point.x),
    min(point.y - block.bottom, block.top - point.y),
  )
}

test "a flight ends just where it first meets a surface" (attempt: Launch, challenge: Challenge) {
  flight = attempt.flight(challenge)
  (from, to) = (flight.samples[flight.samples.size - 2].position, flight.last().position)
  end = flight.end()
  expect ((end - from).length() + (to - end).length()).is_near((to - from).length(), 1e-9)

  blocks = flight.hall.shelves.map(shelf => shelf.block) + flight.hall.banners
  room = Block { left: 0.0, right: 14.0, top: 7.0 }
  for tenths in 0..=10 {
    point = from.toward(end, F64(tenths) / 10.0)
    depths = blocks.map(block => depth_in(block, point)) + [-depth_in(room, point)]
    expect depths.all(depth => depth <= 1e-9)
    if tenths == 10 and flight.contact is not none { expect depths.any(depth => depth >= -1e-9) }
  }
}
