import ./airframe { Airframe, airframe }
import ./challenges { Challenge }
import ./examples { thrown }
import ./flight { Throw, fly, still_hall, windy_hall }
import ./launch { Launch }
import ./patterns { Pattern }
import ./plane { Design, Shape }

fn glider_flight(angle: Int, speed: Int) -> Flight {
  fly(airframe([:corners, :tuck, :ears], 8), Throw { angle, speed }, still_hall)
}

expect runs([]) == []

expect runs([true, false, false, true, true])
  == [Stretch { first: 0, last: 0 }, Stretch { first: 3, last: 4 }]

test "a gentle glide never stalls" { expect stalls(glider_flight(-10, 30)).is_empty() }

test "a steep throw spends its speed on climbing, and stalls at the top" {
  flight = glider_flight(30, 60)
  [slowdown, ..] = slowdowns(flight) else panic("it never slowed")
  [stall, ..] = stalls(flight) else panic("it never stalled")
  expect slowdown.stretch.first == 0 and slowdown.main_cause() == :climb
  expect stall.first < slowdown.stretch.last <= stall.last
  expect steepest_angle(flight, stall) > 45.0
}

test "a fast dive spends its speed on drag" {
  flight = fly(airframe([:corners, :corners], 3), Throw { angle: -10, speed: 80 }, still_hall)
  expect slowdowns(flight).map(slowdown => slowdown.main_cause()) == [:drag]
}

test "only the marked stalls are charged with stalled drag" (design: Design, throw: Throw) {
  flight = fly(Airframe.of(Shape.of(design)), throw, windy_hall)
  marks = stalls(flight)
  for step in 0..flight.samples.size - 1 {
    was_charged = flight.samples[step + 1].losses.stall > flight.samples[step].losses.stall
    expect was_charged == marks.any(mark => mark.first <= step <= mark.last)
  }
}

test "a slowdown's causes add up to the speed that it lost" (design: Design, throw: Throw) {
  flight = fly(Airframe.of(Shape.of(design)), throw, windy_hall)
  for slowdown in slowdowns(flight) {
    Stretch { first, last } = slowdown.stretch
    lost = flight.samples[first].speed() - flight.samples[last].speed()
    expect lost >= 0.3
    expect Cause.all.sum(cause => cause.share_of(slowdown.losses)).is_near(lost, 1e-9)
  }
}

// The rule, followed slowly: every stretch that fits it, less those that are part of a longer one.
fn longest_falls(speeds: [F64]) -> List<(Int, Int)> {
  var fitting = List<(Int, Int)>()
  for from, high in speeds {
    var lowest = high, end: Int? = none
    for to in from + 1..speeds.size {
      if speeds[to] > high or speeds[to] - lowest >= 0.1 { break }
      lowest = min(lowest, speeds[to])
      if speeds[to] == lowest and high - lowest >= 0.3 { end = to }
    }

    if end is some(to) { fitting.push((from, to)) }
  }

  fitting.filter(fall => not fitting.any(other => other.0 < fall.0 and fall.1 <= other.1))
}

fn ends_of_falls(speeds: [F64]) -> List<(Int, Int)> { falls(speeds).map(it => (it.first, it.last)) }

fn ends_of_slowdowns(flight: Flight) -> List<(Int, Int)> {
  slowdowns(flight).map(it => (it.stretch.first, it.stretch.last))
}

// A fall of just 0.3 counts, a regain of just 0.1 ends one, and equal highs and lows are taken in.
expect ends_of_falls([]) == [] and ends_of_falls([0.3, 0.01]) == []
expect ends_of_falls([0.3, 0.0]) == [(0, 1)]
expect ends_of_falls([1.0, 0.0, 0.099, 0.0]) == [(0, 3)]
expect ends_of_falls([1.0, 0.0, 0.1, 0.0]) == [(0, 1)]
expect ends_of_falls([1.0, 0.95, 1.0, 0.5, 0.5, 0.55]) == [(0, 4)]

// Small regains add up, and one that passes the high starts afresh.
expect ends_of_falls([2.0, 1.5, 1.56, 1.55, 1.62, 1.0]) == [(0, 1), (4, 5)]
expect ends_of_falls([2.0, 1.98, 2.01, 1.0]) == [(2, 3)]

type Sixteenths = Int where -4 <= it <= 2

test "the falls in any run of speeds are those that the rule gives" (changes: List<Sixteenths>) {
  var speeds: List<F64> = [8.0]
  for index, change in changes { speeds.push(speeds[index] + F64(change) / 16.0) }
  expect ends_of_falls(speeds) == longest_falls(speeds)
}

test "a flight's slowdowns are its longest falls in speed" (attempt: Launch, challenge: Challenge) {
  flight = attempt.flight(challenge)
  expect ends_of_slowdowns(flight) == longest_falls(flight.speeds())
}

// A plane that's thrown inside a door's draft often regains a little in its first few steps.
test "so are those of each pattern that's thrown gently in a draft" {
  for pattern in Pattern.all {
    for angle in -30..=80 by 10 {
      flight = thrown(pattern, angle, 30).flight(:returns)
      expect ends_of_slowdowns(flight) == longest_falls(flight.speeds())
    }
  }
}
