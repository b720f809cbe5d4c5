import ./airframe { Airframe, airframe }
import ./flight { Throw, fly, still_hall, windy_hall }
import ./plane { Design, Shape }

fn glider_flight(angle: Int, speed: Int) -> Flight {
  fly(airframe([:corners, :tuck, :ears], 8), Throw { angle, speed }, still_hall)
}

expect runs([]) == []

expect runs([true, false, false, true, true])
  == [Stretch { from: 0, to: 1 }, Stretch { from: 3, to: 5 }]

test "a gentle glide never stalls" { expect stalls(glider_flight(-10, 30)).is_empty() }

test "a steep throw spends its speed on climbing, and stalls at the top" {
  flight = glider_flight(30, 60)
  [slowdown, ..] = slowdowns(flight) else panic("it never slowed")
  [stall, ..] = stalls(flight) else panic("it never stalled")
  expect slowdown.from == 0 and slowdown.main_cause() == :climb
  expect stall.from < slowdown.to < stall.to
  expect steepest_angle(flight, stall) > 45.0
}

test "a fast dive spends its speed on drag" {
  flight = fly(airframe([:corners, :corners], 3), Throw { angle: -10, speed: 80 }, still_hall)
  expect slowdowns(flight).map(slowdown => slowdown.main_cause()) == [:drag]
}

test "only the marked stalls are charged with stalled drag" (design: Design, throw: Throw) {
  flight = fly(Airframe.of(Shape.of(design)), throw, windy_hall)
  marks = stalls(flight)
  for step in 0..flight.samples.size - 1 {
    was_charged = flight.samples[step + 1].losses.stall > flight.samples[step].losses.stall
    expect was_charged == marks.any(mark => mark.from <= step < mark.to)
  }
}

test "a slowdown's causes add up to the speed that it lost" (design: Design, throw: Throw) {
  flight = fly(Airframe.of(Shape.of(design)), throw, windy_hall)
  for slowdown in slowdowns(flight) {
    lost = flight.samples[slowdown.from].speed() - flight.samples[slowdown.to].speed()
    expect lost >= 0.3
    expect Cause.all.sum(cause => cause.share_of(slowdown.losses)).is_near(lost, 1e-9)
  }
}

test "every fall in speed of 0.3 m/s or more is one whole slowdown" (design: Design, throw: Throw) {
  flight = fly(Airframe.of(Shape.of(design)), throw, windy_hall)
  speeds = flight.samples.map(sample => sample.speed())
  var falls = List<(Int, Int)>(), peak = 0
  for step, speed in speeds {
    if speeds.get(step + 1) is some(next) and next < speed { continue }
    if speeds[peak] - speed >= 0.3 { falls.push((peak, step)) }
    peak = step + 1
  }

  expect slowdowns(flight).map(slowdown => (slowdown.from, slowdown.to)) == falls
}
