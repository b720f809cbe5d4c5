import ./airframe { airframe }
import ./challenges { Challenge }
import ./plane { Design, Shape }

pub const still_hall = Hall { hand: Vector { x: 1.0, y: 4.0 } }
pub const windy_hall = Hall { ..still_hall, vents: [:radiator(4.0), :door(11.0, 150.0)] }

// The height that the plane would have, if all of its speed were turned into height.
fn energy(sample: Sample) -> F64 { sample.position.y + sample.speed().powi(2) / (2.0 * gravity) }

test "the wing's angle is taken against the air, and not the ground" {
  level = Sample { position: Vector {}, velocity: Vector { x: 2.0 }, pitch: 0.0 }
  expect Sample { ..level, pitch: 10.0.to_radians() }.wing_angle().is_near(10.0, 1e-9)
  expect Sample { ..level, velocity: Vector { x: 2.0, y: 2.0 } }.wing_angle().is_near(-45.0, 1e-9)
  expect Sample { ..level, wind: Vector { y: 2.0 } }.wing_angle().is_near(45.0, 1e-9)

  // A plane that has looped the loop is flying level again.
  expect Sample { ..level, pitch: tau }.wing_angle().is_near(0.0, 1e-9)
}

test "every throw has the angle and the speed that its sliders give" {
  for angle in -30..=80 {
    for speed in 20..=80 {
      velocity = Throw { angle, speed }.velocity()
      expect velocity.x.hypot(velocity.y).is_near(F64(speed) / 10.0, 1e-12)
      expect velocity.y.atan2(velocity.x).to_degrees().is_near(F64(angle), 1e-9)
    }
  }
}

test "a plane that's thrown inside a current feels it from the first step" {
  (wing, throw) = (airframe([:corners, :tuck, :ears], 8), Throw { angle: 0, speed: 20 })
  warm = fly(wing, throw, Hall { ..still_hall, vents: [:radiator(1.0)] }).samples
  expect warm[0].wind == Vector { y: 2.0 } and warm[0].wing_angle().is_near(45.0, 1e-9)
  expect warm[1].velocity.y > fly(wing, throw, still_hall).samples[1].velocity.y
}

test "the air's forces act on 6.1896 g, however the plane is folded" (design: Design) {
  wing = Airframe.of(Shape.of(design))
  now = Sample { position: Vector {}, velocity: Vector { x: 1.0 }, pitch: 5.0.to_radians() }
  change = after_air(now, wing).velocity - now.velocity

  // At 1 m/s, a force is ½ρA times its coefficient, and it acts for 5 ms. A step only comes to
  // within a few percent of that, since the plane turns and slows during it.
  push = 0.5 * 1.2 * wing.wing_area * 0.005 / 0.0061896
  expect (change.y / (push * wing.lift(5.0))).is_near(1.0, 0.01)
  expect (-change.x / (push * wing.drag(5.0))).is_near(1.0, 0.03)
}

test "a plane only gains energy while it's in moving air" (design: Design, throw: Throw) {
  for hall in [still_hall, windy_hall] + Challenge.all.map(challenge => challenge.hall()) {
    samples = fly(Airframe.of(Shape.of(design)), throw, hall).samples
    for i in 1..samples.size {
      is_still = hall.vents.all(vent => not vent.current().reaches(samples[i - 1].position))
      if is_still { expect energy(samples[i]) <= energy(samples[i - 1]) + 1e-12 }
    }
  }
}

test "the losses account for all of the change in speed" (design: Design, throw: Throw) {
  for sample in fly(Airframe.of(Shape.of(design)), throw, windy_hall).samples {
    Losses { climb, drag, stall, wind } = sample.losses
    expect (climb + drag + stall + wind).is_near(F64(throw.speed) / 10.0 - sample.speed(), 1e-9)
  }
}

test "in still air every flight comes down, and blames no wind" (design: Design, throw: Throw) {
  flight = fly(Airframe.of(Shape.of(design)), throw, still_hall)
  expect flight.contact is not none and flight.last().losses.wind.abs() < 1e-9
}

test "a gentle throw settles into the glide that the plane's habit foretold" {
  wing = airframe([:corners, :tuck, :ears], 8)
  :glides(speed, reach) = wing.habit() else panic("it doesn't glide")
  flight = fly(wing, Throw { angle: -10, speed: 30 }, still_hall)
  (first, last) = (flight.samples[0], flight.last())
  expect last.speed().is_near(speed, 0.05)

  // The path still waves a little at the far wall, so its slope is taken over the whole flight.
  expect ((last.position.x - 1.0) / (energy(first) - energy(last))).is_near(reach, 0.1)
}

test "the bench says that a plane stalls if it settles in a stall" (design: Design) {
  wing = Airframe.of(Shape.of(design))

  // It's flown for 30 seconds with no floor to stop it, and watched for the last 10.
  var now = at_launch(Throw { angle: 0, speed: 30 }, still_hall), angles = List<F64>()
  for step in 0..6000 {
    now = after_step(now, wing, still_hall)
    if step >= 4000 { angles.push(now.wing_angle()) }
  }

  if angles.all(angle => angle.abs() > wing.limiting_angle + 0.5) { expect wing.habit() is :stalls }

  // Some planes swoop for ever, and a few have a second angle at which they can settle.
  is_settled = angles.all(angle => angle.is_near(wing.trim_angle(), 0.5))
  if is_settled and angles.all(angle => angle.abs() < wing.limiting_angle - 0.5) {
    expect wing.habit() is not :stalls
  }
}

test "a plane with no lift falls nearly as a stone would" {
  // A stone would take 0.903 seconds to fall four meters, and go 3.61 meters.
  flight = fly(airframe([:corners, :corners], 0), Throw { angle: 0, speed: 40 }, still_hall)
  expect flight.contact == some(:floor)
  expect 0.9 < flight.seconds() < 1.15 and 3.5 < flight.last().position.x - 1.0 < 4.5
}

test "a radiator carries the same launch further" {
  (wing, throw) = (airframe([:corners, :tuck, :ears], 8), Throw { angle: -10, speed: 30 })
  low = Hall { hand: Vector { x: 1.0, y: 2.0 } }
  warm = Hall { ..low, vents: [:radiator(4.0)] }
  expect fly(wing, throw, warm).last().position.x > fly(wing, throw, low).last().position.x + 2.0
}
