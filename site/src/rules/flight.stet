// Flies a plane through a hall. There's no chance in it, so the same launch always goes the same
// way.
import math { pi, tau }
import ./airframe { Airframe, air_density, gravity }
import ./block { Block, comes_down_on, touchdown }
import ./hall { Contact, Hall }
import ./vector { Vector, heading }

pub const steps_a_second = 200
pub const longest_seconds = 20
const step_seconds = 1.0 / F64(steps_a_second)

// How strongly the air resists a turning nose.
const pitch_damping = 0.7

// In degrees above level, and in tenths of a meter a second.
pub type ThrowAngle = Int where -30 <= it <= 80
pub type ThrowSpeed = Int where 20 <= it <= 80

pub data Throw { angle: ThrowAngle, speed: ThrowSpeed }

pub fn Throw.velocity(self) -> Vector { heading(F64(@angle).to_radians()) * (F64(@speed) / 10.0) }

// The speed that each cause has taken, in meters a second. It's negative where one has given speed,
// as when a plane dives.
pub data Losses { climb: F64 = 0.0, drag: F64 = 0.0, stall: F64 = 0.0, wind: F64 = 0.0 }
pub Losses is vector

// The plane at one instant. Its pitch is in radians above level, and runs on through a loop without
// wrapping. Its losses are counted from the launch.
pub data Sample {
  position: Vector,
  velocity: Vector,
  pitch: F64,
  pitch_rate: F64 = 0.0,
  wind: Vector = Vector {},
  losses: Losses = Losses {},
}

pub fn Sample.speed(self) -> F64 { @velocity.length() }

// The degrees between the wing and the air that comes at it, from -180 to 180.
pub fn Sample.wing_angle(self) -> F64 {
  ((@pitch - (@velocity - @wind).angle() + pi).floor_mod(tau) - pi).to_degrees()
}

// There's a sample for every step. The contact is none if the plane was still up when time ran out.
pub type Flight {
  pub readonly airframe: Airframe,
  pub readonly hall: Hall,
  pub readonly samples: List<Sample>,
  pub readonly contact: Contact?,
}
  claim @samples.size >= 2

  // The wind at each step is the hall's wind at that place.
  claim every sample in @samples { identical(sample.wind, @hall.wind(sample.position)) }

  // Each step follows from the one before it, in that step's wind and with this airframe.
  claim every step in 1..@samples.size {
    identical(@samples[step], after_step(@samples[step - 1], @airframe, @hall))
  }

  // A flight's contact is what its last move met, and no earlier move met anything.
  claim identical(@contact, contact_before(@hall, @samples, @samples.size - 1))
  claim every step in 1..@samples.size - 1 { contact_before(@hall, @samples, step) is none }

  // It ends in the air only when its 20 seconds are up.
  claim @samples.size <= 4001 and (@contact is not none or @samples.size == 4001)

// What the move that ends at this step met.
spec fn contact_before(hall: Hall, samples: [Sample], step: Int) -> Contact? {
  require 1 <= step < samples.size

  hall.contact(samples[step - 1].position, samples[step].position)
}

// Whether the move that ends at this step came down through the top of a block.
pub spec fn Flight.comes_down_on(self, block: Block, step: Int) -> Bool {
  require 1 <= step < @samples.size

  comes_down_on(block, @samples[step - 1].position, @samples[step].position)
}

// Where the last move was when it got to the height of a block's top.
pub spec fn Flight.touchdown(self, block: Block) -> Vector {
  touchdown(block, @samples[@samples.size - 2].position, @samples[@samples.size - 1].position)
}

// It leaves the hand with the throw's velocity, pointing that way, and having lost nothing yet.
pub spec fn Flight.starts_with(self, throw: Throw) -> Bool {
  first = @samples[0]
  identical(first.position, @hall.hand)
    and identical(first.velocity, throw.velocity())
    and identical(first.pitch, throw.velocity().angle())
    and first.pitch_rate == 0.0
    and first.losses == Losses {}
}

// A plane feels no wind but a radiator's or a door's.
pub proof fn is_in_still_air_outside_the_currents(flight: Flight, step: Int) {
  require 0 <= step < flight.samples.size

  spec sample = flight.samples[step]
  claim if every vent in flight.hall.vents { not vent.current().reaches(sample.position) } {
    sample.wind == Vector {}
  }
}

// No plane passes through anything solid, or flies on from a landing.
pub proof fn is_clear_until_its_last_move(flight: Flight, step: Int) {
  require 1 <= step < flight.samples.size - 1

  claim flight.hall.is_clear(flight.samples[step - 1].position, flight.samples[step].position)
}

pub fn Flight.speeds(self) -> List<F64> { @samples.map(sample => sample.speed()) }

pub fn Flight.last_step(self) -> Int { @samples.size - 1 }

pub fn Flight.last(self) -> Sample { @samples[@samples.size - 1] }

// Where the plane stopped, which is at its first touch, partway through its last move.
pub fn Flight.end(self) -> Vector {
  claim if @contact is some(:shelf_top(index)) {
    identical(result, @touchdown(@hall.shelves[index].block))
  }

  contact = @contact else return @last().position
  @hall.first_touch(contact, @samples[@samples.size - 2].position, @last().position)
}

// Where the plane is shown at a step.
pub fn Flight.place(self, step: Int) -> Vector {
  if step == @samples.size - 1 { @end() } else { @samples[step].position }
}

pub fn seconds_at(step: Int) -> F64 { F64(step) / F64(steps_a_second) }

pub fn Flight.seconds(self) -> F64 { seconds_at(@samples.size - 1) }

pub fn fly(airframe: Airframe, throw: Throw, hall: Hall) -> Flight {
  claim terminates
  claim identical(result.airframe, airframe) and identical(result.hall, hall)
  claim result.starts_with(throw)

  var now = at_launch(throw, hall)
  var samples: List<Sample> = [now]
  while samples.size <= longest_seconds * steps_a_second {
    invariant 1 <= samples.size <= 4001 and identical(now, samples[samples.size - 1])
    invariant every step in 1..samples.size { contact_before(hall, samples, step) is none }

    next = after_step(now, airframe, hall)
    samples.push(next)
    contact = hall.contact(now.position, next.position)
    if contact is not none { return Flight { airframe, hall, samples, contact } }
    now = next
  }

  Flight { airframe, hall, samples, contact: none }
}

pub fn at_launch(throw: Throw, hall: Hall) -> Sample {
  velocity = throw.velocity()
  Sample { position: hall.hand, velocity, pitch: velocity.angle(), wind: hall.wind(hall.hand) }
}

pub fn after_step(now: Sample, airframe: Airframe, hall: Hall) -> Sample {
  next = after_gravity(after_air(now, airframe))
  Sample { ..next, wind: hall.wind(next.position) }
}

// Lift only turns the plane's motion through the air, and drag only shortens it. So however large
// they are, neither can add energy unless the air itself is moving.
fn after_air(now: Sample, airframe: Airframe) -> Sample {
  angle = now.wing_angle()
  through_air = now.velocity - now.wind
  airspeed = through_air.length()

  // The mass of air that the wing sweeps in this step, for each kilogram of the plane.
  swept = 0.5 * air_density * airframe.wing_area * airspeed * step_seconds / airframe.mass
  kept = 1.0 / (1.0 + swept * airframe.drag(angle))
  velocity = now.wind + through_air.turned(swept * airframe.lift(angle)) * kept

  // Whatever part of the change in speed isn't drag is the work of the moving air.
  dragged = airspeed * (1.0 - kept)
  wind = now.speed() - velocity.length() - dragged
  losses = if airframe.is_stalled(angle) {
    Losses { stall: dragged, wind }
  } else {
    Losses { drag: dragged, wind }
  }

  leverage = swept * airframe.mass * airframe.chord / airframe.pitch_inertia
  pitch_rate = (now.pitch_rate + leverage * airspeed * airframe.moment(angle))
    / (1.0 + leverage * pitch_damping * airframe.chord / 2.0)

  Sample {
    ..now,
    velocity,
    pitch: now.pitch + pitch_rate * step_seconds,
    pitch_rate,
    losses: now.losses + losses,
  }
}

// This is exact for a falling body, so it trades height and speed without gaining anything.
fn after_gravity(now: Sample) -> Sample {
  velocity = now.velocity - Vector { y: gravity * step_seconds }
  Sample {
    ..now,
    position: now.position + (now.velocity + velocity) * (step_seconds / 2.0),
    velocity,
    losses: now.losses + Losses { climb: now.speed() - velocity.length() },
  }
}
