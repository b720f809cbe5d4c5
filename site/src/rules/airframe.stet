// How a shape meets the air. These are textbook formulas for a flat plate, with constants that were
// chosen by eye to fly like paper. Units are meters, kilograms and seconds.
import math { pi }
import ./paper { half_width, sheet_length }
import ./plane { Shape }

pub const gravity = 9.81
pub const air_density = 1.2

// All that a flight knows about a plane. Only `Airframe.of` makes one, and it takes just a shape.
pub type Airframe {
  pub readonly mass: F64,
  pub readonly wing_area: F64,
  pub readonly chord: F64,
  pub readonly pitch_inertia: F64,
  // How far the balance point is ahead of the lift, as a share of the chord.
  pub readonly margin: F64,
  // The wing stalls when it meets the air at more than this many degrees, from above or below.
  pub readonly limiting_angle: F64,
  aspect_ratio: F64,
  least_drag: F64,
  drag_of_lift: F64,
  tail_moment: F64,
}
  // Every plane that's flown has the same mass: the flat sheet's 4.9896 g, and the clip's 1.2 g.
  claim @mass == 6_189_600.0 * 1e-9

pub fn Airframe.of(shape: Shape) -> Airframe {
  // The wing that's flown is the one that the bench measures.
  claim identical(result.wing_area, shape.wing_area() * 1e-6)

  mass = F64(shape.micrograms()) * 1e-9
  (lift_point, chord) = shape.lift_point_and_chord()
  aspect_ratio = shape.span() * shape.span() / shape.wing_area()
  tail_share = shape.tail().area() / shape.wing().area()
  Airframe {
    mass,
    wing_area: shape.wing_area() * 1e-6,
    chord: chord / 1000.0,
    pitch_inertia: mass * (shape.paper.length() / 1000.0).powi(2) / 12.0,
    margin: (lift_point - shape.balance_point()) / chord,
    // Air clings for longer to a wing that's swept or narrow.
    limiting_angle: (17.0 + 9.0 * shape.sweep() - 2.0 * aspect_ratio).round(),
    aspect_ratio,
    least_drag: least_drag(shape) + 0.3 * tail_share * shape.bend.to_radians().powi(2),
    // A long, straight wing pays the least for its lift.
    drag_of_lift: 1.0 / (pi * aspect_ratio * (1.05 - 0.5 * shape.sweep())),
    tail_moment: 0.6 * tail_share.sqrt() * shape.bend.to_radians(),
  }
}

// Air rubs on the keel as well as the wings, and piles up against a blunt nose and a thick stack.
fn least_drag(shape: Shape) -> F64 {
  surface = shape.paper.outline.area()
  layers = half_width * sheet_length / surface
  0.012 * surface / shape.wing().area() + 0.012 * (1.0 - shape.sweep()) + 0.002 * layers
}

// The one test for a stall, which the forces, the trace and the bench go by. Like the coefficients
// below, it takes the angle between the wing and the oncoming air, in degrees.
pub fn Airframe.is_stalled(self, angle: F64) -> Bool {
  claim result == (angle > @limiting_angle or angle < -@limiting_angle)

  angle.abs() > @limiting_angle
}

// Helmbold's formula for a short wing, and a little more for the vortices along its edges.
fn Airframe.lift_slope(self) -> F64 {
  pi * @aspect_ratio / (1.0 + 1.0.hypot(@aspect_ratio / 2.0)) + 0.5
}

pub fn Airframe.lift(self, angle: F64) -> F64 {
  radians = angle.to_radians()
  if @is_stalled(angle) { 0.4 * (2.0 * radians).sin() } else { @lift_slope() * radians.sin() }
}

pub fn Airframe.drag(self, angle: F64) -> F64 {
  attached_angle = min(angle.abs(), @limiting_angle)
  attached = @least_drag + @drag_of_lift * @lift(attached_angle).powi(2)
  if @is_stalled(angle) { attached + 1.1 * angle.to_radians().sin().powi(2) } else { attached }
}

// How hard the air turns the nose up. The tail raises it, and lift behind the balance point lowers
// it. The lift moves back as the angle grows, and a stalled wing drops its nose.
pub fn Airframe.moment(self, angle: F64) -> F64 {
  sine = angle.to_radians().sin()
  past_limit = max(angle.abs() - @limiting_angle, 0.0).to_radians().copysign(angle)
  @tail_moment - @lift_slope() * sine * (@margin + 0.22 * sine.abs()) - 0.1 * past_limit
}

// The angle at which the wing settles, to a tenth of a degree.
pub fn Airframe.trim_angle(self) -> F64 {
  direction = if @moment(0.0) >= 0.0 { 1.0 } else { -1.0 }
  for tenths in 1..900 {
    if @moment(direction * F64(tenths) / 10.0) * direction <= 0.0 {
      return direction * F64(tenths - 1) / 10.0
    }
  }

  direction * 90.0
}

// What a plane does in still air if it settles, which `forecast` finds out. A glide's `reach` is
// the meters that it covers for each one that it sinks.
pub type Habit = glides(speed: F64, reach: F64) | dives | stalls

pub fn Airframe.habit(self) -> Habit {
  angle = @trim_angle()
  (lift, drag) = (@lift(angle), @drag(angle))
  if @is_stalled(angle) { return :stalls }
  if lift < 2.0 * drag { return :dives }

  speed = (2.0 * @mass * gravity / (air_density * @wing_area * lift.hypot(drag))).sqrt()
  :glides(speed, lift / drag)
}
