import ./plane { Bend, ClipPlace, Design, Folds }

pub fn airframe(folds: Folds, bend: Bend, clip: ClipPlace = 10) -> Airframe {
  Airframe.of(Shape.of(Design { folds, keel: 20, bend, clip }))
}

test "a flat sheet's airframe has the sheet's measurements" {
  sheet = airframe([], 0, clip: 50)
  expect sheet.mass.is_near(0.0061896, 1e-12) and sheet.wing_area.is_near(0.17 * 0.297, 1e-12)
  expect sheet.margin.is_near(0.33 - 0.5, 1e-9)
  expect sheet.limiting_angle == 16.0
}

test "bending the tail up raises the angle that the wing settles at" {
  angles = [-5, 0, 5, 15, 25].map(bend => airframe([:corners, :corners], bend).trim_angle())
  expect angles[0] < 0.0 and angles[1] == 0.0 and angles == angles.sorted()
}

test "one plane dives, glides or stalls as its tail is bent" {
  expect airframe([:corners, :tuck, :ears], -5).habit() == :dives
  expect airframe([:corners, :tuck, :ears], 8).habit() is :glides(_, _)
  expect airframe([:corners, :tuck, :ears], 40).habit() == :stalls
}

test "no place for the clip lets a plane glide with its tail down" (design: Design) {
  bend = -1 - design.bend.floor_mod(10)
  for clip in 0..=50 {
    expect Airframe.of(Shape.of(Design { ..design, bend, clip })).habit() is :dives | :stalls
  }
}

test "sliding the clip back turns a glide into a stall" {
  expect airframe([:corners], 10, clip: 0).habit() is :glides(_, _)
  expect airframe([:corners], 10, clip: 50).habit() == :stalls
}

test "a dart is faster than a broad wing, and stalls later" {
  (dart, broad) = (airframe([:corners, :corners], 20), airframe([:corners, :tuck, :ears], 8))
  :glides(dart_speed, _) = dart.habit() else panic("the dart doesn't glide")
  :glides(broad_speed, _) = broad.habit() else panic("the broad wing doesn't glide")
  expect dart_speed > broad_speed and dart.limiting_angle > broad.limiting_angle
}

test "just past the limiting angle, a wing loses lift and gains drag" (design: Design) {
  wing = Airframe.of(Shape.of(design))
  (limit, past) = (wing.limiting_angle, wing.limiting_angle + 0.01)
  expect 8.0 <= limit <= 28.0
  expect not wing.is_stalled(limit) and wing.is_stalled(past) and wing.is_stalled(-past)
  expect wing.lift(past) < wing.lift(limit) and wing.drag(past) > wing.drag(limit)
}

test "a wing stalls from below just as it does from above" (design: Design) {
  wing = Airframe.of(Shape.of(design))
  for angle in [wing.limiting_angle, wing.limiting_angle + 0.01, 45.0, 135.0] {
    expect wing.lift(-angle).is_near(-wing.lift(angle), 1e-12)
    expect wing.drag(-angle).is_near(wing.drag(angle), 1e-12)
  }
}
