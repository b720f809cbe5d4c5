const hall = Hall {
  hand: Vector { x: 1.0, y: 4.0 },
  shelves: [Shelf { name: "Poetry", block: Block { left: 9.0, right: 11.0, top: 2.0 } }],
  banners: [Block { left: 6.0, right: 6.5, bottom: 5.0, top: 7.0 }],
  vents: [:radiator(3.0), :door(13.0, 150.0)],
}

fn at(x: F64, y: F64) -> Vector { Vector { x, y } }

test "air rises straight up from a radiator, fastest over its middle" {
  expect hall.wind(at(3.0, 3.0)) == at(0.0, 2.0)
  expect 0.0 < hall.wind(at(3.8, 3.0)).y < 2.0
  expect hall.wind(at(4.3, 3.0)) == Vector {} and hall.wind(at(3.0, 0.3)) == Vector {}
}

// It's 6.4 m long from a height of 0.6, and builds over its first 32 cm and fades over its
// last 192.
test "a current is at half its speed halfway through building, and through fading" {
  expect hall.wind(at(3.0, 0.76)).y.is_near(1.0, 1e-9)
    and hall.wind(at(3.0, 6.04)).y.is_near(1.0, 1e-9)
}

test "a draft blows away from its door, and not behind it" {
  expect (hall.wind(at(13.0 - 3.0.sqrt(), 2.0)) - at(-(3.0.sqrt()), 1.0)).length() < 1e-9
  expect hall.wind(at(13.5, 0.8)) == Vector {}
}

test "where two currents meet, their winds add up" {
  point = at(3.0, 2.0)
  door = Hall { ..hall, vents: [:door(2.0, 45.0)] }
  both = Hall { ..hall, vents: [:door(2.0, 45.0), :radiator(3.0)] }
  expect (door.wind(point) - at(2.0.sqrt(), 2.0.sqrt())).length() < 1e-9
  expect (both.wind(point) - at(2.0.sqrt(), 2.0.sqrt() + 2.0)).length() < 1e-9
}

test "a shelf is landed on from above, and hit from the side" {
  expect hall.contact(at(10.0, 2.01), at(10.01, 1.99)) == some(:shelf_top(0))
  expect hall.contact(at(8.99, 1.98), at(9.01, 1.97)) == some(:shelf_side(0))
  expect hall.contact(at(10.0, 2.02), at(10.01, 2.01)) is none
}

test "a move past a shelf's corner is judged by where it goes in, and not by where it ends" {
  // In by the side from above the top, and in by the top from beyond its end.
  expect hall.contact(at(8.98, 2.005), at(9.01, 1.98)) is some(:shelf_side(0))
  expect hall.contact(at(8.99, 2.02), at(9.02, 1.99)) is some(:shelf_top(0))

  // Through a corner and out again, going down either way, and then going up.
  expect hall.contact(at(10.98, 2.005), at(11.01, 1.98)) is some(:shelf_top(0))
  expect hall.contact(at(9.02, 2.005), at(8.99, 1.98)) is some(:shelf_top(0))
  expect hall.contact(at(8.99, 1.98), at(9.02, 2.005)) is some(:shelf_side(0))

  expect hall.contact(at(10.99, 2.02), at(11.02, 1.99)) is none
}

test "a plane can't cut through a banner's corner" {
  expect hall.contact(at(5.99, 5.02), at(6.02, 4.995)) is some(:banner)
  expect hall.contact(at(5.98, 5.005), at(6.01, 4.98)) is none
}

test "the walls, the roof, the floor and a banner each stop a plane" {
  ends = [at(14.0, 3.0), at(0.0, 3.0), at(2.0, 7.0), at(2.0, 0.0), at(6.2, 5.1), at(6.2, 4.9)]
  expected: List<Contact?> = [:wall, :wall, :roof, :floor, :banner, none]
  expect ends.map(end => hall.contact(end, end)) == expected
}
