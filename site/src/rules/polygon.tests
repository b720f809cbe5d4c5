const card = Polygon.rectangle(40.0, 30.0)

fn is_at(point: Vector, x: F64, y: F64) -> Bool { (point - Vector { x, y }).length() < 1e-9 }

test "a cut across a corner leaves the two areas that it should" {
  line = Line.facing(225.0, Vector { x: 10.0 })
  expect card.cut(line)?.area().is_near(1150.0, 1e-9) == some(true)

  corner = card.cut(line.reversed()) else panic("the corner is missing")
  expect corner.area().is_near(50.0, 1e-9)
  expect is_at(corner.center(), 10.0 / 3.0, 10.0 / 3.0)
}

test "a cut along an edge leaves everything or nothing" {
  edge = Line.facing(0.0, Vector { x: 40.0 })
  expect card.cut(edge) == card
  expect card.cut(edge.reversed()) is none
}

test "a mirror image has the same area, on the other side of the line" {
  image = card.mirrored(Line.facing(0.0, Vector { x: 50.0 }))
  expect image.area() == 1200.0 and is_at(image.center(), 80.0, 15.0)
  expect image.bounds() == (Vector { x: 60.0 }, Vector { x: 100.0, y: 30.0 })
}

test "a polygon covers what's inside it or on its edge, whichever way its corners run" {
  flipped = card.mirrored(Line.facing(0.0, Vector { x: 20.0 }))
  for cover in [card, flipped] {
    expect cover.covers(card) and cover.covers(Polygon.rectangle(5.0, 5.0))
    expect not cover.covers(Polygon.rectangle(40.1, 5.0))
  }
}
