fn wish_at(x: F64, y: F64) -> Wish {
  Wish { anchor: Vector { x, y }, half_width: 30, half_height: 15 }
}

test "a label goes just above what it names if that's free" {
  expect arrange([wish_at(500.0, 300.0)], [])
    == [some(Area { left: 470, top: 260, right: 530, bottom: 290 })]
}

test "a label goes below what it names if the roof is in the way" {
  ends = [
    Area { left: 0, top: 0, right: 470, bottom: 700 },
    Area { left: 530, top: 0, right: 1400, bottom: 700 },
  ]
  expect arrange([wish_at(500.0, 5.0)], ends)
    == [some(Area { left: 470, top: 15, right: 530, bottom: 45 })]
}

test "labels that name one corner all find room near it" {
  corner = Vector { x: each(0.0, 1400.0), y: each(0.0, 700.0) }
  spots = arrange(List.filled(8, wish_at(corner.x, corner.y)), []).filter_map(it => it)
  expect spots.size == 8 and spots.all(spot => (spot.center() - corner).length() < 200.0)
  for index, spot in spots {
    expect spots[..index].all(other => spot.is_apart_from(other))
  }
}

test "a label is left out if the hall is full" {
  expect arrange([wish_at(500.0, 300.0)], [room]) == [none]
}
