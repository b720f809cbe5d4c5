// A plain model in whole numbers, so that nothing is rounded. It goes by which side of the move's
// line each corner is on, and never divides.
data Spot { x: Int, y: Int }

fn Spot.vector(self) -> Vector { Vector { x: F64(@x), y: F64(@y) } }

fn side(from: Spot, to: Spot, x: Int, y: Int) -> Int {
  (to.x - from.x) * (y - from.y) - (to.y - from.y) * (x - from.x)
}

const box = Block { left: 2.0, right: 5.0, bottom: 2.0, top: 4.0 }

fn model_lands(from: Spot, to: Spot) -> Bool {
  from.y > 4 and to.y <= 4 and side(from, to, 2, 4) * side(from, to, 5, 4) <= 0
}

fn model_touches(from: Spot, to: Spot) -> Bool {
  if max(from.x, to.x) < 2 or min(from.x, to.x) > 5 { return false }
  if max(from.y, to.y) < 2 or min(from.y, to.y) > 4 { return false }
  sides = [(2, 2), (2, 4), (5, 2), (5, 4)].map(((x, y)) => side(from, to, x, y))
  sides.any(it => it <= 0) and sides.any(it => it >= 0)
}

// These take in moves that stand still, slide along an edge, or just meet a corner.
test "every move on a grid lands on a block, or touches it, when a plain model says so" {
  spots = List.filled_by(8 * 7, i => Spot { x: i % 8, y: i / 8 })
  for from in spots {
    for to in spots {
      expect box.is_landed_on(from.vector(), to.vector()) == model_lands(from, to)
      expect box.is_touched(from.vector(), to.vector()) == model_touches(from, to)
    }
  }
}
