// Something solid in the hall, and whether a straight move meets it. Lengths are in meters.
import ./vector { Vector }

pub data Block { left: F64, right: F64, bottom: F64 = 0.0, top: F64 }

pub fn Block.middle(self) -> F64 { (@left + @right) / 2.0 }

// The claims allow a nanometer for rounding, and cover places far beyond the hall's walls.
const hair = 1e-9

pub spec fn is_nearby(point: Vector) -> Bool { point.x.abs() <= 100.0 and point.y.abs() <= 100.0 }

pub spec fn Block.is_nearby(self) -> Bool {
  -100.0 <= @left <= @right <= 100.0 and -100.0 <= @bottom <= @top <= 100.0
}

// Whether a place is at least this far inside. A negative depth takes in what's just outside.
spec fn is_between(low: F64, high: F64, place: F64, depth: F64) -> Bool {
  low + depth <= place <= high - depth
}

spec fn Block.holds(self, point: Vector, depth: F64) -> Bool {
  is_between(@left, @right, point.x, depth) and is_between(@bottom, @top, point.y, depth)
}

// Where a move is when it's at the height of the block's top.
pub spec fn touchdown(block: Block, from: Vector, to: Vector) -> Vector {
  from.toward(to, (block.top - from.y) / (to.y - from.y))
}

// The move comes down to the height of the block's top, and is between its ends when it gets there.
// It may begin or end beyond them.
pub spec fn comes_down_on(block: Block, from: Vector, to: Vector) -> Bool {
  to.y <= block.top < from.y and block.left <= touchdown(block, from, to).x <= block.right
}

// Some point of the move is inside the block.
pub spec fn cuts_into(block: Block, from: Vector, to: Vector) -> Bool {
  block.is_nearby() and is_nearby(from) and is_nearby(to) and any share: F64 {
    0.0 <= share <= 1.0 and block.holds(from.toward(to, share), hair)
  }
}

// Some point of the move is on the block or inside it.
pub spec fn meets(block: Block, from: Vector, to: Vector) -> Bool {
  if block.is_nearby() and is_nearby(from) and is_nearby(to) {
    any share: F64 {
      0.0 <= share <= 1.0 and block.holds(from.toward(to, share), -hair)
    }
  }
}

// How much of a move along one axis has been made when it gets to this level.
fn share_at(level: F64, from: F64, to: F64) -> F64 {
  spec is_passed = from != to and (from <= level <= to or to <= level <= from)
  claim if is_passed and from.abs() <= 100.0 and to.abs() <= 100.0 {
    0.0 <= result <= 1.0 and (from + (to - from) * result - level).abs() <= 1e-12
  }

  (level - from) / (to - from)
}

pub fn Block.is_landed_on(self, from: Vector, to: Vector) -> Bool {
  claim result == comes_down_on(self, from, to)

  // However that's worked out, a landing's move really has a point on the top.
  claim if result and is_nearby(from) and is_nearby(to) {
    any share: F64 {
      0.0 <= share <= 1.0
        and (from.toward(to, share).y - @top).abs() <= hair
        and @left <= from.toward(to, share).x <= @right
    }
  }

  if not (to.y <= @top < from.y) { return false }
  share = share_at(@top, from.y, to.y)
  @left <= from.toward(to, share).x <= @right
}

// The first and the last share of a move along one axis at which it's between two levels.
fn shares_between(low: F64, high: F64, from: F64, to: F64) -> (F64, F64)? {
  spec is_near = from.abs() <= 100.0 and to.abs() <= 100.0 and -100.0 <= low <= high <= 100.0
  claim if is_near {
    every share: F64 {
      if 0.0 <= share <= 1.0 and is_between(low, high, from + (to - from) * share, hair) {
        result is some((first, last)) and first <= share <= last
      }
    }
  }

  claim if is_near and result is some((first, last)) { 0.0 <= first <= 1.0 and 0.0 <= last <= 1.0 }

  claim every share: F64 {
    if is_near and result is some((first, last)) and first <= share <= last {
      is_between(low, high, from + (to - from) * share, -hair)
    }
  }

  if max(from, to) < low or min(from, to) > high { return none }
  first = if from < low {
    share_at(low, from, to)
  } else if from > high {
    share_at(high, from, to)
  } else {
    0.0
  }

  last = if to < low {
    share_at(low, from, to)
  } else if to > high {
    share_at(high, from, to)
  } else {
    1.0
  }

  (first, last)
}

// Whether any of the move is in the block, even if it only cuts across a corner.
pub fn Block.is_touched(self, from: Vector, to: Vector) -> Bool {
  claim if cuts_into(self, from, to) { result }
  claim if result { meets(self, from, to) }

  @shares_inside(from, to) is not none
}

// Where a move that lands on the block comes down.
pub fn Block.landing(self, from: Vector, to: Vector) -> Vector {
  from.toward(to, share_at(@top, from.y, to.y))
}

// The first and the last share of a move at which it's in the block, if it ever is.
pub fn Block.shares_inside(self, from: Vector, to: Vector) -> (F64, F64)? {
  claim if result is some((first, _)) and @is_nearby() and is_nearby(from) and is_nearby(to) {
    0.0 <= first <= 1.0 and @holds(from.toward(to, first), -hair)
  }

  (first_x, last_x) = try shares_between(@left, @right, from.x, to.x)
  (first_y, last_y) = try shares_between(@bottom, @top, from.y, to.y)
  (first, last) = (max(first_x, first_y), min(last_x, last_y))

  // The point at the first share is between the block's ends, and between its bottom and its top.
  proof if first <= last and @is_nearby() and is_nearby(from) and is_nearby(to) {
    prove is_between(@left, @right, from.x + (to.x - from.x) * first, -hair)
    prove is_between(@bottom, @top, from.y + (to.y - from.y) * first, -hair)
  }

  if first <= last { (first, last) } else { none }
}
