// Finds room for labels in the picture of the hall. Lengths are in centimeters, with y running down
// from the roof.
import math { pi }
import ./vector { Vector }

pub data Area { left: Int, top: Int, right: Int, bottom: Int }

const room = Area { left: 0, top: 0, right: 1400, bottom: 700 }

// A label stands at least this far from what it names.
const least_gap = 10

pub fn Area.around(center: Vector, half_width: Int, half_height: Int) -> Area {
  (x, y) = (whole(center.x), whole(center.y))
  Area {
    left: x - half_width,
    top: y - half_height,
    right: x + half_width,
    bottom: y + half_height,
  }
}

fn whole(length: F64) -> Int { length.round().to_int_clamped(-10_000, 10_000) }

pub fn Area.center(self) -> Vector {
  Vector { x: F64(@left + @right), y: F64(@top + @bottom) } / 2.0
}

// The least area that covers both.
pub fn Area.joined(self, other: Area) -> Area {
  Area {
    left: min(@left, other.left),
    top: min(@top, other.top),
    right: max(@right, other.right),
    bottom: max(@bottom, other.bottom),
  }
}

fn Area.is_apart_from(self, other: Area) -> Bool {
  @right <= other.left or other.right <= @left or @bottom <= other.top or other.bottom <= @top
}

fn Area.is_in_room(self) -> Bool {
  room.left <= @left and @right <= room.right and room.top <= @top and @bottom <= room.bottom
}

pub type HalfSize = Int where 1 <= it <= 700

// A label's size, and the point that it names.
pub data Wish { anchor: Vector, half_width: HalfSize, half_height: HalfSize }

spec fn overlap(a: Area, b: Area) -> Bool {
  max(a.left, b.left) < min(a.right, b.right) and max(a.top, b.top) < min(a.bottom, b.bottom)
}

spec fn fits(area: Area, wish: Wish) -> Bool {
  area.right - area.left == 2 * wish.half_width
    and area.bottom - area.top == 2 * wish.half_height
    and 0 <= area.left
    and area.right <= 1400
    and 0 <= area.top
    and area.bottom <= 700
}

// A label has all the room that it asked for, inside the hall, and covers nothing else.
spec fn is_placed(area: Area, wish: Wish, obstacles: [Area], others: [Area?]) -> Bool {
  fits(area, wish)
    and (every obstacle in obstacles { not overlap(area, obstacle) })
    and every other in others {
      if other is some(spot) { not overlap(area, spot) }
    }
}

// Gives each label in turn a free spot near its anchor, or none if the hall is full.
pub fn arrange(wishes: [Wish], obstacles: [Area]) -> List<Area?> {
  claim result.size == wishes.size
  claim every index, spot in result {
    if spot is some(area) { is_placed(area, wishes[index], obstacles, result[..index]) }
  }

  var spots = List<Area?>(), taken = List<Area>()
  taken.extend(obstacles)
  for wish in wishes {
    invariant every index, earlier in spots {
      if earlier is some(area) {
        taken.has(area) and is_placed(area, wishes[index], obstacles, spots[..index])
      }
    }

    spot = free_spot(wish, taken)
    if spot is some(area) { taken.push(area) }
    spots.push(spot)
  }

  spots
}

// Tries wider and wider rings around the anchor, each from its top and down both of its sides.
fn free_spot(wish: Wish, taken: [Area]) -> Area? {
  claim if result is some(area) {
    fits(area, wish) and every other in taken { not overlap(area, other) }
  }

  for ring in 0..room.right / wish.half_height {
    gap = least_gap + ring * wish.half_height
    turns = 6 + 2 * ring
    for turn in 0..=turns {
      angle = pi * F64(turn) / F64(turns)
      for side in [-1.0, 1.0] {
        offset = Vector {
          x: side * angle.sin() * F64(wish.half_width + gap),
          y: -angle.cos() * F64(wish.half_height + gap),
        }

        spot = Area.around(wish.anchor + offset, wish.half_width, wish.half_height)
        if spot.is_in_room() and taken.all(other => spot.is_apart_from(other)) { return spot }
      }
    }
  }

  none
}
