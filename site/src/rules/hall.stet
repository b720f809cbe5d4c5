// The hall as it's seen from the side: what's solid in it, and how its air moves. Lengths are in
// meters, with x running from the left wall and y up from the floor.
import ./block { Block, comes_down_on, cuts_into, is_nearby, meets }
import ./vector { Vector, heading }

pub const hall_width = 14.0
pub const hall_height = 7.0

// A bookcase stands on the floor, and a plane can land on its top.
pub data Shelf { name: Text, block: Block }

// A radiator stands at this x. So does an open door, whose draft blows this many degrees up from
// the rightward direction.
pub type Vent = radiator(x: F64) | door(x: F64, degrees: F64)

// A stream of air that widens as it goes. It's fastest along its middle, and fades to nothing at
// its sides and its ends.
pub data Current { source: Vector, direction: Vector, length: F64, half_width: F64, speed: F64 }

pub fn Vent.current(self) -> Current {
  match self {
    :radiator(x) => Current {
      source: Vector { x, y: 0.6 },
      direction: Vector { y: 1.0 },
      length: 6.4,
      half_width: 0.9,
      speed: 2.0,
    }
    :door(x, degrees) => Current {
      source: Vector { x, y: 1.0 },
      direction: heading(degrees.to_radians()),
      length: 6.5,
      half_width: 1.0,
      speed: 2.0,
    }
  }
}

pub fn Current.half_width_at(self, along: F64) -> F64 { @half_width + 0.09 * along }

// How far a point is along the current, from 0 to 1, and across it, from -1 to 1.
fn Current.locate(self, point: Vector) -> (F64, F64) {
  offset = point - @source
  along = offset.dot(@direction)
  (along / @length, @direction.cross(offset) / @half_width_at(along))
}

pub fn Current.reaches(self, point: Vector) -> Bool {
  (along, across) = @locate(point)
  0.0 < along < 1.0 and across.abs() < 1.0
}

fn Current.wind(self, point: Vector) -> Vector {
  (along, across) = @locate(point)
  fade = min(min(along / 0.05, (1.0 - along) / 0.3), 1.0)
  @direction * (@speed * fade * (1.0 - across * across))
}

pub data Hall {
  // Where the plane leaves the thrower's hand.
  hand: Vector,
  shelves: List<Shelf> = [],
  banners: List<Block> = [],
  vents: List<Vent> = [],
}

pub fn Hall.wind(self, point: Vector) -> Vector {
  // Away from the radiators and the open doors, the air is still.
  claim if every vent in @vents { not vent.current().reaches(point) } { result == Vector {} }

  var wind = Vector {}
  for vent in @vents {
    current = vent.current()
    if current.reaches(point) { wind += current.wind(point) }
  }

  wind
}

// What a flight ends on. A shelf is named by its place in the hall's list.
pub type Contact = shelf_top(Int) | shelf_side(Int) | banner | wall | roof | floor

// The move lands on no shelf, cuts into no shelf or banner, and ends between the walls, the floor
// and the roof.
pub spec fn Hall.is_clear(self, from: Vector, to: Vector) -> Bool {
  (every shelf in @shelves {
    not comes_down_on(shelf.block, from, to) and not cuts_into(shelf.block, from, to)
  })
    and (every banner in @banners { not cuts_into(banner, from, to) })
    and (not is_nearby(to) or (0.0 < to.x < hall_width and 0.0 < to.y < hall_height))
}

// What a plane meets in one straight move, if anything. A move is a few centimeters, and so is
// taken to be too short to land on a shelf and meet something else as well.
pub fn Hall.contact(self, from: Vector, to: Vector) -> Contact? {
  // A plane lands on a shelf only by coming down through its top, and it only hits what's there.
  claim match result {
    some(:shelf_top(index)) =>
      0 <= index < @shelves.size and comes_down_on(@shelves[index].block, from, to)
    some(:shelf_side(index)) =>
      0 <= index < @shelves.size and meets(@shelves[index].block, from, to)
    some(:banner) => any banner in @banners { meets(banner, from, to) }
    some(:floor) => to.y <= 0.0
    some(:roof) => to.y >= hall_height
    some(:wall) => to.x <= 0.0 or to.x >= hall_width
    none => @is_clear(from, to)
  }

  // Every move that comes down through a top is a landing. Of two tops, the first listed counts.
  claim every index, shelf in @shelves {
    if comes_down_on(shelf.block, from, to) { result is some(:shelf_top(first)) and first <= index }
  }

  for index, shelf in @shelves {
    if shelf.block.is_landed_on(from, to) { return :shelf_top(index) }
  }

  for index, shelf in @shelves {
    if shelf.block.is_touched(from, to) { return :shelf_side(index) }
  }

  if @banners.any(banner => banner.is_touched(from, to)) { return :banner }
  if to.y <= 0.0 { return :floor }
  if to.y >= hall_height { return :roof }
  if to.x <= 0.0 or to.x >= hall_width { :wall } else { none }
}

// Where a move first touches what `contact` found that it meets.
pub fn Hall.first_touch(self, contact: Contact, from: Vector, to: Vector) -> Vector {
  room = Block { left: 0.0, right: hall_width, top: hall_height }
  share = match contact {
    :shelf_top(index) => return @shelves[index].block.landing(from, to)
    :shelf_side(index) => @shelves[index].block.shares_inside(from, to).map(it => it.0)
    :banner => @banners.filter_map(banner => banner.shares_inside(from, to).map(it => it.0)).min()
    :wall | :roof | :floor => room.shares_inside(from, to).map(it => it.1)
  }

  from.toward(to, share else panic("the move starts in the hall, and meets its contact"))
}
