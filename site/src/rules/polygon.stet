// Convex polygons, and the straight lines that cut and mirror them.
import ./vector { Vector, heading }

// Corners that are closer to a line than this are on it, so that rounding leaves no slivers.
const hair = 1e-6

// A line has two sides. Its `normal` has length one, and points to the side called "beyond".
pub data Line { through: Vector, normal: Vector }

// The line through a point whose normal is this many degrees from the x axis.
pub fn Line.facing(degrees: F64, through: Vector) -> Line {
  Line { through, normal: heading(degrees.to_radians()) }
}

pub fn Line.reversed(self) -> Line { Line { through: @through, normal: @normal * -1.0 } }

fn Line.distance_beyond(self, point: Vector) -> F64 { (point - @through).dot(@normal) }

pub data Polygon { corners: List<Vector> }

pub fn Polygon.rectangle(width: F64, height: F64) -> Polygon {
  Polygon {
    corners: [Vector {}, Vector { x: width }, Vector { x: width, y: height }, Vector { y: height }],
  }
}

fn Polygon.edges(self) -> List<(Vector, Vector)> {
  List.filled_by(@corners.size, i => (@corners[i], @corners[(i + 1) % @corners.size]))
}

// Mirroring a polygon reverses the order of its corners, and with it the sign of this.
fn Polygon.signed_area(self) -> F64 { @edges().sum(((from, to)) => from.cross(to)) / 2.0 }

pub fn Polygon.area(self) -> F64 { @signed_area().abs() }

// The point on which the polygon would balance, if it were cut out of card.
pub fn Polygon.center(self) -> Vector {
  var moment = Vector {}
  for (from, to) in @edges() { moment += (from + to) * from.cross(to) }
  moment / (6.0 * @signed_area())
}

// How far the polygon reaches along each axis, as its least and its greatest corner.
pub fn Polygon.bounds(self) -> (Vector, Vector) {
  var least = @corners.first() else Vector {}
  var most = least
  for corner in @corners {
    least = Vector { x: min(least.x, corner.x), y: min(least.y, corner.y) }
    most = Vector { x: max(most.x, corner.x), y: max(most.y, corner.y) }
  }

  (least, most)
}

// What's left when all that's beyond the line is cut away, or none if nothing is.
pub fn Polygon.cut(self, line: Line) -> Polygon? {
  if @corners.all(corner => line.distance_beyond(corner) > -hair) { return none }

  var corners = List<Vector>()
  for (from, to) in @edges() {
    (start, end) = (line.distance_beyond(from), line.distance_beyond(to))
    if start <= hair { corners.push(from) }
    if min(start, end) < -hair and max(start, end) > hair {
      corners.push(from.toward(to, start / (start - end)))
    }
  }

  Polygon { corners }
}

pub fn Polygon.mirrored(self, line: Line) -> Polygon {
  Polygon { corners: @corners.map(it => it - line.normal * (2.0 * line.distance_beyond(it))) }
}

// Whether no part of the other polygon sticks out of this one.
pub fn Polygon.covers(self, other: Polygon) -> Bool {
  winding = @signed_area().sign()
  @edges().all(((from, to)) => {
    along = (to - from) / (to - from).length()
    other.corners.all(corner => along.cross(corner - from) * winding > -hair)
  })
}
