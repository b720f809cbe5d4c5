// Helpers for writing SVG.
import ../rules/hall { hall_height }
import ../rules/trace { Stretch }
import ../rules/vector { Vector }

// The hall is drawn in centimeters, with y running down from the roof.
pub fn in_hall(point: Vector) -> Vector { Vector { x: point.x * 100.0, y: hall_y(point.y) } }
pub fn hall_y(height: F64) -> F64 { (hall_height - height) * 100.0 }

pub fn pair(point: Vector) -> Text { "{point.x.to_fixed(1)},{point.y.to_fixed(1)}" }

// The `points` of a polygon or a polyline.
pub fn points(corners: [Vector]) -> Text { corners.map(pair).join(" ") }

pub fn moved_to(point: Vector) -> Text { "translate({pair(point)})" }

// The steps of a flight to draw a line through. Every few are enough, but both ends are exact.
pub fn steps_along(stretch: Stretch) -> List<Int> {
  Stretch { first, last } = stretch
  List.filled_by((last - first).ceil_div(4), i => first + 4 * i) + [last]
}
