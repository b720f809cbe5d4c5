// A plane in the hall. It's the bench's shape, seen from the side and a little below, and drawn
// larger than life so that it can be seen across the room.
import ../rules/paper { sheet_length }
import ../rules/plane { Shape, tail_depth }
import ../rules/polygon { Line, Polygon }
import ../rules/vector { Vector }
import ./drawing { in_hall, moved_to, points }

// Centimeters in the hall for each millimeter of paper.
const scale = 0.34

// Where a millimeter of each wing's span goes in the picture.
const near_wing = Vector { x: -0.2, y: -0.55 }
const far_wing = Vector { x: 0.12, y: 0.22 }

pub view PaperPlane(shape: Shape, position: Vector, pitch: F64) {
  <g
    class="paper-plane"
    transform="{moved_to(in_hall(position))} rotate({(-pitch.to_degrees()).to_fixed(1)})"
  >
    <Folded shape={shape}/>
  </g>
}

view Folded(shape: Shape) {
  keel = shape.body().corners.map(it => Vector { x: -it.y, y: shape.keel - it.x })
  hinge = Line.facing(90.0, Vector { y: sheet_length - tail_depth })
  wing = shape.wing().cut(hinge) else shape.wing()

  // The plane turns about its balance point, at the foot of the keel.
  <g transform="scale({scale}) translate({shape.balance_point()} {-shape.keel})">
    <polygon class="far" points={projected(shape, wing, far_wing)}/>
    <polygon class="far" points={projected(shape, shape.tail(), far_wing)}/>
    <polygon class="keel" points={points(keel)}/>
    <polygon class="near" points={projected(shape, wing, near_wing)}/>
    <polygon class="tail" points={projected(shape, shape.tail(), near_wing)}/>
    <path d="M {-shape.clip - 12.0} {shape.keel - 3.0} h 24"/>
  </g>
}

fn projected(shape: Shape, part: Polygon, outward: Vector) -> Text {
  points(part.corners.map(corner => {
    rise = max(corner.y - (sheet_length - tail_depth), 0.0) * shape.bend.to_radians().sin()
    Vector { x: -corner.y, y: -rise } + outward * (corner.x - shape.keel)
  }))
}
