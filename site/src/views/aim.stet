// The plane in the thrower's hand, and the arrow that's dragged to aim it.
import ../rules/flight { Throw }
import ../rules/vector { Vector }
import ../stance
import ../workbench
import ./drawing { in_hall, moved_to }
import ./paper_plane { PaperPlane }

// The arrow shows how far a throw would go in this many seconds, if nothing slowed it.
const arrow_seconds = 0.3

pub fn arrow_tip(hand: Vector, throw: Throw) -> Vector { hand + throw.velocity() * arrow_seconds }

// The throw whose arrow comes nearest to a point.
pub fn throw_toward(hand: Vector, point: Vector) -> Throw {
  velocity = (point - hand) / arrow_seconds
  Throw {
    angle: velocity.angle().to_degrees().round().to_int_clamped(-30, 80),
    speed: (velocity.length() * 10.0).round().to_int_clamped(20, 80),
  }
}

pub view Aim(hand: Vector) {
  throw = stance.throw
  length = throw.velocity().length() * arrow_seconds * 100.0

  <g class="aim" transform="{moved_to(in_hall(hand))} rotate({-throw.angle})">
    <path class="shaft" d="M 0 0 H {length}"/>
    <g class="handle" transform="translate({length.to_fixed(1)})">
      <circle class="reach" r="40"/>
      <circle r="15"/>
      <path d="M -4 -7 L 5 0 L -4 7"/>
    </g>
  </g>
  <PaperPlane shape={workbench.shape} position={hand} pitch={throw.velocity().angle()}/>
}
