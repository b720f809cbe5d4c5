// The radiators and the open doors, and the air that each one moves.
import ../rules/hall { Current, Vent }
import ../rules/vector { Vector }
import ./drawing { in_hall, points }

// A place in a current, by meters along it and by its share of the way from the middle to a side.
fn within(current: Current, along: F64, across: F64) -> Vector {
  sideways = Vector { x: -current.direction.y, y: current.direction.x }
  in_hall(
    current.source + current.direction * along + sideways * (across * current.half_width_at(along))
  )
}

fn extent(current: Current) -> Text {
  corners = [(0.0, -1.0), (current.length, -1.0), (current.length, 1.0), (0.0, 1.0)]
  points(corners.map(((along, across)) => within(current, along, across)))
}

fn streamline(current: Current, across: F64) -> Text {
  points(List.filled_by(41, i => {
    along = current.length * F64(i) / 40.0
    within(current, along, across + 0.05 * (along * 4.0 + across * 9.0).sin())
  }))
}

pub view Stream(vent: Vent, index: Int) {
  current = vent.current()
  (start, end) = (within(current, 0.0, 0.0), within(current, current.length, 0.0))

  <g class={if vent is :radiator(_) { "stream warm" } else { "stream cool" }}>
    <linearGradient
      id="stream-{index}"
      gradientUnits="userSpaceOnUse"
      x1={start.x}
      y1={start.y}
      x2={end.x}
      y2={end.y}
    >
      <stop stop-opacity="0"/>
      <stop offset="0.06"/>
      <stop offset="0.7" stop-opacity="0.7"/>
      <stop offset="1" stop-opacity="0"/>
    </linearGradient>
    <polygon fill="url(#stream-{index})" points={extent(current)}/>
    for lane in 0..7 {
      <polyline
        stroke="url(#stream-{index})"
        points={streamline(current, F64(lane - 3) * 0.26)}
        style.animation-delay="{-(lane * 370 + index * 210)}ms"
        style.animation-duration="{900 + (lane - 3) * (lane - 3) * 110}ms"
      />
    }
  </g>
}

pub view Fixture(vent: Vent) {
  match vent {
    :radiator(x) => <g class="radiator" transform="translate({x * 100.0} 700)">
      <path class="pipes" d="M -66 -52 H 66 M -66 -18 H 76 V 0 M -54 -10 V 0 M 54 -10 V 0"/>
      for fin in 0..9 {
        <rect x={fin * 15 - 66} y="-64" width="12" height="57" rx="6"/>
      }
    </g>
    :door(x, _) => <g class="door" transform="translate({x * 100.0} 700)">
      <path class="doorway" fill="url(#sky)" d="M -58 0 V -175 A 58 58 0 0 1 58 -175 V 0"/>
      <path class="hedge" d="M -53 0 V -70 q 14 -26 32 -8 q 18 -30 40 -2 q 20 -14 34 8 V 0 Z"/>
      <path class="garden-path" d="M -34 0 L -8 -44 H 8 L 34 0 Z"/>
      for side in [-1, 1] {
        <g transform="scale({side} 1)">
          <path class="leaf" d="M 58 0 V -175 L 94 -192 V 0 Z"/>
          <path class="pane" d="M 66 -84 V -166 L 86 -176 V -88 Z"/>
        </g>
      }
    </g>
  }
}
