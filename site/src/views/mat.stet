// The plane on its cutting mat, opened out and seen from above, and then from the side. One unit is
// one millimeter, and the nose points right, as it does in the hall.
import ../rules/paper { Facet, Paper, half_width, sheet_length, split, turned_over }
import ../rules/plane { ClipPlace, Shape, tail_depth }
import ../rules/polygon { Line }
import ../rules/vector { Vector, heading }
import ./drawing { moved_to, points }

const clip_wire =
  "M 8 -2 H -9 a 2.5 2.5 0 0 0 0 5 H 12 a 4 4 0 0 0 0 -8 H -12 a 5.5 5.5 0 0 0 0 11 H 6"

// Turns the paper's coordinates into the mat's, for the half on one side of the center crease.
pub fn half(side: Int) -> Text { "matrix(0 {side} -1 0 {sheet_length} 0)" }

fn along(y: F64) -> F64 { sheet_length - y }

// The paper's y under the pointer.
fn pointed_y(event: PointerEvent) -> F64 { along(event.x * 341.0 / event.width - 22.0) }

// The place for the clip that comes nearest to a y on the paper.
fn clip_place(shape: Shape, y: F64) -> ClipPlace {
  ((y - shape.paper.nose()) / shape.paper.length() * 100.0).round().to_int_clamped(0, 50)
}

pub view Mat(shape: Shape, turning: (Paper, Line)?, on.slide_clip: ClipPlace) {
  var is_held = false

  fn grab(event: PointerEvent) {
    is_near = (pointed_y(event) - shape.clip).abs() < 24.0
    if is_near and event.button == 0 { @is_held = true }
  }

  fn drag(event: PointerEvent) {
    if @is_held { on.slide_clip(clip_place(shape, pointed_y(event))) }
  }

  <svg
    class="mat"
    viewBox="-22 -116 341 296"
    role="img"
    aria-label="Your plane"
    on.pointerdown={grab(event)}
    on.pointermove={drag(event)}
    on.pointerup={@is_held = false}
    on.pointercancel={@is_held = false}
  >
    <pattern id="mat-grid" width="20" height="20" patternUnits="userSpaceOnUse">
      <path class="grid" d="M 0 20 V 0 H 20"/>
    </pattern>
    <rect fill="url(#mat-grid)" x="-22" y="-116" width="341" height="296"/>
    <rect class="flat-sheet" y={-half_width} width={sheet_length} height={2.0 * half_width}/>
    for side in [-1, 1] {
      <g class.right={side == 1} transform={half(side)}>
        if turning is some((before, crease)) {
          <Turning key={shape.paper.facets.size} before={before} crease={crease}/>
        } else {
          <Facets facets={shape.paper.facets}/>
        }
        <polygon class="keel" points={points(shape.body().corners)}/>
        <polygon class="tail" points={points(shape.tail().corners)}/>
        <polygon class="wing" points={points(shape.wing().corners)}/>
      </g>
    }
    <Clip x={along(shape.clip)} y={0.0}/>
    <Markers shape={shape}/>
    <SideView shape={shape}/>
  </svg>
}

view Facets(facets: [Facet]) {
  for i, facet in facets key i {
    <polygon class="facet" class.back={facet.shows_back} points={points(facet.outline.corners)}/>
  }
}

// The flap narrows to its crease, and then widens on the other side with its other face up.
view Turning(before: Paper, crease: Line) {
  (staying, flap) = split(before.facets, crease)
  degrees = crease.normal.angle().to_degrees()
  to_crease = "{moved_to(crease.through)} rotate({degrees})"
  from_crease = "rotate({-degrees}) {moved_to(crease.through * -1.0)}"

  <Facets facets={staying}/>
  <g transform={to_crease}>
    <g class="rising"><g transform={from_crease}><Facets facets={flap}/></g></g>
    <g class="falling">
      <g transform={from_crease}><Facets facets={turned_over(flap, crease)}/></g>
    </g>
  </g>
}

view Clip(x: F64, y: F64) {
  <g class="clip" transform={moved_to(Vector { x, y })}>
    <rect x="-22" y="-14" width="44" height="28"/>
    <path class="shade" d={clip_wire}/>
    <path class="wire" d={clip_wire}/>
  </g>
}

view Markers(shape: Shape) {
  <g class="lift" transform={moved_to(Vector { x: along(shape.lift_point_and_chord().0) })}>
    <path d="M 0 -52 V 0"/>
    <path class="head" d="M -5 -46 l 5 -10 l 5 10 Z"/>
    <text y="-61">"lift"</text>
  </g>
  <g class="balance" transform={moved_to(Vector { x: along(shape.balance_point()) })}>
    <path d="M 0 52 V 0"/>
    <path class="head" d="M -5 46 l 5 10 l 5 -10 Z"/>
    <text y="69">"weight"</text>
  </g>
}

// The keel hangs from the wing's crease, and the tail stands up from its hinge.
view SideView(shape: Shape) {
  keel = shape.body().corners.map(it => Vector { x: along(it.y), y: shape.keel - it.x })
  hinge = Vector { x: tail_depth }
  tip = hinge - heading(shape.bend.to_radians()) * tail_depth
  front = Vector { x: along(shape.wing().bounds().0.y) }

  <g transform="translate(0 {150.0 - shape.keel / 2.0})">
    <polygon class="facet side" points={points(keel)}/>
    <polyline class="wing-edge" points={points([front, hinge])}/>
    <polyline class="tail-edge" points={points([hinge, tip])}/>
    <Clip x={along(shape.clip)} y={shape.keel - 4.0}/>
  </g>
}
