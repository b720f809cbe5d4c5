// A flight's speed and its wing's angle, against time. Dragging across it moves the plane in the
// hall.
import ../on_show
import ../playback
import ../rules/flight { Flight, Sample, steps_a_second }
import ../rules/trace { Stretch }
import ../rules/vector { Vector }
import ./drawing { moved_to, points, steps_along }

// There's room on the right for half of the last second's label.
const width = 530.0
const left = 40.0
const right = 510.0

// The speed is drawn between the first two of these heights, and the angle between the others.
const speed_top = 24.0
const speed_bottom = 124.0
const angle_top = 156.0
const angle_bottom = 228.0

const steepest = 45.0

fn x_at(step: Int, last_step: Int) -> F64 {
  left + (right - left) * F64(step) / F64(max(last_step, 1))
}

// The top of the speed's scale, which is 10 m/s unless the flight needs more. It's even, so that
// the level halfway up is whole too.
fn fastest_level(flight: Flight) -> F64 {
  2.0 * (max(flight.speeds().max() else 0.0, 10.0) / 2.0).ceil()
}

fn speed_y(speed: F64, fastest: F64) -> F64 {
  speed_bottom - (speed_bottom - speed_top) * speed / fastest
}

fn angle_y(angle: F64) -> F64 {
  angle_bottom - (angle_bottom - angle_top) * min(angle.abs(), steepest) / steepest
}

fn curve(flight: Flight, stretch: Stretch, y_of: fn(Sample) -> F64) -> Text {
  last_step = flight.last_step()
  points(steps_along(stretch)
    .map(step => Vector { x: x_at(step, last_step), y: y_of(flight.samples[step]) }))
}

fn scrub(event: PointerEvent) {
  share = (event.x / event.width * width - left) / (right - left)
  playback.scrub_to((share * F64(on_show.last_step)).round().to_int_clamped(0, on_show.last_step))
}

pub view Chart(flight: Flight) {
  var is_held = false
  live fastest = fastest_level(flight)
  live cursor = x_at(on_show.step, on_show.last_step)

  <svg
    class="chart"
    viewBox="0 0 {width} 250"
    role="img"
    aria-label="Speed and wing angle over time"
    on.pointerdown={
      @is_held = true
      scrub(event)
    }
    on.pointermove={if @is_held { scrub(event) }}
    on.pointerup={@is_held = false}
    on.pointercancel={@is_held = false}
  >
    <Axes last_step={on_show.last_step} fastest={@fastest} limit={flight.airframe.limiting_angle}/>
    <Curves
      flight={flight}
      fastest={@fastest}
      known={Stretch { first: 0, last: on_show.known_step }}
    />
    <path class="cursor" d="M {@cursor.to_fixed(1)} {speed_top} V {angle_bottom}"/>
  </svg>
}

view Axes(last_step: Int, fastest: F64, limit: F64) {
  <text class="title" x={left} y={speed_top - 9.0}>"Speed, m/s"</text>
  for index, speed in [0.0, fastest / 2.0, fastest] key index {
    <Level y={speed_y(speed, fastest)} label={speed.to_fixed(0)}/>
  }
  <text class="title" x={left} y={angle_top - 9.0}>"Wing's angle to the air"</text>
  <Level y={angle_bottom} label="0°"/>
  <Level y={angle_top} label="45°+"/>
  <path class="limit" d="M {left} {angle_y(limit).to_fixed(1)} H {right}"/>
  <text class="level limit-label" x={left - 6.0} y={angle_y(limit) + 4.0}>
    "{limit.to_fixed(0)}°"
  </text>

  seconds = last_step / steps_a_second

  for second in 0..=seconds {
    if seconds <= 10 or second % 2 == 0 {
      <text class="second" x={x_at(second * steps_a_second, last_step)} y="244">"{second} s"</text>
    }
  }
}

view Level(y: F64, label: Str) {
  <path class="rule" d="M {left} {y} H {right}"/>
  <text class="level" x={left - 6.0} y={y + 4.0}>{label}</text>
}

view Curves(flight: Flight, fastest: F64, known: Stretch) {
  last_step = flight.last_step()

  <polyline class="speed" points={curve(flight, known, it => speed_y(it.speed(), fastest))}/>
  <polyline class="angle" points={curve(flight, known, it => angle_y(it.wing_angle()))}/>
  for index, note in on_show.known_notes key index {
    stretch = note.stretch
    match note.topic {
      :stall => <rect
        class="stall-band"
        x={x_at(stretch.first, last_step).to_fixed(1)}
        y={speed_top}
        width={max(x_at(stretch.last, last_step) - x_at(stretch.first, last_step), 1.0).to_fixed(1)}
        height={angle_bottom - speed_top}
      />
      :slowdown(number) => {
        speed = flight.samples[stretch.middle()].speed()
        pin = Vector {
          x: x_at(stretch.middle(), last_step) + 8.0,
          y: speed_y(speed, fastest) - 15.0,
        }
        <polyline
          class="slowing"
          points={curve(flight, stretch, it => speed_y(it.speed(), fastest))}
        />
        <g class="pin" transform={moved_to(pin)}><circle r="9"/><text y="4">"{number}"</text></g>
      }
    }
  }
}
