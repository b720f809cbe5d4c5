// The picture of the hall.
import ../game
import ../gestures
import ../on_show
import ../rules/challenges { Challenge }
import ../rules/hall { hall_height, hall_width }
import ../rules/vector { Vector }
import ../stance
import ./aim { Aim, arrow_tip, throw_toward }
import ./air { Fixture, Stream }
import ./backdrop { Backdrop, Shell }
import ./flight_path { FlightPaths }
import ./furniture { Banner, Bookcase, Thrower }
import ./labels { Labels }
import ./lettering

// The picture shows this many centimeters of wall around the hall.
const margin = 12.0
const width = hall_width * 100.0 + 2.0 * margin

// A press within this many pixels of the arrow's tip takes hold of it.
const grip = 32.0

fn pointed_at(event: PointerEvent) -> Vector {
  centimeters = Vector { x: event.x, y: event.y } * (width / event.width)
  Vector { x: (centimeters.x - margin) / 100.0, y: hall_height - (centimeters.y - margin) / 100.0 }
}

pub view Atrium() {
  var is_held = false
  live hand = stance.challenge.hall().hand

  fn grab(event: PointerEvent) {
    meters = (pointed_at(event) - arrow_tip(@hand, stance.throw)).length()
    is_near = meters * 100.0 * event.width / width <= grip
    if is_near and event.button == 0 and game.can_launch { @is_held = true }
  }

  fn drag(event: PointerEvent) {
    if @is_held and game.can_launch { gestures.aim(throw_toward(@hand, pointed_at(event))) }
  }

  // A finger that holds the arrow mustn't scroll. A `touch-action` on the handle wouldn't do, since
  // Chromium ignores one on a shape inside an svg.
  <svg
    id="atrium"
    class="atrium {stance.challenge.light}"
    viewBox="{-margin} {-margin} {width} {756 + lettering.extra_depth}"
    font-size={lettering.size}
    role="img"
    aria-label="The atrium"
    on.pointerdown={grab(event)}
    on.pointermove={drag(event)}
    on.touchmove={if @is_held { gestures.hold_page_still(event) }}
    on.pointerup={@is_held = false}
    on.pointercancel={@is_held = false}
  >
    <Backdrop/>
    <Setting challenge={stance.challenge}/>
    <Shell/>
    <FlightPaths/>
    if game.can_launch { <Aim hand={@hand}/> }
    if on_show.attempt is some(attempt) { <Labels attempt={attempt}/> }
  </svg>
}

view Setting(challenge: Challenge) {
  hall = challenge.hall()

  for index, vent in hall.vents key index {
    <Fixture vent={vent}/>
    <Stream vent={vent} index={index}/>
  }
  for index, shelf in hall.shelves key index { <Bookcase shelf={shelf} is_target={index == 0}/> }
  for index, block in hall.banners key index { <Banner block={block}/> }
  <Thrower hand={hall.hand}/>
}
