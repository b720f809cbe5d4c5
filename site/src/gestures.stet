// A finger moves a slider, the clip or the arrow before anyone can tell that it came down to scroll
// or to pinch. Once that's plain, the plane and the aim go back to what the touch found.
import browser
import ./game
import ./rules/flight { Throw }
import ./workbench

// This lasts from a second finger's coming down until the last one lifts. Meanwhile the plane and
// the aim take no changes.
pub var is_pinching = false

var throw_before: Throw? = none

task listen {
  document.on_pointerdown(event => if event.is_primary { begin() })
  document.on_pointerup(_ => end())
  document.on_pointercancel(_ => undo())

  // Pointer events stop once the browser scrolls or zooms, but its sliders still follow a finger.
  document.on_touchstart(event => count(event.touches.size), passive: true)
  document.on_touchend(event => count(event.touches.size), passive: true)
  document.on_touchcancel(event => count(event.touches.size), passive: true)

  // A finger's lifting is never heard if what it came down on has left the page.
  document.on_keydown(_ => @is_pinching = false)
}

fn begin() {
  @is_pinching = false
  @throw_before = game.throw
  workbench.begin_gesture()
}

fn end() {
  @throw_before = none
  workbench.end_gesture()
}

fn undo() {
  if @throw_before.take() is some(throw) and throw != game.throw { game.aim(throw) }
  workbench.cancel_gesture()
}

fn count(fingers: Int) {
  if fingers == 0 { @is_pinching = false }
  if fingers >= 2 {
    undo()
    @is_pinching = true
  }
}
