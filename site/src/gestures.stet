// A finger moves a slider, the clip or the arrow before anyone can tell that it came down to scroll
// or to pinch. Once that's plain, the plane and the aim go back to what the touch found.
import browser
import ./rules/flight { Throw }
import ./stance
import ./workbench

// Whether the touch has turned out to be a scroll or a pinch. From then until the last finger
// lifts, the plane and the aim take no changes.
pub var is_taken_over = false

var throw_before: Throw? = none

task listen {
  document.on_pointerdown(event => if event.is_primary { begin() })
  document.on_pointerup(_ => end())
  document.on_pointercancel(_ => take_over())

  // Pointer events stop once the browser scrolls or zooms, but its sliders still follow a finger.
  document.on_touchstart(event => count(event.touches.size), passive: true)
  document.on_touchend(event => count(event.touches.size), passive: true)
  document.on_touchcancel(event => count(event.touches.size), passive: true)

  // The keys work even if no lifting was heard, as when what a finger came down on has left the
  // page.
  document.on_keydown(_ => @is_taken_over = false)
}

fn begin() {
  @is_taken_over = false
  @throw_before = stance.throw
  workbench.begin_gesture()
}

fn end() {
  @throw_before = none
  workbench.end_gesture()
}

fn take_over() {
  if @throw_before.take() is some(throw) and throw != stance.throw { stance.aim(throw) }
  workbench.cancel_gesture()
  @is_taken_over = true
}

fn count(fingers: Int) {
  if fingers == 0 { @is_taken_over = false }
  if fingers >= 2 { take_over() }
}
