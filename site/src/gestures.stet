// A finger moves a slider, the clip or the arrow before anyone can tell that it came down to scroll
// or to pinch. So this notes what each touch found, and goes back to that once it's plain. Every
// change to the aim, and every change to the plane by hand, comes through here.
import browser
import ./playback
import ./rules/flight { Throw }
import ./stance
import ./workbench { HandChange }

// What a touch found as it came down. A part is none when there's nothing to go back to.
data Found { throw: Throw? = none, bench: workbench.Snapshot? = none, step: Int? = none }

var found = Found {}

// Whether the touch has turned out to be a scroll or a pinch. From then until the last finger
// lifts, the plane and the aim take no changes.
var is_taken_over = false

pub fn aim(next: Throw) {
  if not @is_taken_over { stance.aim(next) }
}

pub fn change_plane(change: HandChange) {
  if not @is_taken_over { workbench.make(change) }
}

// Keeps the page from scrolling under a finger that drags, but lets a pinch zoom it.
pub fn hold_page_still(event: BasicEvent) {
  if not @is_taken_over { event.prevent_default() }
}

// A replay moves the time by itself, and a scroll mustn't stop that or wind it back. So the time is
// only noted and put back for a finger on the Time slider, which calls these two.
pub fn begin_scrub(step: Int) { @found.step = step }

pub fn cancel_scrub() {
  if @found.step.take() is some(step) { playback.scrub_to(step) }
}

task listen {
  document.on_pointerdown(event => if event.is_primary { begin() })
  document.on_pointerup(_ => end())
  document.on_pointercancel(_ => take_over())

  // Pointer events stop once the browser scrolls or zooms, but its sliders still follow a finger.
  document.on_touchstart(event => count(event.touches.size), passive: true)
  document.on_touchend(event => count(event.touches.size), passive: true)
  document.on_touchcancel(event => count(event.touches.size), passive: true)

  // The keys work even if no lifting was heard, as when what a finger came down on has left the
  // page.
  document.on_keydown(_ => @is_taken_over = false)
}

fn begin() {
  @is_taken_over = false
  @found.throw = stance.throw
  @found.bench = workbench.snapshot()
}

fn end() {
  @found.throw = none
  @found.bench = none
}

fn take_over() {
  if @found.throw.take() is some(throw) and throw != stance.throw { stance.aim(throw) }
  if @found.bench.take() is some(snapshot) { workbench.restore(snapshot) }
  @is_taken_over = true
}

fn count(fingers: Int) {
  if fingers == 0 { @is_taken_over = false }
  if fingers >= 2 { take_over() }
}
