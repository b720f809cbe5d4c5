// The plane that's being folded. Nothing here knows about launches, so refolding is always free.
import json { Json }
import ./gestures
import ./other_tabs { shared_value }
import ./rules/airframe { Airframe }
import ./rules/paper { Fold, Paper }
import ./rules/patterns { design_of }
import ./rules/plane { Bend, ClipPlace, Design, Keel, Shape }
import ./rules/polygon { Line }

data Bench { design: Design }
Bench is Json

live saved =
  shared_value("bench", Bench { design: design_of(:glider) }, on.outside_change: let_go())

pub live design = @saved.value.design
pub live shape = Shape.of(@design)
pub live airframe = Airframe.of(@shape)

// The plane from before the latest run of patterns, Reuses and suggestions.
var set_aside: Design? = none
pub live can_put_back = @set_aside is some(kept) and kept != @design

// While a pointer is down, this is the plane that it found on the bench, and any that was set
// aside.
var before_gesture: (Design, Design?)? = none

// For a moment after a fold, this is the paper as it was and the crease, so that the flap can be
// seen to turn.
pub var turning: (Paper, Line)? = none

action show_turning(before: Paper, crease: Line) {
  restart if running

  @turning = (before, crease)
  await sleep(500ms)
  @turning = none
}

// Going back to an earlier plane would erase another tab's work, so a change from there ends that.
fn let_go() {
  @set_aside = none
  end_gesture()
}

fn put(next: Design) {
  @turning = none
  @saved.set(Bench { design: next })
}

pub fn replace(next: Design) {
  // However many replacements follow, the plane that's kept is the one from before the first.
  claim @set_aside == some(old @set_aside else old @design)

  kept = copy (@set_aside else @design)
  put(next)
  @set_aside = kept
}

pub fn put_back() {
  if @set_aside.take() is some(kept) { put(kept) }
}

fn change_by_hand(next: Design) {
  if gestures.is_taken_over { return }
  if next != @design { @set_aside = none }
  put(next)
}

pub fn begin_gesture() { @before_gesture = (@design, @set_aside) }
pub fn end_gesture() { @before_gesture = none }

// A gesture that's undone is no change by hand, so the offer stands.
pub fn cancel_gesture() {
  (found, kept) = @before_gesture.take() else return
  if found != @design { change_by_hand(found) }
  @set_aside = kept
}

pub fn add_fold(fold: Fold) {
  if not @design.can_add(fold) { return }
  before = copy @shape.paper
  change_by_hand(Design { ..@design, folds: @design.folds + [fold] })
  show_turning(before, before.crease(fold))
}

pub fn unfold() {
  change_by_hand(Design { ..@design, folds: @design.folds[..max(@design.folds.size - 1, 0)] })
}

pub fn set_keel(keel: Keel) { change_by_hand(Design { ..@design, keel }) }
pub fn set_bend(bend: Bend) { change_by_hand(Design { ..@design, bend }) }
pub fn set_clip(clip: ClipPlace) { change_by_hand(Design { ..@design, clip }) }
