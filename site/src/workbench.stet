// The plane that's being folded. Nothing here knows about launches, so refolding is always free.
import json { Json }
import storage
import ./other_tabs
import ./rules/airframe { Airframe }
import ./rules/paper { Fold, Paper }
import ./rules/patterns { design_of }
import ./rules/plane { Bend, ClipPlace, Design, Keel, Shape }
import ./rules/polygon { Line }

data Bench { design: Design }
Bench is Json

// Put back would erase another tab's work, so a change from there ends the offer.
live saved =
  storage.slot("bench", Bench { design: design_of(:glider) }, on.outside_change: @set_aside = none)

live follower = other_tabs.follower(@saved, "bench", on.outside_change: @set_aside = none)

pub live design = @saved.value.design
pub live shape = Shape.of(@design)
pub live airframe = Airframe.of(@shape)

// The plane from before the latest run of patterns, Reuses and suggestions.
var set_aside: Design? = none
pub live can_put_back = @set_aside is some(kept) and kept != @design

// While a pointer is down on the bench, this is the plane that it found there, and the one that was
// set aside.
var before_gesture: (Design, Design)? = none

// For a moment after a fold, this is the paper as it was and the crease, so that the flap can be
// seen to turn.
pub var turning: (Paper, Line)? = none

action show_turning(before: Paper, crease: Line) {
  restart if running

  @turning = (before, crease)
  await sleep(500ms)
  @turning = none
}

fn put(next: Design) {
  @turning = none
  @saved.set(Bench { design: next })
}

pub fn replace(next: Design) {
  // However many replacements follow, the plane that's kept is the one from before the first.
  claim @set_aside == some(old @set_aside else old @design)

  kept = copy (@set_aside else @design)
  put(next)
  @set_aside = kept
}

pub fn put_back() {
  if @set_aside.take() is some(kept) { put(kept) }
}

fn change_by_hand(next: Design) {
  if next != @design { @set_aside = none }
  put(next)
}

pub fn begin_gesture() {
  if @set_aside is some(kept) { @before_gesture = (@design, kept) }
}

pub fn end_gesture() { @before_gesture = none }

// A finger moves a slider even if it only came down to scroll. Once the controls have undone that,
// the plane hasn't been changed by hand, so the offer stands.
pub fn cancel_gesture() {
  if @before_gesture is some((found, kept)) and found == @design {
    @set_aside = kept
    end_gesture()
  }
}

pub fn add_fold(fold: Fold) {
  if not @design.can_add(fold) { return }
  before = copy @shape.paper
  change_by_hand(Design { ..@design, folds: @design.folds + [fold] })
  show_turning(before, before.crease(fold))
}

pub fn unfold() {
  change_by_hand(Design { ..@design, folds: @design.folds[..max(@design.folds.size - 1, 0)] })
}

pub fn set_keel(keel: Keel) { change_by_hand(Design { ..@design, keel }) }
pub fn set_bend(bend: Bend) { change_by_hand(Design { ..@design, bend }) }
pub fn set_clip(clip: ClipPlace) { change_by_hand(Design { ..@design, clip }) }
