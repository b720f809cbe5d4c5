// The plane that's being folded. Nothing here knows about launches, so refolding is always free.
import json { Json }
import storage
import ./rules/airframe { Airframe }
import ./rules/paper { Fold, Paper }
import ./rules/patterns { design_of }
import ./rules/plane { Bend, ClipPlace, Design, Keel, Shape }
import ./rules/polygon { Line }

data Bench { design: Design }
Bench is Json

live saved = storage.slot("bench", Bench { design: design_of(:glider) })

pub live design = @saved.value.design
pub live shape = Shape.of(@design)
pub live airframe = Airframe.of(@shape)

// For a moment after a fold, this is the paper as it was and the crease, so that the flap can be
// seen to turn.
pub var turning: (Paper, Line)? = none

action show_turning(before: Paper, crease: Line) {
  restart if running

  @turning = (before, crease)
  await sleep(500ms)
  @turning = none
}

pub fn put(next: Design) {
  @turning = none
  @saved.set(Bench { design: next })
}

pub fn add_fold(fold: Fold) {
  if not @design.can_add(fold) { return }
  before = copy @shape.paper
  put(Design { ..@design, folds: @design.folds + [fold] })
  show_turning(before, before.crease(fold))
}

pub fn unfold() {
  put(Design { ..@design, folds: @design.folds[..max(@design.folds.size - 1, 0)] })
}

pub fn set_keel(keel: Keel) { put(Design { ..@design, keel }) }
pub fn set_bend(bend: Bend) { put(Design { ..@design, bend }) }
pub fn set_clip(clip: ClipPlace) { put(Design { ..@design, clip }) }
