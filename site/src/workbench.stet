// The plane that's being folded. Nothing here knows about launches, so refolding is always free.
import json { Json }
import ./other_tabs { shared_value }
import ./rules/airframe { Airframe }
import ./rules/paper { Fold, Paper }
import ./rules/patterns { design_of }
import ./rules/plane { Bend, ClipPlace, Design, Keel, Shape }
import ./rules/polygon { Line }

data Bench { design: Design }
Bench is Json

live saved =
  shared_value("bench", Bench { design: design_of(:glider) }, on.outside_change: let_go())

pub live design = @saved.value.design
pub live shape = Shape.of(@design)
pub live airframe = Airframe.of(@shape)

// The plane from before the latest run of patterns, Reuses and suggestions.
var set_aside: Design? = none
pub live can_put_back = @set_aside is some(kept) and kept != @design

// How many times another tab has changed the plane.
var outside_changes = 0

// For a moment after a fold, this is the paper as it was and the crease, so that the flap can be
// seen to turn.
pub var turning: (Paper, Line)? = none

action show_turning(before: Paper, crease: Line) {
  restart if running

  @turning = (before, crease)
  await sleep(500ms)
  @turning = none
}

// Going back to an earlier plane would erase another tab's work, so a change from there ends that.
fn let_go() {
  @set_aside = none
  @outside_changes += 1
}

fn put(next: Design) {
  @turning = none
  @saved.set(Bench { design: next })
}

pub fn replace(next: Design) {
  // However many replacements follow, the plane that's kept is the one from before the first.
  claim @set_aside == some(old @set_aside else old @design)

  kept = copy (@set_aside else @design)
  put(next)
  @set_aside = kept
}

pub fn put_back() {
  if @set_aside.take() is some(kept) { put(kept) }
}

fn change_by_hand(next: Design) {
  if next != @design { @set_aside = none }
  put(next)
}

pub type HandChange = fold(Fold) | unfold | keel(Keel) | bend(Bend) | clip(ClipPlace)

pub fn make(change: HandChange) {
  match change {
    :fold(fold) => add_fold(fold)
    :unfold => {
      change_by_hand(Design { ..@design, folds: @design.folds[..max(@design.folds.size - 1, 0)] })
    }
    :keel(keel) => change_by_hand(Design { ..@design, keel })
    :bend(bend) => change_by_hand(Design { ..@design, bend })
    :clip(clip) => change_by_hand(Design { ..@design, clip })
  }
}

fn add_fold(fold: Fold) {
  if not @design.can_add(fold) { return }
  before = copy @shape.paper
  change_by_hand(Design { ..@design, folds: @design.folds + [fold] })
  show_turning(before, before.crease(fold))
}

// The bench at one moment, with its offer to put a plane back.
pub type Snapshot { design: Design, set_aside: Design?, outside_changes: Int }

pub fn snapshot() -> Snapshot {
  Snapshot { design: @design, set_aside: @set_aside, outside_changes: @outside_changes }
}

// Undoes every change since the snapshot, unless one of them was another tab's.
pub fn restore(earlier: Snapshot) {
  if earlier.outside_changes != @outside_changes { return }
  if earlier.design != @design { change_by_hand(earlier.design) }
  @set_aside = earlier.set_aside
}
