// The plane that's being folded. Nothing here knows about launches, so refolding is always free.
import json { Json }
import storage
import ./rules/airframe { Airframe }
import ./rules/paper { Fold }
import ./rules/patterns { design_of }
import ./rules/plane { Bend, ClipPlace, Design, Keel, Shape }

data Bench { design: Design }
Bench is Json

live saved = storage.slot("bench", Bench { design: design_of(:glider) })

pub live design = @saved.value.design
pub live shape = Shape.of(@design)
pub live airframe = Airframe.of(@shape)

pub fn put(next: Design) { @saved.set(Bench { design: next }) }

pub fn add_fold(fold: Fold) {
  if @design.can_add(fold) { put(Design { ..@design, folds: @design.folds + [fold] }) }
}

pub fn unfold() {
  put(Design { ..@design, folds: @design.folds[..max(@design.folds.size - 1, 0)] })
}

pub fn set_keel(keel: Keel) { put(Design { ..@design, keel }) }
pub fn set_bend(bend: Bend) { put(Design { ..@design, bend }) }
pub fn set_clip(clip: ClipPlace) { put(Design { ..@design, clip }) }
