// A design's and a throw's settings, as the controls and the logbook both give them.
import ../rules/flight { Throw }
import ../rules/plane { Design, Shape }

pub fn fold_words(design: Design) -> Text {
  if design.folds.is_empty() { return "A flat sheet" }
  design.folds.map(fold => fold.label).join(", ")
}

pub fn bend_words(design: Design) -> Text {
  if design.bend == 0 { return "flat" }
  if design.bend > 0 { "{design.bend}° up" } else { "{-design.bend}° down" }
}

pub fn clip_words(design: Design) -> Text {
  shape = Shape.of(design)
  "{(shape.clip - shape.paper.nose()).to_fixed(0)} mm back"
}

pub fn trim_words(design: Design) -> Text {
  "Keel {design.keel} mm, tail {bend_words(design)}, clip {clip_words(design)}"
}

pub fn throw_words(throw: Throw) -> Text { "{throw.angle}° at {speed_words(throw)}" }

pub fn speed_words(throw: Throw) -> Text { "{(F64(throw.speed) / 10.0).to_fixed(1)} m/s" }
