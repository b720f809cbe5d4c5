// What the player chooses, and the shape that those choices make.
import ./paper { Fold, Paper, sheet_length }
import ./polygon { Line, Polygon }
import ./vector { Vector }

pub const most_folds = 4
pub const clip_micrograms = 1_200_000

// The tail is the last strip of the wing, this many millimeters deep.
pub const tail_depth = 20.0

pub type Folds = List<Fold> where it.size <= most_folds

// How many millimeters on each side of the center crease hang below the wings.
pub type Keel = Int where 10 <= it <= 50

// How many degrees the tail is bent up.
pub type Bend = Int where -10 <= it <= 40

// How far back from the nose the clip is, as a percentage of the plane's length.
pub type ClipPlace = Int where 0 <= it <= 50

pub data Design { folds: Folds, keel: Keel, bend: Bend, clip: ClipPlace }

// Whether there's room for another fold, and the paper will take this one.
pub fn Design.can_add(self, fold: Fold) -> Bool {
  @folds.size < most_folds and Paper.folded(@folds).after(fold) is not none
}

// A plane's geometry, in the paper's coordinates. Both the drawings and the flight are worked out
// from this, and it doesn't say which folds made it.
pub type Shape {
  pub readonly paper: Paper,
  pub readonly keel: F64,
  pub readonly bend: F64,
  pub readonly clip: F64,
}

pub fn Shape.of(design: Design) -> Shape {
  claim identical(result.paper, Paper.folded(design.folds))
  claim result.keel == F64(design.keel) and result.bend == F64(design.bend)

  paper = Paper.folded(design.folds)
  clip = paper.nose() + paper.length() * F64(design.clip) / 100.0
  Shape { paper, keel: F64(design.keel), bend: F64(design.bend), clip }
}

// The wing is beyond this line, and the keel is short of it.
pub fn Shape.wing_crease(self) -> Line { Line.facing(0.0, Vector { x: @keel }) }

pub fn Shape.wing(self) -> Polygon {
  @paper.outline.cut(@wing_crease().reversed()) else panic("every fold leaves a wing")
}

pub fn Shape.body(self) -> Polygon {
  @paper.outline.cut(@wing_crease()) else panic("every fold leaves a keel")
}

pub fn Shape.tail(self) -> Polygon {
  hinge = Line.facing(-90.0, Vector { y: sheet_length - tail_depth })
  @wing().cut(hinge) else panic("every wing reaches the tail")
}

// Both wings, in square millimeters.
pub fn Shape.wing_area(self) -> F64 { 2.0 * @wing().area() }

pub fn Shape.span(self) -> F64 { 2.0 * (@wing().bounds().1.x - @keel) }

pub fn Shape.micrograms(self) -> Int {
  claim result == 4_989_600 + 1_200_000

  @paper.micrograms() + clip_micrograms
}

// The y at which the plane would balance on a finger.
pub fn Shape.balance_point(self) -> F64 {
  half = @paper.facets.sum(facet => F64(facet.micrograms) * facet.outline.center().y)
  (2.0 * half + F64(clip_micrograms) * @clip) / F64(@micrograms())
}

// The y at which the lift acts, and the wing's mean chord. The wing is taken as narrow strips that
// run from front to back, each of which lifts at a point near its front, in proportion to its area.
pub fn Shape.lift_point_and_chord(self) -> (F64, F64) {
  strips = 40
  wing = @wing()
  width = @span() / 2.0 / F64(strips)
  var area = 0.0, middle = 0.0, chord = 0.0
  for i in 0..strips {
    inner = Line.facing(180.0, Vector { x: @keel + F64(i) * width })
    outer = Line.facing(0.0, Vector { x: @keel + F64(i + 1) * width })
    strip = wing.cut(inner)?.cut(outer) else continue
    area += strip.area()
    middle += strip.area() * strip.center().y
    chord += strip.area() * strip.area() / width
  }

  // That point is a third of the way back on a straight wing, and further on a swept one.
  share = 0.33 + 0.04 * @sweep()
  (middle / area + (share - 0.5) * chord / area, chord / area)
}

// How much the wing tapers, from 0 for a rectangle to 1 for a triangle.
pub fn Shape.sweep(self) -> F64 {
  wing = @wing()
  (least, most) = wing.bounds()
  2.0 * (1.0 - wing.area() / ((most.x - least.x) * (most.y - least.y)))
}
