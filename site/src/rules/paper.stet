// A sheet of A4, and the folds that can be made in it.
//
// Each fold is made on both sides of the center crease, so only the right half is kept here.
// Lengths are in millimeters, with x running out from that crease and y running back toward the
// tail.
import ./polygon { Line, Polygon }
import ./vector { Vector }

pub const half_width = 105.0
pub const sheet_length = 297.0

// A4 at 80 grams to the square meter, which is 80 micrograms to the square millimeter.
pub const sheet_micrograms = 210 * 297 * 80

// A flap of fewer square millimeters than this is too small for fingers.
const smallest_flap = 100.0

pub table Fold | label: Str   | description: Str {
  corners      | "Corners in" | "Fold the leading edges onto the center crease."
  tuck         | "Nose back"  | "Fold the front third back over the rest."
  hem          | "Hem"        | "Turn back 25 mm of the nose."
  ears         | "Dog-ears"   | "Turn in the two front corners."
}

// A flat piece of the sheet between creases. The sheet is colored on its back.
pub data Facet { outline: Polygon, micrograms: Int, shows_back: Bool = false }

// The facets are listed from the bottom of the stack to its top.
pub type Paper { pub readonly outline: Polygon, pub readonly facets: List<Facet> }
  // However it's been folded, the paper weighs what the flat sheet did.
  claim 2 * @facets.sum(facet => facet.micrograms) == sheet_micrograms

pub fn Paper.flat() -> Paper {
  outline = Polygon.rectangle(half_width, sheet_length)
  Paper { outline, facets: [Facet { outline, micrograms: sheet_micrograms / 2 }] }
}

// A fold that can't be made when its turn comes is passed over.
pub fn Paper.folded(folds: [Fold]) -> Paper {
  var paper = Paper.flat()
  for fold in folds {
    if paper.after(fold) is some(next) { paper = next }
  }

  paper
}

// The weight of both halves, added up from the pieces.
pub fn Paper.micrograms(self) -> Int {
  claim result == 4_989_600

  2 * @facets.sum(facet => facet.micrograms)
}

// Where the paper begins. Its tail always stays at `sheet_length`.
pub fn Paper.nose(self) -> F64 { @outline.bounds().0.y }

pub fn Paper.length(self) -> F64 { sheet_length - @nose() }

// The line that a fold would follow. What's beyond it is the flap that turns over.
pub fn Paper.crease(self, fold: Fold) -> Line {
  nose = @nose()
  match fold {
    :corners => Line.facing(-@nose_angle() / 2.0, Vector { y: nose })
    :tuck => Line.facing(-90.0, Vector { y: nose + @length() / 3.0 })
    :hem => Line.facing(-90.0, Vector { y: nose + 25.0 })
    :ears => Line.facing(-45.0, Vector { x: 50.0, y: nose })
  }
}

// The degrees between the center crease and the leading edge, which are 90 for a blunt nose.
pub fn Paper.nose_angle(self) -> F64 {
  nose = @nose()
  off_center = @outline.corners.filter(corner => corner.x > 0.001)
  (off_center.map(corner => corner.x.atan2(corner.y - nose)).max() else 0.0).to_degrees()
}

// The paper with one more fold. It's none if there's no flap to speak of, or if the flap would hang
// over the edge of what's left.
pub fn Paper.after(self, fold: Fold) -> Paper? {
  crease = @crease(fold)
  outline = try @outline.cut(crease)
  flap = try @outline.cut(crease.reversed())
  if flap.area() < smallest_flap or not outline.covers(flap.mirrored(crease)) { return none }

  (staying, turning) = split(@facets, crease)
  Paper { outline, facets: staying + turned_over(turning, crease) }
}

// Divides the facets into those that stay where they are, and those of the flap.
pub fn split(facets: [Facet], crease: Line) -> (List<Facet>, List<Facet>) {
  claim result.0.sum(facet => facet.micrograms) + result.1.sum(facet => facet.micrograms)
    == facets.sum(facet => facet.micrograms)

  var staying = List<Facet>(), turning = List<Facet>()
  for facet in facets {
    match (facet.outline.cut(crease), facet.outline.cut(crease.reversed())) {
      (some(near), some(far)) => {
        share = F64(facet.micrograms) * far.area() / facet.outline.area()
        moved = share.round().to_int_clamped(0, sheet_micrograms)
        staying.push(Facet { ..facet, outline: near, micrograms: facet.micrograms - moved })
        turning.push(Facet { ..facet, outline: far, micrograms: moved })
      }
      (none, some(_)) => turning.push(facet)
      (_, none) => staying.push(facet)
    }
  }

  (staying, turning)
}

// Turning a stack over mirrors each piece, shows its other face, and puts the lowest on top.
pub fn turned_over(facets: [Facet], crease: Line) -> List<Facet> {
  claim result.sum(facet => facet.micrograms) == facets.sum(facet => facet.micrograms)

  facets.reversed().map(facet => Facet {
    outline: facet.outline.mirrored(crease),
    micrograms: facet.micrograms,
    shows_back: not facet.shows_back,
  })
}
