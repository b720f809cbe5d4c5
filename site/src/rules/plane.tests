import ./paper { fold_lists }

fn shape(folds: Folds, keel: Keel = 20, clip: ClipPlace = 0) -> Shape {
  Shape.of(Design { folds, keel, bend: 0, clip })
}

test "a flat sheet's wing is a rectangle, which lifts a third of the way back" {
  sheet = shape([], keel: 25)
  expect sheet.wing_area().is_near(160.0 * 297.0, 1e-6) and sheet.span().is_near(160.0, 1e-9)
  expect sheet.sweep().is_near(0.0, 1e-9)

  (lift_point, chord) = sheet.lift_point_and_chord()
  expect lift_point.is_near(0.33 * 297.0, 1e-6) and chord.is_near(297.0, 1e-6)
}

test "folding the corners in takes a triangle from the front of each wing" {
  pointed = shape([:corners])
  expect pointed.wing_area().is_near(2.0 * (85.0 * 277.0 - 85.0 * 85.0 / 2.0), 1e-6)
  expect pointed.tail().area().is_near(85.0 * 20.0, 1e-6)
}

test "the balance point is the weighted mean of the paper and the clip" {
  expect shape([]).balance_point().is_near(4.9896 * 148.5 / 6.1896, 1e-6)
  expect shape([], clip: 50).balance_point().is_near(148.5, 1e-6)

  // Two thirds of the paper is centered on 148.5, a third on 247.5, and the clip is at 99.
  paper_moment = 4.9896 * (2.0 * 148.5 + 247.5) / 3.0
  expect shape([:tuck]).balance_point().is_near((paper_moment + 1.2 * 99.0) / 6.1896, 1e-4)
}

test "every plane has a wing, a keel and a tail, and balances somewhere on its paper" {
  for folds in fold_lists(most_folds) {
    for (keel, clip) in [(10, 0), (50, 50)] {
      plane = shape(folds, keel: keel, clip: clip)
      expect plane.span().is_near(210.0 - 2.0 * F64(keel), 1e-6)
      expect plane.tail().area() > 100.0
      expect (plane.wing().area() + plane.body().area()).is_near(plane.paper.outline.area(), 1e-6)
      expect plane.paper.nose() < plane.balance_point() < sheet_length
    }
  }
}

test "a fifth fold is refused, though the paper would take it" {
  design = Design { folds: [:hem, :hem, :hem], keel: 20, bend: 0, clip: 0 }
  expect design.can_add(:hem)
  expect not Design { ..design, folds: [:hem, :hem, :hem, :hem] }.can_add(:hem)
  expect not Design { ..design, folds: [:corners] }.can_add(:ears)
}
