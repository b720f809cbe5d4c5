// Every list of up to this many folds, whether or not they can all be made.
pub fn fold_lists(most: Int) -> List<List<Fold>> {
  var lists: List<List<Fold>> = [[]]
  if most == 0 { return lists }

  for rest in fold_lists(most - 1) {
    for fold in Fold.all { lists.push([fold] + rest) }
  }

  lists
}

test "each piece weighs what its area says, and lies inside the outline" {
  for folds in fold_lists(4) {
    paper = Paper.folded(folds)
    expect paper.micrograms() == 4_989_600
    expect paper.facets.sum(facet => facet.outline.area()).is_near(105.0 * 297.0, 0.001)
    for facet in paper.facets {
      expect F64(facet.micrograms).is_near(facet.outline.area() * 80.0, 4.0)
      expect paper.outline.covers(facet.outline)
    }
  }
}

test "folding the corners in turns over a right triangle, which shows the sheet's back" {
  paper = Paper.folded([:corners])
  expect paper.facets.map(facet => facet.shows_back) == [false, true]
  expect paper.facets[1].micrograms == 105 * 105 * 80 / 2
  expect (paper.facets[1].outline.center() - Vector { x: 35.0, y: 70.0 }).length() < 1e-9
  expect paper.nose_angle().is_near(45.0, 1e-9) and paper.length().is_near(297.0, 1e-9)
}

test "a second pair of corners makes a dart, and a third would overhang its tail" {
  dart = Paper.folded([:corners, :corners])
  expect dart.nose_angle().is_near(22.5, 1e-9)
  expect dart.after(:corners) is none
}

test "folding the nose back shortens the paper" {
  expect Paper.folded([:tuck]).length().is_near(198.0, 1e-9)
  expect Paper.folded([:tuck, :hem]).length().is_near(173.0, 1e-9)
}

test "dog-ears need corners to turn in" {
  expect Paper.folded([:ears]).outline.area().is_near(105.0 * 297.0 - 55.0 * 55.0 / 2.0, 1e-6)
  expect Paper.folded([:corners]).after(:ears) is none
}

test "a fold that can't be made is passed over" {
  expect Paper.folded([:corners, :ears, :hem]) == Paper.folded([:corners, :hem])
}
