import ./airframe { Airframe }
import ./plane { Shape }

test "every pattern glides, and could be folded by hand" {
  for pattern in Pattern.all {
    design = design_of(pattern)
    expect Airframe.of(Shape.of(design)).habit() is :glides(_, _)
    for made, fold in design.folds {
      expect Design { ..design, folds: design.folds[..made] }.can_add(fold)
    }
  }
}
