// Planes to start from. Each is trimmed to glide.
import ./plane { Design }

pub table Pattern | label: Str {
  glider          | "Glider"
  dart            | "Dart"
  arrow           | "Arrow"
  moth            | "Moth"
}

pub table design_of(pattern: Pattern) -> Design {
  :glider => Design { folds: [:corners, :tuck, :ears], keel: 20, bend: 10, clip: 10 }
  :dart   => Design { folds: [:corners, :corners], keel: 20, bend: 24, clip: 25 }
  :arrow  => Design { folds: [:corners, :tuck, :corners], keel: 15, bend: 24, clip: 20 }
  :moth   => Design { folds: [:tuck, :tuck, :ears], keel: 15, bend: 12, clip: 10 }
}
