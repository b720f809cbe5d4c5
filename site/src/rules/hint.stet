// Finds the smallest changes that would have landed a launch, by flying them.
import ./challenges { Challenge }
import ./flight { Throw, ThrowAngle, ThrowSpeed }
import ./launch { Launch, stars }
import ./paper { Fold, Paper }
import ./patterns { Pattern, design_of }
import ./plane { Bend, ClipPlace, Design, Folds, Keel, most_folds }

// A hint has a line for each of these.
pub type Kind = throw | trim | folds

// A new value for one of a launch's settings.
pub type Change =
  | angle(ThrowAngle)
  | speed(ThrowSpeed)
  | keel(Keel)
  | bend(Bend)
  | clip(ClipPlace)
  | folds(Folds)

pub fn Change.made_to(self, launch: Launch) -> Launch {
  Launch { design, throw } = launch
  match self {
    :angle(angle) => Launch { design, throw: Throw { ..throw, angle } }
    :speed(speed) => Launch { design, throw: Throw { ..throw, speed } }
    :keel(keel) => Launch { design: Design { ..design, keel }, throw }
    :bend(bend) => Launch { design: Design { ..design, bend }, throw }
    :clip(clip) => Launch { design: Design { ..design, clip }, throw }
    :folds(folds) => Launch { design: Design { ..design, folds }, throw }
  }
}

fn lands(launch: Launch, challenge: Challenge) -> Bool {
  stars(launch.flight(challenge), challenge) > 0
}

// A line of a hint has no change if none of its kind lands.
pub data Line { kind: Kind, change: Change? }

// What's said about one launch. There's a fresh start only if no line has a change.
pub data Hint { launch: Launch, lines: List<Line>, fresh_start: Launch? }

pub fn Hint.of(launch: Launch, challenge: Challenge) -> Hint {
  lines = Kind.all.map(kind => Line { kind, change: smallest_change(kind, launch, challenge) })
  is_stuck = lines.all(line => line.change is none)
  Hint { launch, lines, fresh_start: if is_stuck { fresh_start(challenge) } else { none } }
}

// Each whole plane and throw that the hint offers.
pub fn Hint.suggestions(self) -> List<Launch> {
  if @fresh_start is some(fresh) { return [fresh] }
  @lines.filter_map(line => line.change.map(change => change.made_to(@launch)))
}

// Each of these wins just one star, which leaves the player the other two to find.
table fresh_start(challenge: Challenge) -> Launch {
  :poetry      => from_pattern(:glider, 10, 0, 55)
  :atlases     => from_pattern(:glider, 10, -10, 70)
  :periodicals => from_pattern(:glider, 10, -20, 50)
  :astronomy   => from_pattern(:glider, 10, 15, 50)
  :fables      => from_pattern(:glider, 25, -25, 70)
  :returns     => from_pattern(:moth, 12, 65, 80)
  :rare_books  => from_pattern(:arrow, 24, 40, 75)
}

fn from_pattern(pattern: Pattern, bend: Bend, angle: ThrowAngle, speed: ThrowSpeed) -> Launch {
  Launch { design: Design { ..design_of(pattern), bend }, throw: Throw { angle, speed } }
}

fn smallest_change(kind: Kind, launch: Launch, challenge: Challenge) -> Change? {
  settings(kind)
    .filter(change => change.made_to(launch) != launch)
    .sorted_by(change => change.rank(launch))
    .first_where(change => lands(change.made_to(launch), challenge))
}

// Everything that the controls of one kind can be set to.
fn settings(kind: Kind) -> List<Change> {
  var all = List<Change>()
  match kind {
    :throw => {
      for angle in -30..=80 { all.push(:angle(angle)) }
      for speed in 20..=80 { all.push(:speed(speed)) }
    }
    :trim => {
      for keel in 10..=50 { all.push(:keel(keel)) }
      for bend in -10..=40 { all.push(:bend(bend)) }
      for clip in 0..=50 { all.push(:clip(clip)) }
    }
    :folds => for folds in foldable(most_folds) { all.push(:folds(folds)) }
  }

  all
}

// Each list of up to this many folds in which the paper takes every one.
fn foldable(most: Int) -> List<List<Fold>> {
  var lists: List<List<Fold>> = [[]]
  if most <= 0 { return lists }

  for start in foldable(most - 1) {
    paper = Paper.folded(start)
    for fold in Fold.all {
      if paper.after(fold) is not none { lists.push(start + [fold]) }
    }
  }

  lists
}

// The smaller change has the lower rank. That's its steps or presses, and then what settles a tie.
fn Change.rank(self, launch: Launch) -> (Int, Int, List<Int>) {
  Launch { design, throw } = launch
  match self {
    :angle(angle) => ((angle - throw.angle).abs(), 0, [angle])
    :speed(speed) => ((speed - throw.speed).abs(), 1, [speed])
    :keel(keel) => ((keel - design.keel).abs(), 0, [keel])
    :bend(bend) => ((bend - design.bend).abs(), 1, [bend])
    :clip(clip) => ((clip - design.clip).abs(), 2, [clip])
    :folds(folds) => (presses(design.folds, folds), folds.size, folds.map(fold => Int(fold)))
  }
}

// Unfold goes back to where the two lists part, and the fold buttons do the rest.
fn presses(from: [Fold], to: [Fold]) -> Int {
  var shared = 0
  while shared < min(from.size, to.size) and from[shared] == to[shared] { shared += 1 }
  from.size + to.size - 2 * shared
}
