// Finds the smallest changes that would have landed a launch, by flying them. Those that would win
// three stars are left for the player to find.
import ./challenges { Challenge }
import ./flight { Throw, ThrowAngle, ThrowSpeed }
import ./launch { Launch, stars }
import ./paper { Fold, Paper }
import ./patterns { Pattern, design_of }
import ./plane { Bend, ClipPlace, Design, Folds, Keel, most_folds }

// A hint has a line for each of these.
pub type Kind = throw | trim | folds

// A new value for one of a launch's settings.
pub type Change =
  | angle(ThrowAngle)
  | speed(ThrowSpeed)
  | keel(Keel)
  | bend(Bend)
  | clip(ClipPlace)
  | folds(Folds)

pub fn Change.made_to(self, launch: Launch) -> Launch {
  Launch { design, throw } = launch
  match self {
    :angle(angle) => Launch { design, throw: Throw { ..throw, angle } }
    :speed(speed) => Launch { design, throw: Throw { ..throw, speed } }
    :keel(keel) => Launch { design: Design { ..design, keel }, throw }
    :bend(bend) => Launch { design: Design { ..design, bend }, throw }
    :clip(clip) => Launch { design: Design { ..design, clip }, throw }
    :folds(folds) => Launch { design: Design { ..design, folds }, throw }
  }
}

// Each fold's button can be pressed when its turn comes.
spec fn can_be_folded(folds: [Fold]) -> Bool {
  every count in 0..folds.size { takes(folds[..count], folds[count]) }
}

// Whether the controls of this kind can make the change.
spec fn is_setting(change: Change, kind: Kind) -> Bool {
  match change {
    :angle(_) | :speed(_) => kind is :throw
    :keel(_) | :bend(_) | :clip(_) => kind is :trim
    :folds(folds) => kind is :folds and can_be_folded(folds)
  }
}

// A change of this kind that lands the launch, for any number of stars.
spec fn is_cure(change: Change, kind: Kind, launch: Launch, challenge: Challenge) -> Bool {
  is_setting(change, kind)
    and change.made_to(launch) != launch
    and stars(change.made_to(launch).flight(challenge), challenge) > 0
}

spec fn can_be_suggested(change: Change, kind: Kind, launch: Launch, challenge: Challenge) -> Bool {
  is_cure(change, kind, launch, challenge)
    and stars(change.made_to(launch).flight(challenge), challenge) < 3
}

// A suggestion wins one or two stars, and no smaller change of its kind does. What a line says when
// it has none is true too.
spec fn is_answer(answer: Answer, kind: Kind, launch: Launch, challenge: Challenge) -> Bool {
  match answer {
    :suggests(given) => can_be_suggested(given, kind, launch, challenge) and every other: Change {
      if can_be_suggested(other, kind, launch, challenge) {
        given.rank(launch) <= other.rank(launch)
      }
    }
    :only_three_stars => (any other: Change { is_cure(other, kind, launch, challenge) })
      and every other: Change { not can_be_suggested(other, kind, launch, challenge) }
    :nothing_lands => every other: Change { not is_cure(other, kind, launch, challenge) }
  }
}

// With nothing to suggest, a line still mustn't deny a change that it has passed over.
pub type Answer = suggests(Change) | only_three_stars | nothing_lands

pub data Line { kind: Kind, answer: Answer }

// What's said about one launch. There's a fresh start only if no line has a suggestion.
pub data Hint { launch: Launch, lines: List<Line>, fresh_start: Launch? }

pub fn Hint.of(launch: Launch, challenge: Challenge) -> Hint {
  claim result.launch == launch and result.lines.size == 3
  claim every index, line in result.lines {
    line.kind == Kind.all[index] and is_answer(line.answer, line.kind, launch, challenge)
  }

  claim (result.fresh_start is not none)
    == every line in result.lines { line.answer is not :suggests(_) }

  lines = Kind.all.map(kind => Line { kind, answer: smallest_change(kind, launch, challenge) })
  is_stuck = lines.all(line => line.answer is not :suggests(_))
  Hint { launch, lines, fresh_start: if is_stuck { fresh_start(challenge) } else { none } }
}

// Each whole plane and throw that the hint offers.
pub fn Hint.suggestions(self) -> List<Launch> {
  if @fresh_start is some(fresh) { return [fresh] }
  @lines.filter_map(line => match line.answer {
    :suggests(change) => some(change.made_to(@launch))
    :only_three_stars | :nothing_lands => none
  })
}

// Nobody is left without a suggestion, spends a launch on one that misses, or is handed the third
// star. That a fresh start wins one star is tested, for all seven.
pub proof fn suggests_only_one_or_two_stars(launch: Launch, challenge: Challenge) {
  claim if Hint.of(launch, challenge) returns hint {
    hint.suggestions().size >= 1 and every suggestion in hint.suggestions() {
      suggestion == fresh_start(challenge)
        or 1 <= stars(suggestion.flight(challenge), challenge) <= 2
    }
  }
}

// Each of these wins just one star, which leaves the player the other two to find.
table fresh_start(challenge: Challenge) -> Launch {
  :poetry      => from_pattern(:glider, 10, 0, 55)
  :atlases     => from_pattern(:glider, 10, -10, 70)
  :periodicals => from_pattern(:glider, 10, -20, 50)
  :astronomy   => from_pattern(:glider, 10, 15, 50)
  :fables      => from_pattern(:glider, 25, -25, 70)
  :returns     => from_pattern(:moth, 12, 65, 80)
  :rare_books  => from_pattern(:arrow, 24, 40, 75)
}

fn from_pattern(pattern: Pattern, bend: Bend, angle: ThrowAngle, speed: ThrowSpeed) -> Launch {
  Launch { design: Design { ..design_of(pattern), bend }, throw: Throw { angle, speed } }
}

fn smallest_change(kind: Kind, launch: Launch, challenge: Challenge) -> Answer {
  claim is_answer(result, kind, launch, challenge)

  changes = settings(kind).sorted_by(change => change.rank(launch))
  prove every change: Change { changes.has(change) == is_setting(change, kind) }
  prove every later in 0..changes.size {
    every earlier in 0..=later { changes[earlier].rank(launch) <= changes[later].rank(launch) }
  }

  var has_passed_over = false
  for at, change in changes {
    invariant every earlier in changes[..at] {
      not can_be_suggested(earlier, kind, launch, challenge)
    }

    invariant has_passed_over
      == any earlier in changes[..at] { is_cure(earlier, kind, launch, challenge) }

    changed = change.made_to(launch)
    if changed == launch { continue }
    won = stars(changed.flight(challenge), challenge)
    if won == 3 { has_passed_over = true } else if won > 0 { return :suggests(change) }
  }

  if has_passed_over { :only_three_stars } else { :nothing_lands }
}

// Everything that the controls of one kind can be set to.
fn settings(kind: Kind) -> List<Change> {
  claim every change: Change { result.has(change) == is_setting(change, kind) }

  match kind {
    :throw => throws()
    :trim => trims()
    :folds => refoldings()
  }
}

fn throws() -> List<Change> {
  claim every change: Change { result.has(change) == is_setting(change, :throw) }

  var all = List<Change>()
  for angle in -30..=80 {
    invariant every change: Change { all.has(change) == (change is :angle(it) and it < angle) }

    all.push(:angle(angle))
  }

  for speed in 20..=80 {
    invariant every change: Change {
      all.has(change) == (change is :angle(_) or (change is :speed(it) and it < speed))
    }

    all.push(:speed(speed))
  }

  all
}

fn trims() -> List<Change> {
  claim every change: Change { result.has(change) == is_setting(change, :trim) }

  var all = List<Change>()
  for keel in 10..=50 {
    invariant every change: Change { all.has(change) == (change is :keel(it) and it < keel) }

    all.push(:keel(keel))
  }

  for bend in -10..=40 {
    invariant every change: Change {
      all.has(change) == (change is :keel(_) or (change is :bend(it) and it < bend))
    }

    all.push(:bend(bend))
  }

  for clip in 0..=50 {
    invariant every change: Change {
      all.has(change) == (change is :keel(_) | :bend(_) or (change is :clip(it) and it < clip))
    }

    all.push(:clip(clip))
  }

  all
}

fn refoldings() -> List<Change> {
  claim every change: Change { result.has(change) == is_setting(change, :folds) }

  lists = foldable(most_folds)
  var all = List<Change>()
  for at, folds in lists {
    invariant every change: Change {
      all.has(change) == (change is :folds(it) and lists[..at].has(it))
    }

    all.push(:folds(folds))
  }

  all
}

// Each list of up to this many folds in which the paper takes every one.
fn foldable(most: Int) -> List<List<Fold>> {
  require most >= 0
  decreases most
  claim every folds: List<Fold> {
    result.has(folds) == (folds.size <= most and can_be_folded(folds))
  }

  var lists: List<List<Fold>> = [[]]
  if most == 0 { return lists }

  shorter = foldable(most - 1)
  for at, start in shorter {
    invariant every folds: List<Fold> {
      lists.has(folds)
        == (folds.is_empty() or (shorter[..at].has(folds[..folds.size - 1]) and takes_last(folds)))
    }

    lists.extend(extensions(start))
  }

  prove every folds: List<Fold> {
    folds.is_empty()
      or can_be_folded(folds) == (can_be_folded(folds[..folds.size - 1]) and takes_last(folds))
  }

  lists
}

fn takes(made: [Fold], next: Fold) -> Bool { Paper.folded(made).after(next) is not none }

spec fn takes_last(folds: [Fold]) -> Bool {
  folds.size > 0 and takes(folds[..folds.size - 1], folds[folds.size - 1])
}

// The lists that one more fold makes of this one.
fn extensions(start: List<Fold>) -> List<List<Fold>> {
  claim every folds: List<Fold> {
    result.has(folds) == (takes_last(folds) and folds[..folds.size - 1] == start)
  }

  var lists = List<List<Fold>>()
  for at, fold in Fold.all {
    invariant every folds: List<Fold> {
      lists.has(folds)
        == (takes_last(folds)
          and folds[..folds.size - 1] == start
          and Int(folds[folds.size - 1]) < at)
    }

    if takes(start, fold) { lists.push(start + [fold]) }
  }

  lists
}

// The smaller change has the lower rank. That's its steps or presses, and then what settles a tie.
fn Change.rank(self, launch: Launch) -> (Int, Int, List<Int>) {
  Launch { design, throw } = launch
  match self {
    :angle(angle) => ((angle - throw.angle).abs(), 0, [angle])
    :speed(speed) => ((speed - throw.speed).abs(), 1, [speed])
    :keel(keel) => ((keel - design.keel).abs(), 0, [keel])
    :bend(bend) => ((bend - design.bend).abs(), 1, [bend])
    :clip(clip) => ((clip - design.clip).abs(), 2, [clip])
    :folds(folds) => (presses(design.folds, folds), folds.size, folds.map(fold => Int(fold)))
  }
}

// Unfold goes back to where the two lists part, and the fold buttons do the rest.
fn presses(from: [Fold], to: [Fold]) -> Int {
  // It's the fewest, over every start that the two lists share.
  claim any kept in 0..=min(from.size, to.size) {
    from[..kept] == to[..kept] and result == (from.size - kept) + (to.size - kept)
  }

  claim every kept in 0..=min(from.size, to.size) {
    if from[..kept] == to[..kept] { result <= (from.size - kept) + (to.size - kept) }
  }

  var shared = 0
  while shared < min(from.size, to.size) and from[shared] == to[shared] { shared += 1 }
  from.size + to.size - 2 * shared
}
