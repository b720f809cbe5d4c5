import ./launch { glider_launch }

fn changes(launch: Launch, challenge: Challenge) -> List<Change?> {
  Hint.of(launch, challenge).lines.map(line => line.change)
}

fn thrown(pattern: Pattern, angle: Int, speed: Int) -> Launch {
  Launch { design: design_of(pattern), throw: Throw { angle, speed } }
}

test "at Fables, each of three misses gets its own changes, or none" {
  expect changes(glider_launch(0, 50), :fables)
    == [none, some(:bend(22)), some(:folds([:corners, :tuck]))]
  expect changes(glider_launch(15, 60), :fables)
    == [none, some(:bend(0)), some(:folds([:corners, :hem, :tuck]))]
  expect changes(glider_launch(45, 40), :fables) == [none, none, none]
}

test "of changes that are as small as each other, the first control's is chosen" {
  miss = glider_launch(48, 53)
  expect changes(miss, :poetry)
    == [some(:angle(47)), some(:keel(21)), some(:folds([:corners, :tuck, :ears, :tuck]))]

  others: List<Change> = [
    :speed(52),
    :speed(54),
    :bend(9),
    :clip(9),
    :folds([:corners, :tuck, :ears, :hem]),
  ]
  expect others.all(change => lands(change.made_to(miss), :poetry))
}

test "at Rare Books, the Glider, the Dart and the Arrow each get their own changes" {
  expect changes(thrown(:glider, 15, 60), :rare_books)
    == [some(:angle(-15)), some(:bend(17)), some(:folds([:corners, :tuck, :tuck]))]
  expect changes(thrown(:dart, 15, 60), :rare_books)
    == [none, none, some(:folds([:tuck, :corners, :tuck, :ears]))]
  expect changes(thrown(:arrow, 30, 60), :rare_books)
    == [some(:speed(75)), some(:clip(45)), some(:folds([:corners, :corners, :hem, :tuck]))]
}

pub fn fresh_starts() -> List<Launch> { Challenge.all.map(fresh_start) }

test "every shelf's fresh start can be folded on the bench, and wins exactly one star" {
  for challenge in Challenge.all {
    fresh = fresh_start(challenge)
    expect stars(fresh.flight(challenge), challenge) == 1
    expect refolded(Design { ..fresh.design, folds: [] }).has(fresh.design)
  }
}

test "a hint has a fresh start just when none of its lines has a change" {
  expect Hint.of(glider_launch(45, 40), :fables).suggestions() == [fresh_start(:fables)]

  hint = Hint.of(thrown(:dart, 15, 60), :rare_books)
  expect hint.fresh_start is none
  expect hint.suggestions().map(it => it.design.folds) == [[:tuck, :corners, :tuck, :ears]]
}

// The rest is a slow model, which works the controls as a player would.

fn wins(launch: Launch, challenge: Challenge) -> Bool {
  launch.flight(challenge).contact is some(:shelf_top(0))
}

// Every launch that's this many steps of one slider away, in the order that settles ties.
fn slid(kind: Kind, launch: Launch, steps: Int) -> List<Launch> {
  var found = List<Launch>()
  for slider in if kind is :throw { [0, 1][..] } else { [2, 3, 4][..] } {
    for move in [-steps, steps] {
      Launch { design, throw } = launch
      var at = [Int(throw.angle), throw.speed, design.keel, design.bend, design.clip]
      at[slider] += move
      (least, most) = [(-30, 80), (20, 80), (10, 50), (-10, 40), (0, 50)][slider]
      if least <= at[slider] <= most {
        found.push(Launch {
          design: Design { folds: design.folds, keel: at[2], bend: at[3], clip: at[4] },
          throw: Throw { angle: at[0], speed: at[1] },
        })
      }
    }
  }

  found
}

// Every other plane that Unfold and the fold buttons lead to, by the fewest presses that it takes.
fn refolded(start: Design) -> List<Design> {
  var seen: List<Design> = [start], last: List<Design> = [start]
  while not last.is_empty() {
    var next = List<Design>()
    for design in last {
      next.push(Design { ..design, folds: design.folds[..max(design.folds.size - 1, 0)] })
      for fold in Fold.all {
        if design.can_add(fold) { next.push(Design { ..design, folds: design.folds + [fold] }) }
      }
    }

    last = next.filter(design => not seen.has(design)).sorted_by(design => {
      design.folds
        .map(fold => "{["corners", "tuck", "hem", "ears"].find(fold.name) else 9}")
        .join("")
        .pad_start(4)
    })

    seen.extend(last)
  }

  seen[1..]
}

fn found_by_hand(kind: Kind, launch: Launch, challenge: Challenge) -> Launch? {
  tries = if kind is :folds {
    refolded(launch.design).map(design => Launch { design, throw: launch.throw })
  } else {
    List.filled_by(110, steps => slid(kind, launch, steps + 1)).flat_map(it => it)
  }

  tries.first_where(it => wins(it, challenge))
}

test "each line is the first landing that a patient player would come to" (
  drawn: Launch,
  challenge: Challenge,
) {
  set_time_limit(120s)

  // A fold that the paper won't take can't be pressed.
  var design = Design { ..drawn.design, folds: [] }
  for fold in drawn.design.folds {
    if design.can_add(fold) { design = Design { ..design, folds: design.folds + [fold] } }
  }

  launch = Launch { design, throw: drawn.throw }
  hint = Hint.of(launch, challenge)
  expect hint.lines.map(line => line.change.map(change => change.made_to(launch)))
    == Kind.all.map(kind => found_by_hand(kind, launch, challenge))
  expect not hint.suggestions().is_empty() and hint.suggestions().all(it => wins(it, challenge))
}

test "the folds that are tried are just those that the bench allows, in the order of its presses" {
  for pattern in Pattern.all {
    launch = thrown(pattern, 0, 50)
    tried = settings(:folds).sorted_by(change => change.rank(launch))
    expect tried.map(change => change.made_to(launch).design)
      == [launch.design] + refolded(launch.design)
  }
}

test "the sliders are tried to both of their ends, and the nearest settings first" {
  launch = thrown(each(Pattern.dart, Pattern.moth), each(-30, 15, 80), each(20, 60))
  for kind in [Kind.throw, Kind.trim] {
    tried = settings(kind).sorted_by(change => change.rank(launch)).map(it => it.made_to(launch))
    expect tried.filter(it => it != launch)
      == List.filled_by(110, steps => slid(kind, launch, steps + 1)).flat_map(it => it)
  }
}
