import ./examples { thrown }
import ./launch { centimeters_from_ribbon }

fn answers(launch: Launch, challenge: Challenge) -> List<Answer> {
  Hint.of(launch, challenge).lines.map(line => line.answer)
}

fn stars_after(changes: [Change], launch: Launch, challenge: Challenge) -> List<Int> {
  changes.map(change => stars(change.made_to(launch).flight(challenge), challenge))
}

test "at Fables, each of three misses gets its own changes, or none" {
  expect answers(thrown(:glider, 0, 50), :fables)
    == [:nothing_lands, :suggests(:bend(22)), :suggests(:folds([:corners, :tuck, :tuck]))]
  expect answers(thrown(:glider, 15, 60), :fables)
    == [:nothing_lands, :suggests(:bend(0)), :suggests(:folds([:hem, :hem]))]
  expect answers(thrown(:glider, 45, 40), :fables)
    == [:nothing_lands, :nothing_lands, :nothing_lands]
}

test "a landing 20 cm from the ribbon is passed over, and one at 21 cm isn't" {
  passed_over = Change.folds([:corners, :hem, :tuck]).made_to(thrown(:glider, 15, 60))
  expect centimeters_from_ribbon(passed_over.flight(:fables), :fables) == 20
  expect not Hint.of(thrown(:glider, 15, 60), :fables).suggestions().has(passed_over)

  miss = thrown(:glider, 12, 59)
  for angle in -16..=2 {
    expect stars(thrown(:glider, angle, 59).flight(:periodicals), :periodicals) == 3
  }

  expect centimeters_from_ribbon(thrown(:glider, -17, 59).flight(:periodicals), :periodicals) == -21
  expect answers(miss, :periodicals) == [
    :suggests(:angle(-17)),
    :suggests(:bend(8)),
    :suggests(:folds([:corners, :tuck, :ears, :tuck])),
  ]
}

test "a three-star change doesn't take a tie" {
  miss = thrown(:dart, 2, 55)
  expect stars_after([:keel(14)], miss, :astronomy) == [3]
  expect answers(miss, :astronomy)
    == [:suggests(:angle(17)), :suggests(:bend(30)), :suggests(:folds([:corners, :corners, :tuck]))]
}

test "past a three-star change, the next may be on another slider, or many presses away" {
  miss = thrown(:arrow, 27, 71)
  expect stars_after([:speed(76)], miss, :rare_books) == [3]
  expect answers(miss, :rare_books)
    == [:suggests(:angle(39)), :suggests(:keel(13)), :suggests(:folds([:tuck, :corners]))]
}

test "of changes that are as small as each other, the first control's is chosen" {
  miss = thrown(:glider, 48, 53)
  expect answers(miss, :poetry) == [
    :suggests(:angle(47)),
    :suggests(:keel(21)),
    :suggests(:folds([:corners, :tuck, :ears, :tuck])),
  ]

  others: List<Change> = [
    :speed(52),
    :speed(54),
    :bend(9),
    :clip(9),
    :folds([:corners, :tuck, :ears, :hem]),
  ]
  expect stars_after(others, miss, :poetry).all(won => 1 <= won <= 2)
}

test "at Rare Books, the Glider, the Dart and the Arrow each get their own changes" {
  expect answers(thrown(:glider, 15, 60), :rare_books)
    == [:suggests(:angle(-15)), :suggests(:bend(17)), :suggests(:folds([:corners, :tuck, :tuck]))]
  expect answers(thrown(:dart, 15, 60), :rare_books)
    == [:nothing_lands, :nothing_lands, :suggests(:folds([:tuck, :corners, :tuck, :ears]))]
  expect answers(thrown(:arrow, 30, 60), :rare_books) == [
    :only_three_stars,
    :suggests(:clip(45)),
    :suggests(:folds([:corners, :corners, :hem, :tuck])),
  ]
}

// The table is private, so the page's tests get it from here.
pub fn fresh_starts() -> List<(Challenge, Launch)> {
  Challenge.all.map(each => (each, fresh_start(each)))
}

test "every shelf's fresh start can be folded on the bench, and wins exactly one star" {
  for challenge in Challenge.all {
    fresh = fresh_start(challenge)
    expect stars(fresh.flight(challenge), challenge) == 1
    expect refolded(Design { ..fresh.design, folds: [] }).has(fresh.design)
  }
}

test "a hint has a fresh start just when none of its lines has a suggestion" {
  expect Hint.of(thrown(:glider, 45, 40), :fables).suggestions() == [fresh_start(:fables)]

  hint = Hint.of(thrown(:dart, 15, 60), :rare_books)
  expect hint.fresh_start is none
  expect hint.suggestions().map(it => it.design.folds) == [[:tuck, :corners, :tuck, :ears]]
}

test "where only three-star changes land, no line denies them, and there's the fresh start" {
  miss = thrown(:dart, 60, 60)
  expect answers(miss, :fables) == [:only_three_stars, :nothing_lands, :only_three_stars]
  expect Hint.of(miss, :fables).suggestions() == [fresh_start(:fables)]
  expect_as_by_hand(miss, :fables)
}

// The rest is a slow model, which works the controls as a player would.

fn wins(launch: Launch, challenge: Challenge) -> Bool {
  launch.flight(challenge).contact is some(:shelf_top(0))
}

fn leaves_a_star(launch: Launch, challenge: Challenge) -> Bool {
  wins(launch, challenge)
    and centimeters_from_ribbon(launch.flight(challenge), challenge).abs() >= 21
}

// Every launch that's this many steps of one slider away, in the order that settles ties.
fn slid(kind: Kind, launch: Launch, steps: Int) -> List<Launch> {
  var found = List<Launch>()
  for slider in if kind is :throw { [0, 1][..] } else { [2, 3, 4][..] } {
    for move in [-steps, steps] {
      Launch { design, throw } = launch
      var at = [Int(throw.angle), throw.speed, design.keel, design.bend, design.clip]
      at[slider] += move
      (least, most) = [(-30, 80), (20, 80), (10, 50), (-10, 40), (0, 50)][slider]
      if least <= at[slider] <= most {
        found.push(Launch {
          design: Design { folds: design.folds, keel: at[2], bend: at[3], clip: at[4] },
          throw: Throw { angle: at[0], speed: at[1] },
        })
      }
    }
  }

  found
}

// Every other plane that Unfold and the fold buttons lead to, by the fewest presses that it takes.
fn refolded(start: Design) -> List<Design> {
  var seen: List<Design> = [start], last: List<Design> = [start]
  while not last.is_empty() {
    var next = List<Design>()
    for design in last {
      next.push(Design { ..design, folds: design.folds[..max(design.folds.size - 1, 0)] })
      for fold in Fold.all {
        if design.can_add(fold) { next.push(Design { ..design, folds: design.folds + [fold] }) }
      }
    }

    last = next.filter(design => not seen.has(design)).sorted_by(design => {
      design.folds
        .map(fold => "{["corners", "tuck", "hem", "ears"].find(fold.name) else 9}")
        .join("")
        .pad_start(4)
    })

    seen.extend(last)
  }

  seen[1..]
}

fn tried_by_hand(kind: Kind, launch: Launch) -> List<Launch> {
  if kind is :folds {
    refolded(launch.design).map(design => Launch { design, throw: launch.throw })
  } else {
    List.filled_by(110, steps => slid(kind, launch, steps + 1)).flat_map(it => it)
  }
}

fn expect_as_by_hand(launch: Launch, challenge: Challenge) {
  hint = Hint.of(launch, challenge)
  expect hint.lines.map(line => line.kind) == Kind.all
  for line in hint.lines {
    landings = tried_by_hand(line.kind, launch).filter(it => wins(it, challenge))
    first = landings.first_where(it => leaves_a_star(it, challenge))
    expect match line.answer {
      :suggests(change) => first == some(change.made_to(launch))
      :only_three_stars => first is none and not landings.is_empty()
      :nothing_lands => landings.is_empty()
    }
  }

  expect not hint.suggestions().is_empty()
  expect hint.suggestions().all(it => leaves_a_star(it, challenge))
}

test "each line is the first landing short of three stars that a patient player would come to" (
  drawn: Launch,
  challenge: Challenge,
) {
  set_time_limit(120s)

  // A fold that the paper won't take can't be pressed.
  var design = Design { ..drawn.design, folds: [] }
  for fold in drawn.design.folds {
    if design.can_add(fold) { design = Design { ..design, folds: design.folds + [fold] } }
  }

  expect_as_by_hand(Launch { design, throw: drawn.throw }, challenge)
}

test "the folds that are tried are just those that the bench allows, in the order of its presses" {
  for pattern in Pattern.all {
    launch = thrown(pattern, 0, 50)
    tried = settings(:folds).sorted_by(change => change.rank(launch))
    expect tried.map(change => change.made_to(launch).design)
      == [launch.design] + refolded(launch.design)
  }
}

test "the sliders are tried to both of their ends, and the nearest settings first" {
  launch = thrown(each(Pattern.dart, Pattern.moth), each(-30, 15, 80), each(20, 60))
  for kind in [Kind.throw, Kind.trim] {
    tried = settings(kind).sorted_by(change => change.rank(launch)).map(it => it.made_to(launch))
    expect tried.filter(it => it != launch)
      == List.filled_by(110, steps => slid(kind, launch, steps + 1)).flat_map(it => it)
  }
}
