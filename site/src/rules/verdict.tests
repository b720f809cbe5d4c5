import ./examples { folded, thrown }
import ./launch { Launch }
import ./patterns { Pattern }

expect [0.004, 0.5, 0.994, 0.996, 2.44].map(distance)
  == ["0 cm", "50 cm", "99 cm", "1.0 m", "2.4 m"]

fn words(challenge: Challenge, bend: Int, angle: Int, speed: Int) -> (Text, Text) {
  flight = thrown(:dart, angle, speed, bend: bend).flight(challenge)
  (verdict(flight, challenge), advice(flight, challenge).words.cut('.').0)
}

// Poetry runs from 9.2 to 12.4 m, and is 1.9 m tall. These flights end at the x that's beside them.
test "a verdict measures a miss from the shelf's edge, and a landing from the ribbon" {
  expect words(:poetry, 0, 0, 40)  // 5.56
    == ("Came down on the floor, 3.6 m short of Poetry", "This plane dives")
  expect words(:poetry, 24, 0, 80)  // 10.25
    == ("Landed on Poetry, 55 cm short of the ribbon", "Land nearer the ribbon for more stars")
  expect words(:poetry, 24, 0, 40).0 == "Landed on Poetry, 1.0 m past the ribbon"  // 11.84
  expect words(:poetry, 24, 80, 40)  // 9.20, at a height of 0.8502
    == ("Hit Poetry, 1.0 m below the top", "It stalled on the way")
  expect words(:poetry, 24, 80, 80)  // 0.00
    == ("Hit the wall, 9.2 m away from Poetry", "It went over backward")
}

test "a verdict names what was in the way" {
  expect words(:fables, 0, 0, 40).0 == "Hit Law, 2.9 m short of Fables"
  expect words(:fables, 24, 0, 40) == ("Hit the wall, 2.6 m past Fables", "Too far")
  expect words(:fables, 0, 80, 80).0 == "Hit the roof, 6.9 m short of Fables"
  expect words(:astronomy, 24, 0, 40).0 == "Hit the banner, 6.8 m short of Astronomy"
  expect words(:astronomy, 24, 30, 40).1 == "It ran out of height"
}

test "a plane that climbs through the shelf's corner isn't said to be below its top" {
  expect verdict(thrown(:glider, -20, 74).flight(:atlases), :atlases)
    == "Clipped the corner of Atlases"
}

test "for the shelf behind the thrower, further left is further past" {
  expect words(:returns, 24, 0, 40).0 == "Hit the wall, 7.8 m away from Returns"           // 14.00
  expect words(:returns, 0, 80, 40).0 == "Came down on the floor, 25 cm short of Returns"  // 6.45
  expect words(:returns, 24, 80, 80).0 == "Landed on Returns, 6 cm past the ribbon"        // 5.04
}

test "a plane that comes down at the foot of the shelf isn't said to be above it" {
  flight = folded([:tuck, :hem, :corners, :hem], 50, 8, 26, 44, 66).flight(:poetry)
  expect verdict(flight, :poetry) == "Came down on the floor, 1 cm short of Poetry"
}

test "a plane that loops back into the wall behind the thrower isn't told to throw harder" {
  expect words(:rare_books, 24, 65, 80)
    == ("Hit the wall, 11.6 m away from Rare Books", "It went over backward")
}

const nosed_over = "It nosed over. Bend the tail up."
const went_over_backward = "It went over backward. Throw lower."

// The claims know these two by their cases, so this holds each case to its words.
expect Advice.all.filter(it => it.words == nosed_over) == [:nosed_over]
expect Advice.all.filter(it => it.words == went_over_backward) == [:tipped_back]

test "a plane that curls under is told that it nosed over, and one that loops that it went over" {
  floor = folded([:tuck], 29, -7, 24, 0, 56).flight(:poetry)
  expect verdict(floor, :poetry) == "Came down on the floor, 5.0 m short of Poetry"
  expect advice(floor, :poetry).words == nosed_over

  wall = folded([:hem, :tuck], 39, -10, 23, 56, 33).flight(:fables)
  expect verdict(wall, :fables) == "Hit the wall, 8.8 m away from Fables"
  expect advice(wall, :fables).words == nosed_over

  expect advice(thrown(:dart, 80, 80).flight(:poetry), :poetry).words == went_over_backward
}

test "a plane that tumbles forward has nosed over, even if its nose comes round to straight up" {
  flight = folded([:hem, :hem, :tuck, :ears], 12, -10, 45, 42, 62).flight(:periodicals)
  expect flight.samples.any(sample => sample.pitch.to_degrees() < -270.0)
  expect advice(flight, :periodicals).words == nosed_over
}

// The claims tell a nose that came up and over from one that went down and round by its pitch.
test "a pitch begins short of straight up, and never wraps" (attempt: Launch, place: Challenge) {
  pitches = attempt.flight(place).samples.map(sample => sample.pitch.to_degrees())
  expect pitches[0].abs() < 90.0
  for step in 1..pitches.size { expect (pitches[step] - pitches[step - 1]).abs() < 90.0 }
}

test "only a plane that sank to the floor or a shelf is said to have run out of height" {
  (pattern, challenge) = (Pattern.all[each(0..4)], Challenge.all[each(0..7)])
  for angle in -30..=80 by 5 {
    for speed in 20..=80 by 10 {
      flight = thrown(pattern, angle, speed).flight(challenge)
      if advice(flight, challenge) is :sank {
        expect flight.contact is some(:floor | :shelf_top(_) | :shelf_side(_))
      }
    }
  }
}
