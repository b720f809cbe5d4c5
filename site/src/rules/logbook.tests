import ./launch { winning_launch }

test "a challenge takes five launches, even winning ones, and refuses the sixth" {
  var logbook = Logbook()
  answers = List.filled_by(6, _ => logbook.record(:poetry, winning_launch(:poetry)))
  expect answers == [true, true, true, true, true, false]
  expect logbook.launches_left(:poetry) == 0 and logbook.launches_left(:atlases) == 5
}

test "a challenge can only be started over once it's finished" (launch: Launch) {
  var logbook = Logbook()
  for used in 1..=5 {
    expect logbook.record(:fables, launch)
    logbook.start_over(:fables, List.filled(used, launch))
    expect logbook.launches_left(:fables) == if used == 5 { 5 } else { 5 - used }
  }
}

test "a logbook reads back as it was saved" (challenge: Challenge, launch: Launch) {
  var logbook = Logbook()
  expect logbook.record(challenge, launch)
  expect json.try_decode<Logbook>(json.encode(logbook)) == logbook
}

test "a saved logbook with a sixth launch isn't read" {
  launch = `{"design":{"folds":["hem"],"keel":20,"bend":5,"clip":0},"throw":{"angle":0,"speed":40}}`
  for count in [5, 6] {
    text = `{"rounds":{"poetry":[` + List.filled(count, launch).join(",") + `]}}`
    expect (json.try_decode<Logbook>(text) is none) == (count == 6)
  }
}
