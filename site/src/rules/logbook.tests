import ./examples { winning_launch }

test "a challenge takes five launches, even winning ones, and refuses the sixth" {
  var logbook = Logbook()
  answers = List.filled_by(6, _ => logbook.record(:poetry, winning_launch(:poetry)))
  expect answers == [true, true, true, true, true, false]
  expect logbook.launches_left(:poetry) == 0 and logbook.launches_left(:atlases) == 5
}

test "a challenge can only be started over once it's finished" (launch: Launch) {
  var logbook = Logbook()
  for used in 1..=5 {
    expect logbook.record(:fables, launch)
    logbook.start_over(:fables, List.filled(used, launch))
    expect logbook.launches_left(:fables) == if used == 5 { 5 } else { 5 - used }
  }
}

test "a logbook reads back as it was saved" (challenge: Challenge, launch: Launch) {
  var logbook = Logbook()
  expect logbook.record(challenge, launch)
  expect json.try_decode<Logbook>(json.encode(logbook)) == logbook
}

test "a saved logbook with a sixth launch isn't read" {
  launch = `{"design":{"folds":["hem"],"keel":20,"bend":5,"clip":0},"throw":{"angle":0,"speed":40}}`
  for count in [5, 6] {
    text = `{"rounds":{"poetry":[` + List.filled(count, launch).join(",") + `]}}`
    expect (json.try_decode<Logbook>(text) is none) == (count == 6)
  }
}

type Step = launch(Bool) | ask(Bool) | start_over(Bool) | reload

test "a launch is marked just if a hint was asked for earlier in its own set" (steps: List<Step>) {
  // Each step is taken at one of two challenges, and the model writes a mark as a launch is made.
  places = [Challenge.poetry, Challenge.fables]
  var logbook = Logbook(), has_asked = [false, false], marks = [List<Bool>(), List<Bool>()]
  for step in steps + steps + steps {
    at = if step is :launch(true) | :ask(true) | :start_over(true) { 1 } else { 0 }
    place = places[at]
    seen = logbook.launches(place)
    match step {
      :launch(_) => if logbook.record(place, winning_launch(place)) {
        marks[at].push(has_asked[at])
      }
      :ask(_) => has_asked[at] = logbook.ask_for_hint(place, seen)
      :start_over(_) => {
        logbook.start_over(place, seen)
        if marks[at].size == 5 { (has_asked[at], marks[at]) = (false, []) }
      }
      :reload => logbook = json.decode<Logbook>(json.encode(logbook))
    }

    for i, each in places {
      expect List.filled_by(logbook.launches(each).size, it => logbook.is_helped(each, it))
        == marks[i]
    }
  }
}

test "a request about launches that are no longer the challenge's marks nothing" (launch: Launch) {
  var logbook = Logbook()
  expect not logbook.ask_for_hint(:fables, List.filled(3, launch)) and logbook == Logbook()
}
