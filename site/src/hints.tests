import json
import test_tabs { BrowserTab, css, wait }
import ./helpers {
  aim_on, aim_plane, drawn_points, launch_and_wait, launch_unheard, launches_left_on, marks_on,
  open_after, open_challenge, open_game, plane_on, reload_game, store_logbook, throw_plane,
  verdict_on, wait_for_landing,
}
import ./rules/examples { logbook_at, logbook_of, thrown, winning_launch }
import ./rules/hint { fresh_starts }

with test_tabs

const offer = "Get a hint"
const no_throw = "No one change to the throw lands it"
const no_trim = "No one change to the trim lands it"
const no_folds = "No one change to the folds lands it"
const tail_up = "Tail 22° up lands on Fables"

fn lines_on(tab: BrowserTab) -> List<Text> { tab.texts(css(".hint dd > :first-child")) }

fn ask_on(tab: BrowserTab) -> List<Text> {
  tab.click(offer)
  lines_on(tab)
}

fn three_misses() -> List<Launch> {
  [thrown(:glider, 45, 40), thrown(:glider, 15, 60), thrown(:glider, 0, 50)]
}

fn open_hint_at_fables() -> BrowserTab {
  tab = open_after(:fables, three_misses())
  tab.click(offer)
  tab
}

test "a hint is offered once the third miss is down, and asking is free" {
  tab = open_game()
  open_challenge(tab, "Fables")
  throw_plane(tab, 45, 40)
  throw_plane(tab, 15, 60)
  expect not tab.is_visible(offer)
  aim_plane(tab, 0, 50)
  tab.click("Launch")
  expect tab.is_visible("Launch 3 is in the air…") and not tab.is_visible(offer)
  wait_for_landing()

  expect lines_on(tab).is_empty()
  for _ in 0..2 {
    expect ask_on(tab) == [no_throw, tail_up, "Corners in, Nose back, Nose back lands on Fables"]
    expect tab.texts(css(".hint dt")) == ["Throw", "Trim", "Folds"]
    expect launches_left_on(tab) == 2
  }
}

test "a hint is about the launch on show, and with no change to offer it has a fresh start" {
  tab = open_hint_at_fables()
  tab.click("Dart")
  tab.click("Trace launch 2")
  expect lines_on(tab).is_empty()
  expect ask_on(tab) == [no_throw, "Tail flat lands on Fables", "Hem, Hem lands on Fables"]

  tab.click("Trace launch 1")
  expect ask_on(tab) == [no_throw, no_trim, no_folds, "A fresh start"]
  tab.click("A fresh start")
  launch_and_wait(tab)
  expect verdict_on(tab).starts_with("Launch 4: Landed on Fables,")
  expect tab.count(css(".atrium .star")) == 1
}

test "a hint names its launch, and spells out its fresh start" {
  tab = open_game()
  open_challenge(tab, "Fables")
  for _ in 0..3 { throw_plane(tab, 45, 40) }
  tab.click(offer)
  expect tab.texts(css(".hint h3")) == ["A hint for launch 3 Press a suggestion to set it up."]
  expect tab.texts(css(".hint dt"))[3] == "Or else" and lines_on(tab)[3] == "A fresh start"
  expect tab.texts(css(".hint dd small")) == [
    "Corners in, Nose back, Dog-ears. Keel 20 mm, tail 25° up, clip 20 mm back. "
      + "Thrown -25° at 7.0 m/s, it lands on Fables.",
  ]
}

// The rules' tests run natively, and a browser might round a flight differently.
test "on the page too, every shelf's fresh start wins exactly one star" {
  logbook = logbook_of(fresh_starts())
  tab = open_game()
  store_logbook(tab, logbook)
  expect tab.texts(css("[role=tab] .won")) == List.filled(7, Text("★"))
}

test "a suggestion sets up its whole plane and throw, which can be put back, and which lands" {
  tab = open_hint_at_fables()
  tab.click("Dart")
  tab.type("Keel", "30")
  tab.type("Angle", "45")
  mine = plane_on(tab)
  tab.click(tail_up)
  expect plane_on(tab)
    == ["3 of 4 folds Corners in, Nose back, Dog-ears", "20 mm deep", "22° up", "20 mm back"]
  expect aim_on(tab) == ["0°", "5.0 m/s"]

  tab.click("Put back")
  expect plane_on(tab) == mine and mine[1] == "30 mm deep"

  tab.click(tail_up)
  tab.click("Launch")
  expect lines_on(tab).is_empty()
  wait_for_landing()
  expect verdict_on(tab) == "Launch 4: Landed on Fables, 82 cm past the ribbon."
  expect tab.count(css(".atrium .star")) == 1
  expect launches_left_on(tab) == 1 and not tab.is_visible(offer)
  expect marks_on(tab) == [false, false, false, true]
}

fn has_preview(tab: BrowserTab) -> Bool { tab.count(css(".preview")) == 1 }

test "a suggestion's path is drawn just while the bench and the aim match it" {
  tab = open_hint_at_fables()
  marks = css(".atrium .pin, .atrium .stall, .atrium .stall-label, .atrium .star")
  marks_before = tab.count(marks)
  expect not has_preview(tab)
  tab.click("Dart")
  tab.click(tail_up)

  // The ribbon is 1010 cm from the wall, and the shelf's top is 550 cm below the roof.
  path = drawn_points(tab, ".preview")
  end = path[path.size - 1]
  expect end.x.is_near(1092.0, 0.5) and end.y == 550.0 and tab.count(marks) == marks_before

  tab.click("Put back")
  expect not has_preview(tab)
  tab.click(tail_up)
  for (slider, off, back) in [
    ("Angle", 1, 0), ("Speed", 51, 50), ("Keel", 21, 20), ("Tail", 23, 22), ("Paper clip", -9, -10),
  ] {
    tab.type(slider, "{off}")
    expect not has_preview(tab)
    tab.type(slider, "{back}")
    expect has_preview(tab)
  }

  tab.click("Launch")
  expect not has_preview(tab)
  wait_for_landing()
  expect drawn_points(tab, ".trail") == path and not has_preview(tab)
}

test "a suggestion that's made by hand has its path too, but not once its hint has gone" {
  tab = open_hint_at_fables()
  tab.click("Reuse launch 3")
  expect not has_preview(tab)
  for button in ["Unfold", "Nose back"] { tab.click(button) }
  expect has_preview(tab)
  tab.click("Trace launch 1")
  expect not has_preview(tab)
  for button in [offer, "A fresh start"] { tab.click(button) }
  expect has_preview(tab)
}

test "the folds that are suggested at Fables win two stars, with help" {
  tab = open_hint_at_fables()
  tab.click("Corners in, Nose back, Nose back lands on Fables")
  launch_and_wait(tab)
  expect verdict_on(tab) == "Launch 4: Landed on Fables, 34 cm short of the ribbon."
  expect tab.count(css(".atrium .star")) == 2 and marks_on(tab) == [false, false, false, true]
}

test "a change that was passed over has no path, and still wins its three stars, with help" {
  tab = open_hint_at_fables()
  for button in ["Reuse launch 3", "Unfold"] { tab.click(button) }
  expect plane_on(tab)[0] == "2 of 4 folds Corners in, Nose back"
  expect tab.is_visible(tail_up) and not has_preview(tab)
  launch_and_wait(tab)
  expect verdict_on(tab) == "Launch 4: Landed on Fables, 11 cm past the ribbon."
  expect tab.count(css(".atrium .star")) == 3 and marks_on(tab) == [false, false, false, true]
}

test "each line passes over the changes that would win three stars" {
  (challenge, miss, changes) = each(
    (
      Challenge.periodicals,
      thrown(:glider, 12, 59),
      ["Angle -17°", "Tail 8° up", "Corners in, Nose back, Dog-ears, Nose back"],
    ),
    (
      Challenge.astronomy,
      thrown(:dart, 2, 55),
      ["Angle 17°", "Tail 30° up", "Corners in, Corners in, Nose back"],
    ),
    (
      Challenge.rare_books,
      thrown(:arrow, 27, 71),
      ["Angle 39°", "Keel 13 mm deep", "Nose back, Corners in"],
    ),
  )
  expect ask_on(open_after(challenge, List.filled(3, miss)))
    == changes.map(change => "{change} lands on {challenge.target().name}")
}

fn only_three_stars(kind: Str) -> Text {
  "Only a three-star change to the {kind} lands it, and that's yours to find"
}

test "a line that has passed over every landing says so, and doesn't keep the fresh start away" {
  tab = open_after(:fables, List.filled(3, thrown(:dart, 60, 60)))
  expect ask_on(tab)
    == [only_three_stars("throw"), no_trim, only_three_stars("folds"), "A fresh start"]
  expect tab.texts(css(".hint button")) == ["A fresh start"]
}

test "ties at Poetry go to the angle, the keel and the earlier button" {
  expect ask_on(open_after(:poetry, List.filled(3, thrown(:glider, 48, 53)))) == [
    "Angle 47° lands on Poetry",
    "Keel 21 mm deep lands on Poetry",
    "Corners in, Nose back, Dog-ears, Nose back lands on Poetry",
  ]
}

test "each line at Rare Books is in the bench's units" {
  tab = open_after(:rare_books, [
    thrown(:glider, 15, 60),
    thrown(:dart, 15, 60),
    thrown(:arrow, 30, 60),
  ])
  answers: List<List<Text>> = [
    ["Angle -15°", "Tail 17° up", "Corners in, Nose back, Nose back"],
    [no_throw, no_trim, "Nose back, Corners in, Nose back, Dog-ears"],
    [only_three_stars("throw"), "Paper clip 89 mm back", "Corners in, Corners in, Hem, Nose back"],
  ]
  for index, lines in answers {
    tab.click("Trace launch {index + 1}")
    expect ask_on(tab) == lines.map(line => if line.contains("lands it") {
      "{line}"
    } else {
      "{line} lands on Rare Books"
    })
  }
}

test "a change of speed is in meters a second" {
  expect ask_on(open_after(:poetry, List.filled(3, thrown(:glider, 15, 20))))[0]
    == "Speed 2.8 m/s lands on Poetry"
}

test "there's no offer once a launch has landed, even an early one" {
  tab = open_after(:poetry, [
    thrown(:glider, 15, 60), thrown(:glider, 45, 40), thrown(:glider, 45, 40),
  ])
  expect launches_left_on(tab) == 2 and not tab.is_visible(offer)
}

test "a hint outlasts refolding, a replay and tracing its own launch" {
  tab = open_hint_at_fables()
  for button in ["Dart", "Put back", "Replay", "Trace launch 3", "Reuse launch 1"] {
    tab.click(button)
    wait(1s)
    expect tab.is_visible(tail_up)
  }
}

test "a hint doesn't come back with its launch or its challenge, or after a reload" {
  tab = open_hint_at_fables()
  for button in ["Trace launch 1", "Trace launch 3"] { tab.click(button) }
  expect lines_on(tab).is_empty() and ask_on(tab).has(tail_up)
  for shelf in ["Poetry", "Fables"] { open_challenge(tab, shelf) }
  expect lines_on(tab).is_empty() and ask_on(tab).has(tail_up)
  tab.reload()
  expect lines_on(tab).is_empty() and tab.is_visible(offer)
}

test "a tab that hasn't heard of another's launches shows those, and gives no hint" {
  tab = open_after(:fables, three_misses())
  count = each(0, 3, 4, 5)
  elsewhere = logbook_at(:fables, List.filled(count, thrown(:glider, 45, 40)))
  store_logbook(tab, elsewhere, is_heard: false)
  expect ask_on(tab).is_empty() and tab.stored(:local, "logbook") == json.encode(elsewhere)
  expect launches_left_on(tab) == 5 - count
}

test "a replay stops when asking for a hint turns up another tab's launches" {
  tab = open_after(:poetry, List.filled(3, thrown(:glider, 45, 40)))
  tab.click("Replay")
  launch_unheard(tab, 4)
  tab.click(offer)
  expect verdict_on(tab) == "Launch 4: Landed on Poetry, 43 cm past the ribbon."
  expect tab.count(css(".atrium .star")) == 2
}

test "the mark outlasts a reload and holds in another tab, for that set of five alone" {
  set_time_limit(120s)
  first = open_hint_at_fables()
  first.reload()
  expect lines_on(first).is_empty() and first.is_visible(offer)

  second = open_game()
  throw_plane(second, 45, 40)
  for tab in [first, second] {
    expect marks_on(tab) == [false, false, false, true] and tab.is_visible(offer)
  }

  // Asking again takes no mark away.
  first.click(offer)
  throw_plane(second, 45, 40)
  for tab in [first, second] {
    expect marks_on(tab) == [false, false, false, true, true]
    expect not tab.is_visible(offer) and lines_on(tab).is_empty()
  }

  open_challenge(second, "Poetry")
  for _ in 0..4 { throw_plane(second, -30, 20) }
  expect marks_on(second) == [false, false, false, false]

  open_challenge(second, "Fables")
  second.click("Start over")
  expect not second.is_visible(offer)
  for _ in 0..4 { throw_plane(second, 45, 40) }
  expect marks_on(second) == [false, false, false, false]
}

test "a hint after the fourth miss marks only the fifth, though it goes when another tab launches" {
  first = open_after(:fables, three_misses())
  second = open_game()
  throw_plane(second, 45, 40)
  expect not ask_on(first).is_empty() and lines_on(second).is_empty()
  throw_plane(second, 45, 40)
  expect marks_on(first) == [false, false, false, false, true] and lines_on(first).is_empty()
}

test "a launch is marked though its tab hadn't yet heard of the request" {
  tab = open_after(:fables, three_misses())
  var elsewhere = logbook_at(:fables, three_misses())
  expect elsewhere.ask_for_hint(:fables, three_misses())
  store_logbook(tab, elsewhere, is_heard: false)
  throw_plane(tab, 45, 40)
  expect marks_on(tab) == [false, false, false, true]
}

test "a request that couldn't be saved still marks the next launch, and is saved along with it" {
  tab = open_after(:fables, three_misses())
  tab.set_storage_full(true)
  expect ask_on(tab).has(tail_up)
  tab.set_storage_full(false)
  throw_plane(tab, 45, 40)
  tab.reload()
  expect marks_on(tab) == [false, false, false, true]
}

test "a hint goes when its unsaved request is dropped, though its own launches are the same" {
  tab = open_after(:fables, three_misses())
  tab.set_storage_full(true)
  expect ask_on(tab).has(tail_up)
  tab.set_storage_full(false)

  var elsewhere = logbook_at(:fables, three_misses())
  expect elsewhere.record(:poetry, thrown(:glider, 45, 40))
  store_logbook(tab, elsewhere)
  expect lines_on(tab).is_empty() and tab.is_visible(offer)
}

// This is the text that the page saved before it had hints.
fn old_game() -> Text {
  pages = Challenge.all.map(each => {
    launches = if each is :fables { three_misses() } else { [winning_launch(each)] }
    "\"{each.name}\":[{launches.map(old_launch).join(",")}]"
  })

  `{"rounds":{` + pages.join(",") + `}}`
}

fn old_launch(launch: Launch) -> Text {
  Launch { design, throw } = launch
  folds = design.folds.map(fold => "\"{fold.name}\"").join(",")
  `{"design":{"folds":[`
    + folds
    + "],\"keel\":{design.keel},\"bend\":{design.bend},\"clip\":{design.clip}"
    + `},"throw":{`
    + "\"angle\":{throw.angle},\"speed\":{throw.speed}"
    + `}}`
}

test "a game from before hints opens whole and unaided, and the finale counts the help since" {
  tab = open_game()
  tab.store(:local, "logbook", old_game())
  reload_game(tab)
  expect tab.texts(css("[role=tab] .won")).join("") == "★".repeat(18)
  expect tab.count(css(".unread")) == 0 and marks_on(tab) == [false]
  open_challenge(tab, "Fables")
  expect marks_on(tab) == [false, false, false]

  for button in [offer, tail_up, "Launch"] { tab.click(button) }
  expect tab.count(css(".finale")) == 0
  wait_for_landing()
  expect tab.has_text(css(".finale"), "You have 19 of the 21 stars")
  expect tab.has_text(css(".finale"), " 6 of the 7 shelves were won without help.")
}

test "How to play explains hints, and still opens at its top on a phone" {
  tab = open_game()
  tab.resize(360, 640)
  tab.click("How to play")
  wait(1s)
  expect tab.bounding_box(css(".help h2")).y >= 0.0
  expect tab.has_text(css(".lessons"), "Get a hint") and tab.has_text(css(".lessons"), "with help")
  expect tab.has_text(css(".lessons"), "A hint leaves the third star to you.")
}

test "on a laptop and a phone, the hint comes into view and fits" {
  tab = open_after(:fables, three_misses())
  tab.resize(each(1366, 340), 650)
  tab.click("Trace launch 1")
  tab.click(offer)
  wait(1s)
  box = tab.bounding_box(css(".hint"))
  expect 0.0 <= box.y and box.y + box.height <= 650.5
  expect not tab.overflows_horizontally(css("html"))
}
