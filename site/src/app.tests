import test_tabs { css, open_tab, role, wait }
import ./helpers {
  aim_on, aim_plane, drawn_points, launches_left_on, open_challenge, open_game, plane_on,
  reload_game, stars_on, store_logbook, throw_plane, trim_plane, verdict_on,
}
import ./rules/examples { logbook_at, logbook_of, thrown, winning_launch }
import ./rules/vector { Vector }
import ./views/drawing { moved_to }

with test_tabs

test "the README's first shelf goes as shown" {
  tab = open_game()
  expect tab.attribute("Glider", "aria-pressed") == "true" and tab.is_visible("Glides")
  throw_plane(tab, 15, 60)
  expect verdict_on(tab) == "Launch 1: Landed on Poetry, 43 cm past the ribbon."
  expect stars_on(tab) == "2 of 3 stars"
  expect tab.texts(css(".notes b"))[0] == "6.0 → 1.2 m/s, mainly from climbing"
  throw_plane(tab, 26, 67)
  expect verdict_on(tab) == "Launch 2: Landed on Poetry, right on the ribbon."
  expect stars_on(tab) == "3 of 3 stars"
  tab.click("Next shelf")
  expect tab.has_text(css(".briefing h2"), "Land on Atlases")
}

test "each challenge names its shelf, and draws it where the flight will find it" {
  tab = open_tab("/")
  expect tab.texts(css(".briefing h2")) == ["Land on Poetry 8 am · First flight"]
  expect tab.attribute(css(".target"), "transform") == "translate(920.0,510.0)"
  expect tab.attribute(css(".target .case"), "width") == "320"

  tab.click(css("[role=tab]", showing: "Fables"))
  expect tab.texts(css(".bookcase .name")) == ["Fables", "Law"]
  expect tab.texts(css(".target .name")) == ["Fables"]
}

test "in every challenge, a winning flight ends on the drawn shelf that the heading names" {
  logbook = logbook_of(Challenge.all.map(each => (each, winning_launch(each))))
  tab = open_game()
  store_logbook(tab, logbook)

  // Each shelf's left end, its depth below the roof and its width, in centimeters.
  shelves = [
    ("Poetry", 920, 510, 320), ("Atlases", 940, 390, 280), ("Periodicals", 1100, 470, 250),
    ("Astronomy", 1140, 430, 230), ("Fables", 880, 550, 260), ("Returns", 400, 430, 220),
    ("Rare Books", 1160, 200, 210),
  ]
  expect tab.count(css("[role=tab]")) == shelves.size
  for (name, left, top, width) in shelves {
    open_challenge(tab, name)
    expect tab.has_text(css(".briefing h2"), "Land on {name} ")
    expect tab.texts(css(".target .name")) == [name]
    corner = Vector { x: F64(left), y: F64(top) }
    expect tab.attribute(css(".target"), "transform") == moved_to(corner)
    expect tab.attribute(css(".target .case"), "width") == "{width}"

    trail = drawn_points(tab, ".trail")
    end = trail[trail.size - 1] - corner
    expect end.x.is_near(F64(width) / 2.0, 20.5) and end.y == 0.0
    expect verdict_on(tab).starts_with("Launch 1: Landed on {name},")
    expect tab.count(css(".atrium .star")) == 3
  }
}

test "moving air is drawn for each radiator and door, as wide as it blows" {
  tab = open_tab("/")
  expect tab.attribute(css(".warm polygon"), "points")
    == "640.0,640.0 697.6,0.0 402.4,0.0 460.0,640.0"

  tab.click(css("[role=tab]", showing: "Rare Books"))
  expect tab.count(css(".radiator")) == 3 and tab.count(css(".stream.warm")) == 3
  expect tab.count(css(".door")) == 1 and tab.count(css(".stream.cool")) == 1
}

test "L launches once however long it's held, and not from behind the help" {
  tab = open_game()
  tab.press("?")
  expect tab.is_visible(role(:dialog, "How to play"))
  tab.press("l")
  tab.click("Got it")
  expect launches_left_on(tab) == 5

  tab.key_down("l")
  wait(6s)
  tab.key_repeat("l")
  tab.key_up("l")
  expect launches_left_on(tab) == 4
  tab.press("r")
  expect tab.is_visible("0.00 s")
}

test "the last shelf to be won brings the day's total" {
  logbook = logbook_of(Challenge.all[1..].map(each => (each, winning_launch(each))))
  tab = open_game()
  store_logbook(tab, logbook)
  expect tab.texts(css("[role=tab] .won")).join("") == "★".repeat(18)
  expect tab.count(css(".finale")) == 0

  aim_plane(tab, 15, 60)
  tab.click("Launch")
  wait(6s)
  expect tab.has_text(css(".finale"), "You have 20 of the 21 stars")
  expect tab.has_text(css(".finale"), "7 of the 7 shelves were won without help.")
  tab.click("Next shelf")
  expect tab.has_text(css(".briefing h2"), "Land on Atlases")
}

test "the finale speaks of a single unaided shelf in the singular" {
  var logbook = logbook_at(:poetry, [thrown(:glider, 15, 60)])
  for challenge in Challenge.all[1..] {
    expect logbook.ask_for_hint(challenge, [])
    expect logbook.record(challenge, winning_launch(challenge))
  }

  tab = open_game()
  store_logbook(tab, logbook)
  expect tab.texts(css(".finale"))[0].ends_with(" 1 of the 7 shelves was won without help.")
}

// People's browsers have their games under these keys and in this form, so neither may change.
test "a saved game opens to its challenge, aim, plane and launches, and is saved in the same way" {
  plane = `{"folds":["hem"],"keel":12,"bend":20,"clip":4}`
  launch = `{"design":` + plane + `,"throw":{"angle":0,"speed":50}}`
  saved = [
    ("stance", Text(`{"challenge":"fables","throw":{"angle":0,"speed":50}}`)),
    ("bench", `{"design":` + plane + `}`),
    ("logbook", `{"rounds":{"fables":[` + launch + `]},"asked_after":{}}`),
  ]
  tab = open_game()
  for (key, text) in saved { tab.store(:local, key, text) }
  reload_game(tab)
  expect tab.texts(css(".target .name")) == ["Fables"] and aim_on(tab) == ["0°", "5.0 m/s"]
  expect plane_on(tab) == ["1 of 4 folds Hem", "12 mm deep", "20° up", "11 mm back"]
  expect launches_left_on(tab) == 4 and tab.is_visible("Keel 12 mm, tail 20° up, clip 11 mm back")

  for (key, _) in saved { tab.store(:local, key, none) }
  open_challenge(tab, "Fables")
  for button in ["Unfold", "Unfold", "Unfold", "Hem"] { tab.click(button) }
  trim_plane(tab, 12, 20, 4)
  throw_plane(tab, 0, 50)
  for (key, text) in saved { expect tab.stored(:local, key) == text }
}

test "saved text that can't be read gives a fresh game" {
  tab = open_game()
  for key in ["logbook", "bench", "stance"] { tab.store(:local, key, "nonsense") }
  tab.reload()
  expect launches_left_on(tab) == 5 and tab.is_visible("306 cm²")
}

test "clicking about at random breaks nothing" {
  set_time_limit(120s)
  open_game().run_random_steps(120)
}

test "the page fits a phone, and a laptop shows the Launch button without scrolling" {
  set_time_limit(120s)
  tab = open_game()
  tab.resize(1366, 650)
  button = tab.bounding_box("Launch")
  expect button.y + button.height <= 650.0

  tab.click("Launch")
  wait(5s)
  for width in [340, 390, 768, 1000] {
    tab.resize(width, 800)
    expect not tab.overflows_horizontally(css("html"))
  }
}
