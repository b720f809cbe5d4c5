import test_tabs { css, open_tab, role, wait }
import ./helpers {
  aim_plane, drawn_points, launches_left_on, open_challenge, open_game, open_phone, store_logbook,
  throw_plane, verdict_on,
}
import ./rules/examples { logbook_of, winning_launch }
import ./rules/vector { Vector }
import ./views/drawing { moved_to }

with test_tabs

test "each challenge names its shelf, and draws it where the flight will find it" {
  tab = open_tab("/")
  expect tab.texts(css(".briefing h2")) == ["Land on Poetry 8 am · First flight"]
  expect tab.attribute(css(".target"), "transform") == "translate(920.0,510.0)"
  expect tab.attribute(css(".target .case"), "width") == "320"

  tab.click(css("[role=tab]", showing: "Fables"))
  expect tab.texts(css(".bookcase .name")) == ["Fables", "Law"]
  expect tab.texts(css(".target .name")) == ["Fables"]
}

test "in every challenge, a winning flight ends on the drawn shelf that the heading names" {
  logbook = logbook_of(Challenge.all.map(each => (each, winning_launch(each))))
  tab = open_game()
  store_logbook(tab, logbook)

  // Each shelf's left end, its depth below the roof and its width, in centimeters.
  shelves = [
    ("Poetry", 920, 510, 320), ("Atlases", 940, 390, 280), ("Periodicals", 1100, 470, 250),
    ("Astronomy", 1140, 430, 230), ("Fables", 880, 550, 260), ("Returns", 400, 430, 220),
    ("Rare Books", 1160, 200, 210),
  ]
  expect tab.count(css("[role=tab]")) == shelves.size
  for (name, left, top, width) in shelves {
    open_challenge(tab, name)
    expect tab.has_text(css(".briefing h2"), "Land on {name} ")
    expect tab.texts(css(".target .name")) == [name]
    corner = Vector { x: F64(left), y: F64(top) }
    expect tab.attribute(css(".target"), "transform") == moved_to(corner)
    expect tab.attribute(css(".target .case"), "width") == "{width}"

    trail = drawn_points(tab, ".trail")
    end = trail[trail.size - 1] - corner
    expect end.x.is_near(F64(width) / 2.0, 20.5) and end.y == 0.0
    expect verdict_on(tab).starts_with("Launch 1: Landed on {name},")
    expect tab.count(css(".atrium .star")) == 3
  }
}

test "moving air is drawn for each radiator and door, as wide as it blows" {
  tab = open_tab("/")
  expect tab.attribute(css(".warm polygon"), "points")
    == "640.0,640.0 697.6,0.0 402.4,0.0 460.0,640.0"

  tab.click(css("[role=tab]", showing: "Rare Books"))
  expect tab.count(css(".radiator")) == 3 and tab.count(css(".stream.warm")) == 3
  expect tab.count(css(".door")) == 1 and tab.count(css(".stream.cool")) == 1
}

test "L launches once however long it's held, and not from behind the help" {
  tab = open_game()
  tab.press("?")
  expect tab.is_visible(role(:dialog, "How to play"))
  tab.press("l")
  tab.click("Got it")
  expect launches_left_on(tab) == 5

  tab.key_down("l")
  wait(6s)
  tab.key_repeat("l")
  tab.key_up("l")
  expect launches_left_on(tab) == 4
  tab.press("r")
  expect tab.is_visible("0.00 s")
}

test "the last shelf to be won brings the day's total" {
  logbook = logbook_of(Challenge.all[1..].map(each => (each, winning_launch(each))))
  tab = open_game()
  store_logbook(tab, logbook)
  expect tab.texts(css("[role=tab] .won")).join("") == "★".repeat(18)
  expect tab.count(css(".finale")) == 0

  aim_plane(tab, 15, 60)
  tab.click("Launch")
  wait(6s)
  expect tab.has_text(css(".finale"), "You have 20 of the 21 stars")
  expect tab.has_text(css(".finale"), "7 of the 7 shelves were won without help.")
  tab.click("Next shelf")
  expect tab.has_text(css(".briefing h2"), "Land on Atlases")
}

test "saved text that can't be read gives a fresh game" {
  tab = open_game()
  for key in ["logbook", "bench", "stance"] { tab.store(:local, key, "nonsense") }
  tab.reload()
  expect launches_left_on(tab) == 5 and tab.is_visible("306 cm²")
}

test "clicking about at random breaks nothing" {
  set_time_limit(120s)
  open_game().run_random_steps(120)
}

test "the page fits a phone, and a laptop shows the Launch button without scrolling" {
  set_time_limit(120s)
  tab = open_game()
  tab.resize(1366, 650)
  button = tab.bounding_box("Launch")
  expect button.y + button.height <= 650.0

  tab.click("Launch")
  wait(5s)
  for width in [340, 390, 768, 1000] {
    tab.resize(width, 800)
    expect not tab.overflows_horizontally(css("html"))
  }
}

// A browser cancels a touch when it takes it over to scroll, and for a call or a system gesture.
test "a touch that's canceled changes no setting, wherever it began and whichever way it went" {
  set_time_limit(120s)
  tab = open_phone()
  settings = tab.texts(css(".reading"))
  sliders = ["Angle", "Speed", "Keel", "Tail", "Paper clip"]
  expect tab.count(css("input")) == sliders.size

  var starts: List<(Text, F64, F64)> = [(css(".atrium"), 215.0, 255.0)]
  for slider in sliders { starts.extend([(slider, 20.0, 6.0), (slider, 120.0, 6.0)]) }
  for x in 1..=7 { starts.push((css(".mat"), 40.0 * F64(x), 0.0)) }

  for (target, x, y) in starts {
    for (across, down) in [(0.0, -80.0), (-50.0, 0.0)] {
      tab.finger_down(target, x, y)
      tab.finger_move(target, x + across, y + down)
      tab.cancel_touch()
      expect tab.texts(css(".reading")) == settings
    }
  }
}

// At exactly 45°, Chromium scrolls the page and has its slider follow the finger too.
test "a swipe that scrolls changes no setting and keeps Put back, however it slants" {
  set_time_limit(120s)
  tab = open_phone()
  tab.click("Moth")
  settings = tab.texts(css(".reading"))
  for slider in ["Angle", "Speed", "Keel", "Tail", "Paper clip"] {
    for across in [-64.0, -32.0, 0.0, 32.0, 64.0] {
      tab.scroll_by(css(".page"), 0.0, -2000.0)

      // The finger keeps to whole pixels, so that no rounding breaks the tie.
      box = tab.bounding_box(slider)
      (x, y) = (box.x.ceil() - box.x + 80.0, box.y.ceil() - box.y + 6.0)
      tab.finger_down(slider, x, y)
      top = tab.bounding_box(slider).y
      tab.finger_move(slider, x + across, y - 64.0)
      expect tab.bounding_box(slider).y < top
      tab.finger_move(slider, 20.0, 6.0)
      tab.finger_up()
      expect tab.texts(css(".reading")) == settings and tab.is_visible("Put back")
    }
  }
}

// A place for a finger to come down, and how far it goes in one move, in its target's units.
data Spot { target: Text, x: F64, y: F64, stride: F64 = 50.0, is_slider: Bool = false }

fn slider_spot(label: Str) -> Spot { Spot { target: label, x: 60.0, y: 6.0, is_slider: true } }

// The first finger may have set out sideways, as a drag, or upward, as a scroll.
test "a pinch changes no setting and keeps Put back, wherever and whenever the fingers come down" {
  set_time_limit(120s)
  (across, down) = each((0.0, 0.0), (-0.6, 0.0), (0.0, -0.8))
  tab = open_phone()

  // The whole page is on this screen, so that any two spots can be touched at once.
  tab.resize(390, 2400)
  throw_plane(tab, 45, 40)
  tab.click("Moth")
  settings = css(".bench .reading, .launcher .reading")
  (before, width) = (tab.texts(settings), tab.bounding_box(css(".mat")).width)

  clip = Spot { target: css(".mat"), x: 119.0, y: 0.0 }
  arrow = Spot { target: css(".atrium"), x: 215.0, y: 255.0, stride: 130.0 }
  chart = Spot { target: css(".chart"), x: 200.0, y: 100.0, stride: 75.0 }
  pairs = [
    (clip, Spot { ..clip, x: 135.0, y: 60.0 }),
    (clip, Spot { target: css(".made"), x: 200.0, y: 10.0 }),
    (clip, slider_spot("Paper clip")),
    (Spot { ..clip, x: 70.0 }, clip),
    (Spot { ..clip, x: 70.0 }, Spot { target: "Put back", x: 10.0, y: 10.0, stride: 20.0 }),
    (Spot { ..clip, x: 70.0 }, slider_spot("Tail")),
    (slider_spot("Keel"), clip),
    (slider_spot("Keel"), Spot { ..slider_spot("Keel"), x: 130.0 }),
    (slider_spot("Angle"), slider_spot("Speed")),
    (arrow, Spot { ..arrow, x: 450.0 }),
    (chart, Spot { ..chart, x: 300.0 }),
  ]
  for (one, two) in pairs {
    tab.finger_down(one.target, one.x, one.y)
    (x, y) = (one.x + across * one.stride, one.y + down * one.stride)
    tab.finger_move(one.target, x, y)
    tab.finger_down(two.target, two.x, two.y, finger: 2)
    tab.finger_move(two.target, two.x + 3.0 * two.stride, two.y, finger: 2)

    // The browser doesn't zoom for a finger on one of its sliders.
    if not (one.is_slider or two.is_slider) { expect tab.bounding_box(css(".mat")).width > width }

    // Neither finger becomes a drag, even once the other has lifted.
    tab.finger_move(one.target, x - one.stride, y)
    tab.finger_up()
    tab.finger_move(two.target, two.x + two.stride, two.y, finger: 2)
    tab.finger_up(finger: 2)
    expect tab.texts(settings) == before and tab.is_visible("Put back")
    expect ["Angle", "Speed", "Keel", "Tail"].map(it => tab.value(it)) == ["45", "40", "15", "12"]
  }

  // Once the pinch is over, the controls work again.
  tab.press_in("Keel", "right")
  expect tab.value("Keel") == "16" and not tab.is_visible("Put back")
}

test "a finger that's lifted leaves a slider or the clip where it put them" {
  tab = open_phone()
  tab.finger_down("Tail", 60.0, 6.0)
  tab.finger_move("Tail", 250.0, 6.0)
  tab.finger_up()
  tab.finger_down(css(".mat"), 178.0, 0.0)
  tab.finger_move(css(".mat"), 20.0, 0.0)
  tab.finger_up()
  expect tab.value("Tail") == "40" and tab.value("Paper clip") == "-50"

  // A later scroll has nothing to put back.
  tab.finger_down(css(".mat"), 280.0, 90.0)
  tab.finger_move(css(".mat"), 280.0, -60.0)
  tab.finger_up()
  expect tab.value("Tail") == "40" and tab.value("Paper clip") == "-50"
}
