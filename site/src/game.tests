import json
import test_tabs { css, wait }
import ./helpers {
  advice_on, aim_plane, drawn_points, launch_unheard, launches_left_on, open_challenge, open_game,
  plane_on, stars_on, throw_plane, trim_plane, verdict_on, wait_for_landing,
}
import ./rules/examples { thrown }
import ./rules/logbook { Logbook }
import ./rules/verdict { advice, verdict }

with test_tabs

test "a launch flies from the hand to the shelf, and scores only once it's down" {
  tab = open_game()
  aim_plane(tab, 15, 60)
  tab.click("Launch")
  wait(2s)
  expect tab.is_visible("Launch 1 is in the air…") and launches_left_on(tab) == 4
  expect stars_on(tab) == "0 of 3 stars" and not tab.is_visible("Next shelf")

  wait(10s)
  expect verdict_on(tab) == "Launch 1: Landed on Poetry, 43 cm past the ribbon."
  expect stars_on(tab) == "2 of 3 stars" and tab.is_visible("Next shelf")
  expect tab.count(css(".atrium .star")) == 2 and tab.count(css(".bump")) == 0

  // The ribbon is 1080 cm from the wall, and the shelf's top is 510 cm below the roof.
  trail = drawn_points(tab, ".trail")
  (start, end) = (trail[0], trail[trail.size - 1])
  expect (start.x, start.y) == (130.0, 340.0)
  expect (end.x, end.y) == (1123.0, 510.0)
}

test "on the page too, a shelf's corner is a landing only by way of its top" {
  tab = open_game()
  throw_plane(tab, 48, 53)
  expect verdict_on(tab) == "Launch 1: Clipped the corner of Poetry."
  expect stars_on(tab) == "0 of 3 stars"
  throw_plane(tab, -1, 60)
  expect verdict_on(tab) == "Launch 2: Landed on Poetry, 1.6 m past the ribbon."
  expect stars_on(tab) == "1 of 3 stars"

  open_challenge(tab, "Atlases")
  throw_plane(tab, -20, 74)
  expect verdict_on(tab) == "Launch 1: Clipped the corner of Atlases."
  expect stars_on(tab) == "0 of 3 stars"
}

test "there are exactly five launches, with free refolding between them" {
  tab = open_game()
  for used, pattern in ["Dart", "Moth", "Arrow", "Glider", "Dart"] {
    tab.click(pattern)
    tab.click("Unfold")
    tab.click("Hem")
    expect tab.count(css(".pip.spent")) == used and not tab.is_visible("Start over")
    throw_plane(tab, 0, 50)
  }

  expect launches_left_on(tab) == 0 and tab.is_visible("Start over")
  expect tab.attribute("Launch", "aria-disabled") == "true"
  tab.press_in("Launch", "enter")
  wait_for_landing()
  expect verdict_on(tab).starts_with("Launch 5:") and tab.count(css(".other")) == 4

  open_challenge(tab, "Atlases")
  expect launches_left_on(tab) == 5 and tab.count(css(".trail, .other")) == 0
}

test "pressing Launch again in mid-flight doesn't spend another" {
  tab = open_game()
  tab.click("Launch")
  tab.press_in("Launch", "enter")
  wait_for_landing()
  expect launches_left_on(tab) == 4
}

test "a reload or another challenge in mid-flight neither loses the launch nor gives it back" {
  tab = open_game()
  tab.click("Launch")
  wait(1s)
  tab.reload()
  expect launches_left_on(tab) == 4
  expect verdict_on(tab) == "Launch 1: Hit Poetry, 10 cm below the top."

  tab.click("Launch")
  open_challenge(tab, "Fables")
  expect launches_left_on(tab) == 5
  expect tab.is_visible("Fold a plane, drag the arrow to aim, and launch.")
  open_challenge(tab, "Poetry")
  expect verdict_on(tab) == "Launch 2: Hit Poetry, 10 cm below the top."
}

test "refolding in mid-flight changes neither the plane in the air nor where it goes" {
  tab = open_game()
  tab.click("Launch")
  wing = drawn_points(tab, ".flying .near")
  tab.click("Dart")
  tab.type("Angle", "0")
  wait_for_landing()
  expect drawn_points(tab, ".flying .near") == wing
  expect drawn_points(tab, ".atrium > .paper-plane .near") != wing
  expect verdict_on(tab) == "Launch 1: Hit Poetry, 10 cm below the top."
}

test "two tabs share one set of five launches" {
  (first, second) = (open_game(), open_game())
  for _ in 0..3 {
    first.press_in("Launch", "enter")
    second.press_in("Launch", "enter")
    wait_for_landing()
  }

  for tab in [first, second] {
    expect launches_left_on(tab) == 0 and verdict_on(tab).starts_with("Launch 5:")
  }
}

test "refolding, aiming, tracing, replaying and reusing leave the saved logbook as it was" {
  tab = open_game()
  throw_plane(tab, 45, 40)
  saved = tab.stored(:local, "logbook") else panic("the launch wasn't saved")
  expect json.try_decode<Logbook>(saved)?.launches(:poetry) == some([thrown(:glider, 45, 40)])

  for button in [
    "Dart", "Unfold", "Hem", "Trace launch 1", "Replay", "Reuse launch 1", "Put back",
  ] {
    tab.click(button)
    expect tab.stored(:local, "logbook") == saved
  }

  for slider in ["Keel", "Tail", "Angle", "Speed", "Time"] { tab.type(slider, "30") }
  tab.type("Paper clip", "-30")
  tab.press("r")
  wait_for_landing()
  expect launches_left_on(tab) == 4
  open_challenge(tab, "Fables")
  expect tab.stored(:local, "logbook") == saved
}

test "a launch that the logbook refuses doesn't fly, though this tab thought it had one left" {
  tab = open_game()
  launch_unheard(tab, 5)
  saved = tab.stored(:local, "logbook")
  expect launches_left_on(tab) == 5

  tab.click("Launch")
  expect verdict_on(tab) == "Launch 5: Landed on Poetry, 43 cm past the ribbon."
  expect launches_left_on(tab) == 0 and tab.is_visible("Start over")
  expect tab.stored(:local, "logbook") == saved
}

test "a launch is added to those that another tab has just made" {
  tab = open_game()
  launch_unheard(tab, 4)
  tab.click("Launch")
  expect tab.is_visible("Launch 5 is in the air…")
  wait_for_landing()
  expect verdict_on(tab) == "Launch 5: Hit Poetry, 10 cm below the top."
  expect tab.count(css(".logbook .result")) == 5 and stars_on(tab) == "2 of 3 stars"
}

test "there are still just five launches when the browser won't save them" {
  tab = open_game()
  throw_plane(tab, -30, 20)
  tab.set_storage_full(true)
  for left in reverse 0..4 {
    throw_plane(tab, -30, 20)
    expect launches_left_on(tab) == left
  }

  tab.press_in("Launch", "enter")
  expect verdict_on(tab).starts_with("Launch 5:") and launches_left_on(tab) == 0
}

test "starting over asks before it erases any stars" {
  tab = open_game()
  throw_plane(tab, 15, 60)
  for _ in 0..4 { throw_plane(tab, -30, 20) }
  tab.click("Start over")
  tab.press("escape")
  expect stars_on(tab) == "2 of 3 stars" and launches_left_on(tab) == 0

  tab.click("Start over")
  tab.click("Erase and start over")
  expect stars_on(tab) == "0 of 3 stars" and launches_left_on(tab) == 5

  for _ in 0..5 { throw_plane(tab, 45, 40) }
  tab.click("Start over")
  expect launches_left_on(tab) == 5
}

test "a question that was left open doesn't erase the five launches that another tab made since" {
  (first, second) = (open_game(), open_game())
  throw_plane(first, -1, 60)
  for _ in 0..4 { throw_plane(first, -30, 20) }
  first.click("Start over")

  second.click("Start over")
  second.click("Erase and start over")
  for _ in 0..5 { throw_plane(second, 15, 60) }
  first.click("Erase and start over")
  for tab in [first, second] {
    expect stars_on(tab) == "2 of 3 stars" and launches_left_on(tab) == 0
  }
}

test "a tab with no stars to ask about doesn't erase those that it hasn't heard of" {
  tab = open_game()
  for _ in 0..5 { throw_plane(tab, -30, 20) }
  launch_unheard(tab, 5)
  tab.click("Start over")
  expect stars_on(tab) == "2 of 3 stars" and launches_left_on(tab) == 0

  tab.click("Start over")
  tab.click("Erase and start over")
  expect launches_left_on(tab) == 5
}

// The tests run natively and the page doesn't, and the two have disagreed about comparing contacts.
test "the page gives the verdict and the advice that the rules do, whatever was hit" {
  tab = open_game()
  tab.click("Dart")
  throws: List<(Challenge, Int, Int, Int)> = [
    (:poetry, 24, 80, 40), (:poetry, 0, 0, 40), (:fables, 0, 80, 80), (:fables, 24, 0, 40),
    (:astronomy, 24, 0, 40),
  ]
  for (place, bend, angle, speed) in throws {
    open_challenge(tab, place.target().name)
    tab.type("Tail", "{bend}")
    throw_plane(tab, angle, speed)
    flight = thrown(:dart, angle, speed, bend: bend).flight(place)
    expect verdict_on(tab).ends_with(": {verdict(flight, place)}.")
    expect advice_on(tab) == advice(flight, place).words
  }
}

test "a landing right on the ribbon wins three stars, and needs no advice" {
  tab = open_game()
  throw_plane(tab, 26, 67)
  expect verdict_on(tab) == "Launch 1: Landed on Poetry, right on the ribbon."
  expect stars_on(tab) == "3 of 3 stars" and tab.count(css(".atrium .star")) == 3
  expect advice_on(tab) == "It couldn't be shelved more neatly."
}

test "the wrong shelf, the roof and the banner are each named, and win nothing" {
  tab = open_game()
  open_challenge(tab, "Fables")
  throw_plane(tab, 65, 80)
  expect verdict_on(tab) == "Launch 1: Landed on Law, 1.6 m short of Fables."
  expect stars_on(tab) == "0 of 3 stars" and tab.count(css(".atrium .star")) == 0

  tab.click("Dart")
  tab.type("Tail", "0")
  throw_plane(tab, 80, 80)
  expect verdict_on(tab) == "Launch 2: Hit the roof, 6.9 m short of Fables."
  expect advice_on(tab) == "Throw lower or more gently."

  open_challenge(tab, "Astronomy")
  tab.click("Dart")
  throw_plane(tab, 0, 40)
  expect verdict_on(tab) == "Launch 1: Hit the banner, 6.8 m short of Astronomy."
  expect advice_on(tab) == "Throw lower, so that the plane passes under it."
}

test "a flight that never comes down ends after 20 seconds" {
  tab = open_game()
  open_challenge(tab, "Returns")
  for button in ["Unfold", "Unfold", "Unfold", "Hem"] { tab.click(button) }
  trim_plane(tab, 12, 20, 4)
  expect plane_on(tab) == ["1 of 4 folds Hem", "12 mm deep", "20° up", "11 mm back"]
  aim_plane(tab, -17, 22)
  tab.click("Launch")
  wait(26s)
  expect verdict_on(tab) == "Launch 1: Still aloft after 20 seconds, 2.7 m away from Returns."
  expect advice_on(tab) == "A steep, hard throw with the tail well up carries a plane backward."
}

test "the fifth launch of a shelf that's been won offers Start over and the next shelf" {
  tab = open_game()
  throw_plane(tab, 15, 60)
  for _ in 0..4 { throw_plane(tab, 45, 40) }
  expect advice_on(tab)
    == "That's all five launches. It stalled on the way. Throw lower, or flatten the tail a little."
  expect tab.texts(css(".outcome button")) == ["Start over", "Next shelf"]
}

test "the last shelf has no next one" {
  tab = open_game()
  open_challenge(tab, "Rare Books")
  tab.click("Arrow")
  throw_plane(tab, 40, 75)
  expect verdict_on(tab) == "Launch 1: Landed on Rare Books, 93 cm past the ribbon."
  expect stars_on(tab) == "1 of 3 stars" and not tab.is_visible("Next shelf")
}

test "a dive that curls under into the floor is told to bend the tail up" {
  tab = open_game()
  for button in ["Unfold", "Unfold", "Unfold", "Nose back"] { tab.click(button) }
  trim_plane(tab, 29, -7, 24)
  throw_plane(tab, 0, 56)
  expect tab.is_visible("Keel 29 mm, tail 7° down, clip 48 mm back")
  expect verdict_on(tab) == "Launch 1: Came down on the floor, 5.0 m short of Poetry."
  expect advice_on(tab) == "It nosed over. Bend the tail up."
}

test "the game can be played when the browser won't save it" {
  tab = open_game()
  tab.set_storage_full(true)
  tab.click("Dart")
  throw_plane(tab, 0, 80)
  expect verdict_on(tab) == "Launch 1: Landed on Poetry, 55 cm short of the ribbon."
}
