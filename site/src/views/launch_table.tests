import test_tabs { css, wait }
import ../helpers {
  aim_plane, drawn_points, launch_and_wait, launches_left_on, open_game, results_on, throw_plane,
  verdict_on, wait_for_landing,
}

with test_tabs

test "the logbook has each launch that has come down, as it was made" {
  tab = open_game()
  throw_plane(tab, 45, 40)
  tab.click("Dart")
  aim_plane(tab, 0, 80)
  tab.click("Launch")
  expect tab.count(css(".logbook .result")) == 1
  wait_for_landing()

  expect tab.texts(css(".logbook .plane small"))
    == ["Keel 20 mm, tail 10° up, clip 20 mm back", "Keel 20 mm, tail 24° up, clip 74 mm back"]
  expect results_on(tab)
    == ["Hit Poetry, 10 cm below the top", "Landed on Poetry, 55 cm short of the ribbon ★★☆"]
  expect tab.is_visible("45° at 4.0 m/s") and tab.is_visible("0° at 8.0 m/s")
}

test "an earlier launch can be traced, and reused to fly the same way" {
  tab = open_game()
  throw_plane(tab, 45, 40)
  tab.click("Dart")
  throw_plane(tab, 0, 80)
  expect tab.texts(css(".limit-label")) == ["22°"]
  dart_wing = drawn_points(tab, ".flying .near")
  expect dart_wing == drawn_points(tab, ".atrium > .paper-plane .near")

  tab.click("Trace launch 1")
  expect verdict_on(tab) == "Launch 1: Hit Poetry, 10 cm below the top."
  expect tab.texts(css(".limit-label")) == ["17°"] and tab.count(css(".notes li")) == 4
  expect drawn_points(tab, ".flying .near") != dart_wing

  tab.click("Reuse launch 1")
  expect launches_left_on(tab) == 3 and tab.is_visible("306 cm²")
  launch_and_wait(tab)
  expect verdict_on(tab) == "Launch 3: Hit Poetry, 10 cm below the top."
}
