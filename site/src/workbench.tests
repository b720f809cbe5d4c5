import test_tabs { BrowserTab, css }
import ./game { launches_left_on, open_game, throw_plane }

with test_tabs

// The folds, and then the keel, the tail and the clip.
fn plane_on(tab: BrowserTab) -> List<Text> { tab.texts(css(".made p, .trim .reading")) }

test "Put back restores my own plane after two patterns and a launch, and returns no launch" {
  tab = open_game()
  expect not tab.is_visible("Put back")
  tab.click("Unfold")
  tab.click("Hem")
  tab.type("Keel", "30")
  mine = plane_on(tab)
  expect mine == ["3 of 4 folds Corners in, Nose back, Hem", "30 mm deep", "10° up", "17 mm back"]

  tab.click("Dart")
  tab.click("Moth")
  throw_plane(tab, 45, 40)
  tab.click("Put back")
  expect plane_on(tab) == mine
  expect not tab.is_visible("Put back") and launches_left_on(tab) == "4 launches left"
}

test "Put back after Reuse leaves the aim alone, and a change by hand ends the offer" {
  tab = open_game()
  tab.click("Dart")
  throw_plane(tab, 0, 80)
  tab.click("Glider")
  for (slider, amount) in [("Tail", 8), ("Angle", 15), ("Speed", 60)] {
    tab.type(slider, "{amount}")
  }

  tab.click("Reuse launch 1")
  tab.click("Put back")
  expect plane_on(tab)
    == ["3 of 4 folds Corners in, Nose back, Dog-ears", "20 mm deep", "8° up", "20 mm back"]
  expect tab.texts(css(".launcher .reading")) == ["0°", "8.0 m/s"]

  tab.click("Arrow")
  expect tab.is_visible("Put back")
  tab.type("Keel", "16")
  expect not tab.is_visible("Put back")
}
