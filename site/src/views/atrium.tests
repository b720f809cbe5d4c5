import test_tabs { BrowserTab, css, open_tab, wait }
import ../helpers {
  aim_on, aim_plane, drawn_points, is_inside, launches_left_on, open_challenge, open_game,
  throw_plane,
}
import ../rules/challenges { Challenge }
import ../rules/vector { Vector }

with test_tabs

const picture = css(".atrium")

fn point(tab: BrowserTab, x: F64, height: F64) {
  tab.point_at(picture, x * 100.0, 700.0 - height * 100.0)
}

// The hand is at (1.3, 3.6), and the first arrow is 1.2 m long at 45°, so its tip is at (2.15,
// 4.45).
test "dragging the arrow aims the throw, within its limits, and doesn't launch it" {
  tab = open_tab("/")
  point(tab, 2.15, 4.45)
  tab.pointer_down()
  point(tab, 3.1, 3.6)
  expect aim_on(tab) == ["0°", "6.0 m/s"]
  point(tab, 0.2, 6.8)
  expect aim_on(tab) == ["80°", "8.0 m/s"]

  tab.pointer_up()
  point(tab, 3.1, 3.6)
  expect aim_on(tab) == ["80°", "8.0 m/s"] and launches_left_on(tab) == 5
}

test "a drag that begins away from the arrow leaves the aim alone" {
  tab = open_tab("/")
  point(tab, 9.0, 3.0)
  tab.pointer_down()
  point(tab, 3.1, 3.6)
  tab.pointer_up()
  expect aim_on(tab) == ["45°", "4.0 m/s"]
}

test "the arrow and the plane in the hand point the way of the throw" {
  tab = open_tab("/")
  aim_plane(tab, 20, 50)
  expect tab.attribute(css(".aim"), "transform") == "translate(130.0,340.0) rotate(-20)"
  expect tab.attribute(css(".handle"), "transform") == "translate(150.0)"
  expect tab.attribute(css(".paper-plane"), "transform") == "translate(130.0,340.0) rotate(-20.0)"
}

test "the plane in the hall has the bench's tail" {
  tab = open_tab("/")
  tab.type("Tail", "30")

  // The tail's tip is 85 mm out, which puts it 17 back and 46.75 up. The bend adds 20 × sin 30°.
  tip = Vector { x: -297.0 - 17.0, y: -46.75 - 10.0 }
  expect drawn_points(tab, ".paper-plane .tail").any(corner => (corner - tip).length() < 0.1)
}

test "the bands on the shelf are as wide as the scoring" {
  tab = open_tab("/")
  for (band, x, size) in [(".target .near", "-60", "120"), (".target rect.ribbon", "-20", "40")] {
    expect tab.attribute(css(band), "x") == x and tab.attribute(css(band), "width") == size
  }
}

test "on an upright phone the hall's letters are at least 12 pixels, and names fit their shelves" {
  tab = open_game()
  throw_plane(tab, 45, 40)
  tab.resize(360, 740)
  wait(1s)

  // A line of text is taller than its size, by a tenth or so.
  labels = tab.bounding_boxes(css(".atrium text"))
  expect labels.size == 11 and labels.all(label => label.height >= 13.0)

  for challenge in Challenge.all {
    open_challenge(tab, challenge.target().name)
    (names, cases) = (tab.bounding_boxes(css(".name")), tab.bounding_boxes(css(".case")))
    for index, name in names { expect is_inside(name, cases[index]) }
  }

  tab.resize(1366, 740)
  wait(1s)
  expect tab.attribute(picture, "font-size") == "19"
}
