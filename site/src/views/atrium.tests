import test_tabs { BrowserTab, css, open_blank_tab, open_tab }

with test_tabs

const picture = css(".atrium")

fn point(tab: BrowserTab, x: F64, height: F64) {
  tab.point_at(picture, x * 100.0, 700.0 - height * 100.0)
}

fn readings(tab: BrowserTab) -> List<Text> { tab.texts(css(".launcher .reading")) }

// The hand is at (1.3, 3.6), and the first arrow is 1.2 m long at 45°, so its tip is at (2.15,
// 4.45).
test "dragging the arrow aims the throw, within its limits, and doesn't launch it" {
  tab = open_tab("/")
  point(tab, 2.15, 4.45)
  tab.pointer_down()
  point(tab, 3.1, 3.6)
  expect readings(tab) == ["0°", "6.0 m/s"]
  point(tab, 0.2, 6.8)
  expect readings(tab) == ["80°", "8.0 m/s"]

  tab.pointer_up()
  point(tab, 3.1, 3.6)
  expect readings(tab) == ["80°", "8.0 m/s"] and tab.is_visible("5 launches left")
}

test "a drag that begins away from the arrow leaves the aim alone" {
  tab = open_tab("/")
  point(tab, 9.0, 3.0)
  tab.pointer_down()
  point(tab, 3.1, 3.6)
  tab.pointer_up()
  expect readings(tab) == ["45°", "4.0 m/s"]
}

test "a touch that's canceled puts the aim back" {
  tab = open_blank_tab()
  tab.add_touch_screen()
  tab.visit("/")
  tab.finger_down(picture, 215.0, 255.0)
  tab.finger_move(picture, 310.0, 340.0)
  expect readings(tab) == ["0°", "6.0 m/s"]
  tab.cancel_touch()
  expect readings(tab) == ["45°", "4.0 m/s"]
}
