import test_tabs { BrowserTab, css, open_blank_tab }
import ./helpers { aim_on, open_phone, plane_on, throw_plane, wait_for_landing }
import ./rules/patterns { design_of }
import ./rules/vector { heading }
import ./workbench { saved_bench }

with test_tabs

// A place for a finger, in its target's own units. Those are centimeters in the hall, millimeters
// on the mat and pixels on a control. A stride is how far it goes in one move.
data Spot { target: Text, x: F64, y: F64, stride: F64 = 50.0, is_slider: Bool = false }

fn Spot.moved(self, across: F64 = 0.0, down: F64 = 0.0) -> Spot {
  Spot { ..self, x: @x + across, y: @y + down }
}

fn touch(tab: BrowserTab, spot: Spot, finger: Int = 1) {
  tab.finger_down(spot.target, spot.x, spot.y, finger: finger)
}

fn slide_to(tab: BrowserTab, spot: Spot, finger: Int = 1) {
  tab.finger_move(spot.target, spot.x, spot.y, finger: finger)
}

fn swipe(tab: BrowserTab, from: Spot, to: Spot) {
  touch(tab, from)
  slide_to(tab, to)
  tab.finger_up()
}

const hall = css(".atrium")
const mat = css(".mat")
const sliders = ["Angle", "Speed", "Keel", "Tail", "Paper clip"]

// The arrow's tip in a new game, at 45° and 4.0 m/s, and where it is at 0° and 6.0 m/s.
const arrow_tip = Spot { target: hall, x: 215.0, y: 255.0, stride: 130.0 }
const level_arrow_tip = Spot { target: hall, x: 310.0, y: 340.0 }
const middle_of_hall = Spot { target: hall, x: 700.0, y: 350.0 }

const gliders_clip = Spot { target: mat, x: 178.0, y: 0.0 }
const darts_clip = Spot { target: mat, x: 223.0, y: 0.0 }
const moths_clip = Spot { target: mat, x: 119.0, y: 0.0 }
const moths_middle = Spot { target: mat, x: 70.0, y: 0.0 }
const planes_tail = Spot { target: mat, x: 20.0, y: 0.0 }
const gliders_wing = Spot { target: mat, x: 160.0, y: 90.0 }
const bare_mat = Spot { target: mat, x: 280.0, y: 90.0 }

// The distance is in pixels from the slider's left end.
fn along(slider: Str, distance: F64) -> Spot {
  Spot { target: slider, x: distance, y: 6.0, is_slider: true }
}

fn left_of(slider: Str) -> Spot { along(slider, 20.0) }
fn middle_of(slider: Str) -> Spot { along(slider, 120.0) }

fn page_top(tab: BrowserTab) -> F64 { tab.bounding_box(css(".page")).y }

test "a finger that's lifted leaves a slider or the clip where it put them" {
  tab = open_phone()
  swipe(tab, along("Tail", 60.0), along("Tail", 250.0))
  swipe(tab, gliders_clip, planes_tail)
  expect tab.value("Tail") == "40" and tab.value("Paper clip") == "-50"

  // A later scroll has nothing to put back.
  swipe(tab, bare_mat, bare_mat.moved(down: -150.0))
  expect tab.value("Tail") == "40" and tab.value("Paper clip") == "-50"
}

test "a finger that's lifted has changed the plane, and a later scroll brings no offer back" {
  tab = open_phone()
  tab.click("Dart")
  touch(tab, left_of("Tail"))
  tab.finger_up()
  tab.type("Tail", "24")
  touch(tab, left_of("Tail"))
  tab.cancel_touch()
  expect tab.value("Tail") == "24" and not tab.is_visible("Put back")
}

// A browser cancels a touch when it takes it over to scroll, and for a call or a system gesture.
test "a touch that's canceled changes no setting, wherever it began and whichever way it went" {
  set_time_limit(120s)
  tab = open_phone()
  settings = tab.texts(css(".reading"))
  expect tab.count(css("input")) == sliders.size

  var starts: List<Spot> = [arrow_tip]
  for slider in sliders { starts.extend([left_of(slider), middle_of(slider)]) }
  for x in 1..=7 { starts.push(Spot { target: mat, x: 40.0 * F64(x), y: 0.0 }) }

  for start in starts {
    for end in [start.moved(down: -80.0), start.moved(across: -50.0)] {
      touch(tab, start)
      slide_to(tab, end)
      tab.cancel_touch()
      expect tab.texts(css(".reading")) == settings
    }
  }
}

test "a touch that's canceled puts the aim back" {
  tab = open_blank_tab()
  tab.add_touch_screen()
  tab.visit("/")
  touch(tab, arrow_tip)
  slide_to(tab, level_arrow_tip)
  expect aim_on(tab) == ["0°", "6.0 m/s"]
  tab.cancel_touch()
  expect aim_on(tab) == ["45°", "4.0 m/s"]
}

test "a touch that's canceled is no change by hand, wherever on the bench it began" {
  set_time_limit(120s)
  tab = open_phone()
  mine = plane_on(tab)
  tab.click("Dart")
  for start in [middle_of("Keel"), left_of("Tail"), left_of("Paper clip"), darts_clip] {
    touch(tab, start)
    slide_to(tab, start.moved(across: -50.0))
    expect not tab.is_visible("Put back")
    tab.cancel_touch()
    expect tab.is_visible("Put back")
  }

  // These are a scroll that begins on a slider, and then two fingers at once.
  swipe(tab, left_of("Tail"), left_of("Tail").moved(down: -86.0))
  touch(tab, middle_of("Keel"))
  touch(tab, left_of("Tail"), finger: 2)
  tab.cancel_touch()
  tab.click("Put back")
  expect plane_on(tab) == mine
}

test "scrolling a phone with a finger on the mat doesn't move the clip" {
  tab = open_phone()
  swipe(tab, gliders_wing, gliders_wing.moved(down: -150.0))
  expect tab.value("Paper clip") == "-10"
}

// At exactly 45°, Chromium scrolls the page and has its slider follow the finger too.
test "a swipe that scrolls changes no setting and keeps Put back, however it slants" {
  set_time_limit(120s)
  tab = open_phone()
  tab.click("Moth")
  settings = tab.texts(css(".reading"))
  for slider in sliders {
    for across in [-64.0, -32.0, 0.0, 32.0, 64.0] {
      tab.scroll_by(css(".page"), 0.0, -2000.0)

      // The finger keeps to whole pixels, so that no rounding breaks the tie.
      box = tab.bounding_box(slider)
      start = along(slider, 80.0).moved(across: box.x.ceil() - box.x, down: box.y.ceil() - box.y)
      touch(tab, start)
      top = tab.bounding_box(slider).y
      slide_to(tab, start.moved(across: across, down: -64.0))
      expect tab.bounding_box(slider).y < top
      slide_to(tab, left_of(slider))
      tab.finger_up()
      expect tab.texts(css(".reading")) == settings and tab.is_visible("Put back")
    }
  }
}

test "a pinch on the mat zooms the page, and leaves the plane and Put back alone" {
  tab = open_phone()
  for button in ["Unfold", "Hem"] { tab.click(button) }
  tab.type("Keel", "30")
  tab.click("Moth")

  // One of the mat's units is about a pixel.
  start = moths_clip.moved(down: each(0.0, 64.0))
  width = tab.bounding_box(mat).width
  touch(tab, start)
  touch(tab, start.moved(across: 55.0), finger: 2)
  slide_to(tab, start.moved(across: -49.0))
  slide_to(tab, start.moved(across: 101.0), finger: 2)
  expect tab.bounding_box(mat).width > 1.2 * width
  for finger in [1, 2] { tab.finger_up(finger: finger) }

  expect plane_on(tab)[3] == "13 mm back"
  tab.click("Put back")
  expect plane_on(tab)
    == ["3 of 4 folds Corners in, Nose back, Hem", "30 mm deep", "10° up", "17 mm back"]
}

// The first finger may have set out sideways, as a drag, or upward, as a scroll.
test "a pinch changes no setting and keeps Put back, wherever and whenever the fingers come down" {
  set_time_limit(120s)
  (across, down) = each((0.0, 0.0), (-0.6, 0.0), (0.0, -0.8))
  tab = open_phone()

  // The whole page is on this screen, so that any two spots can be touched at once.
  tab.resize(390, 2400)
  throw_plane(tab, 45, 40)
  tab.click("Moth")
  settings = css(".bench .reading, .launcher .reading")
  (before, width) = (tab.texts(settings), tab.bounding_box(mat).width)

  list_of_folds = Spot { target: css(".made"), x: 200.0, y: 10.0 }
  put_back = Spot { target: "Put back", x: 10.0, y: 10.0, stride: 20.0 }
  chart = Spot { target: css(".chart"), x: 200.0, y: 100.0, stride: 75.0 }
  pairs = [
    (moths_clip, moths_clip.moved(across: 16.0, down: 60.0)),
    (moths_clip, list_of_folds),
    (moths_clip, along("Paper clip", 60.0)),
    (moths_middle, moths_clip),
    (moths_middle, put_back),
    (moths_middle, along("Tail", 60.0)),
    (along("Keel", 60.0), moths_clip),
    (along("Keel", 60.0), along("Keel", 130.0)),
    (along("Angle", 60.0), along("Speed", 60.0)),
    (arrow_tip, arrow_tip.moved(across: 235.0)),
    (chart, chart.moved(across: 100.0)),
  ]
  for (one, two) in pairs {
    set_out = one.moved(across: across * one.stride, down: down * one.stride)
    touch(tab, one)
    slide_to(tab, set_out)
    touch(tab, two, finger: 2)
    slide_to(tab, two.moved(across: 3.0 * two.stride), finger: 2)

    // The browser doesn't zoom for a finger on one of its sliders.
    if not (one.is_slider or two.is_slider) { expect tab.bounding_box(mat).width > width }

    // Neither finger becomes a drag, even once the other has lifted.
    slide_to(tab, set_out.moved(across: -one.stride))
    tab.finger_up()
    slide_to(tab, two.moved(across: two.stride), finger: 2)
    tab.finger_up(finger: 2)
    expect tab.texts(settings) == before and tab.is_visible("Put back")
    expect ["Angle", "Speed", "Keel", "Tail"].map(it => tab.value(it)) == ["45", "40", "15", "12"]
  }

  // Once the pinch is over, the controls work again.
  tab.press_in("Keel", "right")
  expect tab.value("Keel") == "16" and not tab.is_visible("Put back")
}

// A test's first touch scrolls the hall into view, so that's done here with a tap.
fn open_hall(size: (Int, Int)) -> BrowserTab {
  tab = open_phone()
  tab.resize(size.0, size.1)
  tab.tap(hall)
  tab
}

test "on a sideways phone the arrow can be dragged straight down, and a swipe beside it scrolls" {
  tab = open_hall(each((844, 390), (667, 375)))
  top = page_top(tab)
  swipe(tab, arrow_tip, Spot { ..arrow_tip, y: level_arrow_tip.y })
  expect aim_on(tab) == ["0°", "2.8 m/s"] and page_top(tab) == top

  swipe(tab, middle_of_hall, middle_of_hall.moved(down: -150.0))
  expect aim_on(tab) == ["0°", "2.8 m/s"] and page_top(tab) < top
}

test "in any window a finger on the handle aims, whichever way it sets out, and a pinch zooms" {
  set_time_limit(120s)
  tab = open_hall(each((844, 390), (667, 375), (390, 800), (1024, 768)))
  (top, box) = (page_top(tab), tab.bounding_box(hall))
  pixel = 1424.0 / box.width
  for eighth in 0..8 {
    // The finger comes down anywhere from the handle's middle to 28 pixels off it.
    off = heading(F64(eighth)) * (4.0 * F64(eighth) * pixel)
    away = heading(F64(45 * eighth).to_radians()) * (30.0 * pixel)
    start = arrow_tip.moved(across: off.x, down: off.y)
    touch(tab, start)
    slide_to(tab, start.moved(across: away.x, down: away.y))
    slide_to(tab, level_arrow_tip)
    expect aim_on(tab) == ["0°", "6.0 m/s"] and page_top(tab) == top
    tab.cancel_touch()
  }

  touch(tab, arrow_tip)
  touch(tab, arrow_tip.moved(across: 100.0 * pixel), finger: 2)
  slide_to(tab, arrow_tip.moved(across: 250.0 * pixel), finger: 2)
  expect tab.bounding_box(hall).width > box.width and aim_on(tab) == ["45°", "4.0 m/s"]
}

fn time_on(tab: BrowserTab) -> Text { tab.texts(css(".trace .reading")).join("") }

test "a scroll that begins on the Time slider puts it back, and a tap doesn't" {
  tab = open_phone()
  throw_plane(tab, 45, 40)
  expect time_on(tab) == "3.04 s"
  touch(tab, left_of("Time"))
  (touched, top) = (time_on(tab), page_top(tab))
  expect touched.starts_with("0.")
  slide_to(tab, left_of("Time").moved(down: -80.0))
  tab.finger_up()
  expect time_on(tab) == "3.04 s" and page_top(tab) < top

  touch(tab, left_of("Time"))
  tab.finger_up()
  expect time_on(tab) == touched

  // A later scroll from somewhere else has no time to put back.
  swipe(tab, bare_mat, bare_mat.moved(down: -150.0))
  expect time_on(tab) == touched
}

test "a scroll from anywhere but the Time slider lets a replay run on" {
  tab = open_phone()
  throw_plane(tab, 45, 40)
  tab.click("Replay")
  swipe(tab, left_of("Keel"), left_of("Keel").moved(down: -80.0))
  wait_for_landing()
  expect time_on(tab) == "3.04 s"
}

test "a key changes the plane though a finger is still down from a scroll" {
  tab = open_phone()
  tab.click("Moth")
  touch(tab, bare_mat)
  top = page_top(tab)
  slide_to(tab, bare_mat.moved(down: -150.0))
  expect page_top(tab) < top and plane_on(tab)[1] == "15 mm deep" and tab.is_visible("Put back")

  tab.press_in("Keel", "right")
  expect plane_on(tab)[1] == "16 mm deep" and not tab.is_visible("Put back")
  tab.finger_up()
  expect plane_on(tab)[1] == "16 mm deep" and not tab.is_visible("Put back")
}

test "a canceled touch doesn't erase what another tab has folded since it began" {
  tab = open_phone()
  tab.click("Dart")
  touch(tab, bare_mat)
  tab.store(:local, "bench", saved_bench(design_of(:moth)))
  tab.cancel_touch()
  expect plane_on(tab)[0] == "3 of 4 folds Nose back, Nose back, Dog-ears"
  expect not tab.is_visible("Put back")
}
