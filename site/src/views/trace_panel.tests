import test_tabs { BrowserTab, css, wait }
import ../helpers {
  drawn_points, launches_left_on, open_after, open_challenge, open_game, throw_plane, trim_plane,
}
import ../rules/examples { endless_launch, fast_launch, thrown }
import ../rules/trace { slowdowns, stalls }
import ../rules/vector { Vector }
import ./drawing { moved_to }

with test_tabs

fn readout(tab: BrowserTab) -> List<Text> { tab.texts(css(".readout b")) }

fn number(tab: BrowserTab, selector: Str, attribute: Str) -> F64 {
  tab.attribute(css(selector), attribute)?.to_float() else panic("it isn't a number")
}

test "the trace lists each slowdown and stall, and marks them in the hall and on the chart" {
  tab = open_game()
  expect tab.is_visible("After a launch, this shows where the plane lost its speed, and why.")
  throw_plane(tab, 45, 40)
  expect tab.texts(css(".notes b")) == [
    "4.0 → 1.0 m/s, mainly from climbing",
    "Stalled, 1.9 m along the hall",
    "5.5 → 1.4 m/s, mainly from climbing",
    "Stalled, 8.1 m along the hall",
  ]
  expect tab.texts(css(".notes .detail"))[..2] == [
    "0.00–0.43 s. Lost 2.3 to climbing, 0.4 to drag, 0.3 to stalled drag.",
    "0.29–0.69 s. The wing met the air at up to 65°, past its limit of 17°.",
  ]
  expect tab.texts(css(".atrium .pin")) == ["1", "2"]
    and tab.texts(css(".chart .pin")) == ["1", "2"]
  expect tab.count(css(".atrium .stall")) == 2 and tab.count(css(".stall-band")) == 2
}

test "all of a flight's six notes show whole, on a laptop and a phone" {
  tab = open_after(:atlases, [thrown(:glider, 15, 60, bend: 19)])
  for width in [1366, 340] {
    tab.resize(width, 800)
    (list, rows) = (tab.bounding_box(css(".notes")), tab.bounding_boxes(css(".notes li")))
    expect rows.size == 6
    expect rows.all(row => list.y <= row.y and row.y + row.height <= list.y + list.height)
  }
}

test "a stall's mark begins and ends just where the wing passes its limit" {
  tab = open_game()
  throw_plane(tab, 45, 40)
  mark = drawn_points(tab, ".atrium .stall:nth-last-of-type(2)")

  // At these steps the wing is at 16.55°, 17.03°, 17.87° and 16.99°, and its limit is 17°.
  for (step, is_stalled) in [(58, false), (59, true), (138, true), (139, false)] {
    tab.type("Time", "{step}")
    angle = readout(tab)[2].strip_suffix("°")?.to_float() else panic("the angle isn't a number")
    expect (angle > 17.0) == is_stalled and tab.is_visible(css(".stalled")) == is_stalled

    place = tab.attribute(css(".flying .paper-plane"), "transform") else ""
    ends = [mark[0], mark[mark.size - 1]]
    expect ends.any(end => place.starts_with(moved_to(end))) == is_stalled
  }
}

test "the chart starts at the throw's speed, and draws the limit at the wing's angle" {
  tab = open_game()
  tab.click("Dart")
  throw_plane(tab, 0, 80)

  // Ten meters a second are 100 high, from 124. Forty-five degrees are 72 high, from 228.
  expect drawn_points(tab, ".chart .speed")[0] == Vector { x: 40.0, y: 44.0 }
  expect drawn_points(tab, ".chart .angle")[0] == Vector { x: 40.0, y: 228.0 }
  expect tab.attribute(css(".limit"), "d") == "M 40 192.8 H 510"
  tab.type("Time", "0")
  expect readout(tab) == ["8.0 m/s", "3.6 m", "0.0°"]
}

test "the chart's scale grows to fit a speed over 10 m/s, and only then" {
  tab = open_after(:periodicals, [fast_launch()])
  expect tab.texts(css(".chart .level"))[..3] == ["0", "6", "12"]

  // Twelve meters a second are 100 high, from 124, and the flight's top speed is 10.93.
  top = drawn_points(tab, ".chart .speed").map(point => point.y).min() else 0.0
  expect top.is_near(32.9, 0.2)

  throw_plane(tab, 45, 40)
  expect tab.texts(css(".chart .level"))[..3] == ["0", "5", "10"]
}

test "the last label of a 20-second flight is inside the chart, on a laptop and a phone" {
  tab = open_after(:returns, [endless_launch()])
  for width in [1366, 340] {
    tab.resize(width, 800)
    (chart, label) =
      (tab.bounding_box(css(".chart")), tab.bounding_box(css(".second", text: "20 s")))
    expect label.x + label.width <= chart.x + chart.width
    expect label.y + label.height <= chart.y + chart.height
  }
}

test "the chart's angle is over its limit line inside the stall bands, and nowhere else" {
  tab = open_game()
  throw_plane(tab, 45, 40)

  // The flight's 608 steps are 470 wide, from 40, and the first stall is from step 59 to 138.
  bands = [":first-of-type", ":last-of-type"].map(which => {
    (number(tab, ".stall-band{which}", "x"), number(tab, ".stall-band{which}", "width"))
  })

  expect bands[0] == (85.6, 61.1)
  for point in drawn_points(tab, ".chart .angle") {
    is_in_band = bands.any(((x, width)) => x - 0.2 <= point.x <= x + width + 0.2)
    expect if is_in_band { point.y <= 200.8 } else { point.y >= 200.8 }
  }
}

test "a gentle glide has no stall marked anywhere" {
  tab = open_game()
  tab.click("Dart")
  throw_plane(tab, -15, 35)
  expect tab.count(css(".atrium .stall, .stall-band, .mark.stall")) == 0
}

test "the trace doesn't run ahead of the plane, and can't be scrubbed until it's down" {
  tab = open_game()
  tab.click("Launch")
  wait(1.5s)
  expect tab.count(css(".notes li")) == 2 and tab.count(css(".atrium .stall")) == 1
  expect tab.is_disabled("Time") and tab.is_disabled("Replay")
  tab.click(css(".notes button", showing: "Stalled"))
  wait(5s)
  expect tab.count(css(".notes li")) == 4 and tab.is_visible("3.04 s")
}

test "a note moves the plane to its moment, and a replay costs no launch" {
  tab = open_game()
  throw_plane(tab, 45, 40)
  tab.click(css(".notes button", showing: "8.1 m along"))
  expect tab.is_visible(css(".stalled")) and tab.is_visible("2.54 s")

  tab.click("Replay")
  expect tab.is_visible("0.00 s")
  wait(6s)
  expect tab.is_visible("3.04 s") and launches_left_on(tab) == 4
}

test "dragging across the chart moves through the flight, and letting go stops there" {
  tab = open_game()
  throw_plane(tab, 45, 40)
  chart = css(".chart")
  tab.point_at(chart, 40.0, 100.0)
  tab.pointer_down()
  expect readout(tab) == ["4.0 m/s", "3.6 m", "0.0°"]
  tab.point_at(chart, 275.0, 100.0)
  tab.pointer_up()
  tab.point_at(chart, 400.0, 100.0)
  expect tab.is_visible("1.52 s")
}

const all_clear = "The plane never stalled, and lost no speed to speak of before it stopped."

test "a replay of a flight that stalled doesn't begin by saying that it never did" {
  tab = open_game()
  throw_plane(tab, 45, 40)
  tab.click("Replay")
  expect tab.is_visible("0.00 s") and not tab.is_visible(all_clear)
}

test "the trace gives the all clear just for a flight with nothing to explain" {
  set_time_limit(120s)
  (bend, angle) = (each(-10, 0, 12, 40), each(-30, 10, 60))
  tab = open_game()
  tab.click("Dart")
  tab.type("Tail", "{bend}")
  flight = thrown(:dart, angle, 40, bend: bend).flight(:poetry)
  is_clear = stalls(flight).is_empty() and slowdowns(flight).is_empty()

  // That's so at every frame, however the flight came to be on show.
  always(
    () => is_clear or not tab.is_visible(all_clear),
    () => {
      throw_plane(tab, angle, 40)
      tab.click("Replay")
      wait(1s)
      tab.type("Time", "0")
      tab.click("Trace launch 1")
    },
  )

  expect tab.is_visible(all_clear) == is_clear
}

test "a dive with nothing to explain gets the all clear, but not until it's down" {
  tab = open_game()
  tab.click("Dart")
  tab.type("Tail", "0")
  tab.type("Angle", "-30")
  tab.click("Launch")
  expect not tab.is_visible(all_clear)
  wait(3s)
  expect tab.is_visible(all_clear)
}

// Each slowdown that's listed, as its two speeds and then its times.
fn slowdowns_on(tab: BrowserTab) -> List<Text> {
  speeds = tab.texts(css(".notes .mark:not(.stall) ~ b"))
  details = tab.texts(css(".notes .mark:not(.stall) ~ .detail"))
  List.filled_by(speeds.size, i => "{speeds[i].cut(',').0} at {details[i].cut_text(". ").0}")
}

test "a fall in speed is noted though the plane regains a little on the way" {
  tab = open_game()
  open_challenge(tab, "Returns")
  tab.click("Moth")
  trim_plane(tab, 18, 6, 13)
  expect tab.is_visible("17 mm back")
  throw_plane(tab, 25, 30)
  expect tab.texts(css(".notes .mark.stall ~ *")) == [
    "Stalled, 7.0 m along the hall",
    "0.00–0.03 s. The wing met the air at up to 24°, past its limit of 16°.",
  ]
  found = slowdowns_on(tab)
  expect found.size == 1 and found[0].starts_with("3.0 → 2.4 m/s at 0.00–")
}

test "a slight regain doesn't split a slowdown in two" {
  tab = open_game()
  open_challenge(tab, "Returns")
  tab.click("Moth")
  throw_plane(tab, 25, 30)
  expect slowdowns_on(tab) == ["3.0 → 1.8 m/s at 0.00–0.75 s", "4.6 → 3.3 m/s at 1.74–2.38 s"]
}

// Its speed goes 7.30, 7.01, 7.21, 6.94, 6.98, 6.79, 6.97.
test "a slowdown bridges a regain of 0.04 m/s, and not one of 0.2" {
  tab = open_game()
  open_challenge(tab, "Rare Books")
  for button in ["Unfold", "Unfold", "Hem"] { tab.click(button) }
  trim_plane(tab, 18, -2, 47)
  expect tab.is_visible("128 mm back")
  throw_plane(tab, -21, 73)
  expect slowdowns_on(tab) == ["7.2 → 6.8 m/s at 0.38–0.76 s"]
}

test "a swoop's real recovery keeps its slowdowns apart" {
  tab = open_game()
  throw_plane(tab, 15, 60)
  expect slowdowns_on(tab).map(it => it.cut_text(" at ").0) == ["6.0 → 1.2 m/s", "5.7 → 1.6 m/s"]
  expect tab.count(css(".mark.stall")) == 2 and tab.count(css(".atrium .star")) == 2
}
