import test_tabs { BoundingBox, BrowserTab, css, wait }
import ../helpers {
  aim_plane, drawn_points, is_inside, open_after, open_game, read_pair, throw_plane,
}
import ../rules/examples { busy_launch, thrown }
import ../rules/launch { Launch }

test "every label of every flight finds room, at each size of letter" (
  launch: Launch,
  challenge: Challenge,
  aim: Throw,
) {
  flight = launch.flight(challenge)
  found = notes.notes(flight)
  in_the_way = [handle_area(flight.hall.hand, aim)] + obstacles(flight, found, challenge)
  won = stars(flight, challenge)
  attempts = List.filled_by(5, index => game.Attempt { index, launch, flight, stars: won })
  labels = found.map(note => note_label(flight, note)) + launch_labels(attempts, 0)
  for size in [19, 30, 50] {
    expect arrange(labels.map(label => label.wish(size)), in_the_way).all(spot => spot is not none)
  }
}

// Measures what the browser has drawn, in its pixels.
fn expect_clear_labels(tab: BrowserTab, count: Int) {
  labels = tab.bounding_boxes(css(".labels > :not(.leader)"))
  others =
    tab.bounding_boxes(css(".handle circle:not(.reach), .atrium .name, .meter, .atrium .star"))
  wall = tab.bounding_box(css(".atrium .wall"))
  scale = wall.width / 1400.0

  // A stall's line is 9 cm wide.
  var dots = List<BoundingBox>()
  for index in 1..=tab.count(css(".atrium .stall")) {
    for point in drawn_points(tab, ".atrium > :nth-child({index} of .stall)") {
      (x, y) = (wall.x + (point.x - 4.5) * scale, wall.y + (point.y - 4.5) * scale)
      dots.push(BoundingBox { x, y, width: 9.0 * scale, height: 9.0 * scale })
    }
  }

  expect labels.size == count
  for index, label in labels {
    expect is_inside(label, wall)
    expect not (labels[..index] + others + dots).any(other => other.overlaps(label))
  }
}

test "a new game's first throw shows both stall labels whole, wherever the handle goes"
    with test_tabs {
  set_time_limit(120s)
  tab = open_game()
  throw_plane(tab, 45, 40)
  for width in [1366, 600, 360] {
    tab.resize(width, 800)
    wait(1s)
    for (angle, speed) in [(45, 40), (55, 45), (60, 60), (65, 35), (35, 50)] {
      aim_plane(tab, angle, speed)
      expect tab.texts(css(".stall-label")) == ["stall", "stall"]
      expect_clear_labels(tab, 4)
    }
  }
}

test "a flight with 33 notes has 33 clear labels beside three earlier flights, even on a phone"
    with test_tabs {
  set_time_limit(120s)
  tab = open_after(:periodicals, List.filled(4, busy_launch()))
  for width in [1366, 360] {
    tab.resize(width, 800)
    wait(1s)
    expect_clear_labels(tab, 36)
  }
}

test "a label appears as the plane gets to it, and then stays where it is" with test_tabs {
  tab = open_game()
  tab.click("Launch")
  expect tab.count(css(".labels > *")) == 0
  wait(1.5s)
  place = tab.attribute(css(".stall-label"), "transform")
  expect tab.count(css(".stall-label")) == 1 and tab.texts(css(".atrium .pin")) == ["1"]
  wait(5s)
  expect tab.attribute(css(".stall-label:first-of-type"), "transform") == place
}

test "each flight that isn't on show has its launch's number where it ended" with test_tabs {
  launches = [thrown(:glider, 45, 40), thrown(:glider, 0, 80), thrown(:glider, 15, 60)]
  tab = open_after(:poetry, launches)
  expect tab.texts(css(".launch-number")) == ["#1", "#2"]
  tab.click("Trace launch 2")
  expect tab.texts(css(".launch-number")) == ["#1", "#3"]

  for index in [0, 2] {
    place = tab.attribute(css(".launch-number", showing: "#{index + 1}"), "transform") else ""
    center = read_pair(place.replace("translate(", "").replace(")", ""))
    expect (center - in_hall(launches[index].flight(:poetry).end())).length() < 50.0
  }

  tab.click("Launch")
  expect tab.texts(css(".launch-number")) == ["#1", "#2", "#3"]
}
