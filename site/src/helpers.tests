// What the page's tests share: ways to open the game, to play it, and to read it back.
import json
import test_tabs { BoundingBox, BrowserTab, css, open_blank_tab, open_tab, wait }
import ./rules/challenges { Challenge }
import ./rules/examples { logbook_at, thrown }
import ./rules/launch { Launch }
import ./rules/logbook { Logbook }
import ./rules/vector { Vector }

// A low frame rate makes whole flights quick to test. It lasts until the page is next loaded.
const frames_a_second = 4

pub fn open_game() -> BrowserTab {
  tab = open_tab("/")
  tab.set_frame_rate(frames_a_second)
  tab
}

pub fn open_phone() -> BrowserTab {
  tab = open_blank_tab()
  tab.add_touch_screen()
  tab.resize(390, 800)
  tab.visit("/")
  tab.set_frame_rate(frames_a_second)
  tab
}

pub fn reload_game(tab: BrowserTab) {
  tab.reload()
  tab.set_frame_rate(frames_a_second)
}

// Saves a logbook as another tab would. The browser may not have told this one yet.
pub fn store_logbook(tab: BrowserTab, logbook: Logbook, is_heard: Bool = true) {
  tab.store(:local, "logbook", json.encode(logbook), is_heard: is_heard)
}

// Another tab has made this many two-star launches at Poetry, and this one hasn't yet heard.
pub fn launch_unheard(tab: BrowserTab, count: Int) {
  launches = List.filled(count, thrown(:glider, 15, 60))
  store_logbook(tab, logbook_at(:poetry, launches), is_heard: false)
}

// The game at a challenge that has had these launches.
pub fn open_after(challenge: Challenge, launches: [Launch]) -> BrowserTab {
  tab = open_game()
  store_logbook(tab, logbook_at(challenge, launches))
  open_challenge(tab, challenge.target().name)
  tab
}

pub fn open_challenge(tab: BrowserTab, shelf: Str) { tab.click(css("[role=tab]", showing: shelf)) }

// The clip's place is a percentage of the plane's length, and its slider runs backward.
pub fn trim_plane(tab: BrowserTab, keel: Int, bend: Int, clip: Int) {
  tab.type("Keel", "{keel}")
  tab.type("Tail", "{bend}")
  tab.type("Paper clip", "{-clip}")
}

// The speed is in tenths of a meter a second.
pub fn aim_plane(tab: BrowserTab, angle: Int, speed: Int) {
  tab.type("Angle", "{angle}")
  tab.type("Speed", "{speed}")
}

// This is long enough for any flight of up to 9.6 seconds, since flights play a little slowly.
pub fn wait_for_landing() { wait(12s) }

pub fn launch_and_wait(tab: BrowserTab) {
  tab.click("Launch")
  wait_for_landing()
}

pub fn throw_plane(tab: BrowserTab, angle: Int, speed: Int) {
  aim_plane(tab, angle, speed)
  launch_and_wait(tab)
}

const count_words = [
  "0 launches left", "1 launch left", "2 launches left", "3 launches left", "4 launches left",
  "5 launches left",
]

// The page has to give the number in just those words.
pub fn launches_left_on(tab: BrowserTab) -> Int {
  words = tab.texts(css(".count")).join("")
  count_words.find_where(each => each == words) else panic("the count reads \"{words}\"")
}

pub fn verdict_on(tab: BrowserTab) -> Text { tab.texts(css(".verdict > :first-child")).join("") }
pub fn advice_on(tab: BrowserTab) -> Text { tab.texts(css(".advice")).join("") }

// The open challenge's score, as a screen reader hears it.
pub fn stars_on(tab: BrowserTab) -> Text {
  tab.attribute(css("[role=tab][aria-selected=true] .stars"), "aria-label") else ""
}

// The folds, and then the keel, the tail and the clip.
pub fn plane_on(tab: BrowserTab) -> List<Text> { tab.texts(css(".made p, .trim .reading")) }

// The angle, and then the speed.
pub fn aim_on(tab: BrowserTab) -> List<Text> { tab.texts(css(".launcher .reading")) }

// How each launch in the logbook ended.
pub fn results_on(tab: BrowserTab) -> List<Text> { tab.texts(css(".logbook .result")) }

// Whether each launch in the logbook says that it had help.
pub fn marks_on(tab: BrowserTab) -> List<Bool> {
  results_on(tab).map(result => result.ends_with("with help"))
}

pub fn read_pair(text: Str) -> Vector {
  (x, some(y)) = text.cut(',') else panic("a point has no comma")
  Vector { x: x.to_float() else panic("x isn't a number"), y: y.to_float() else panic("nor is y") }
}

// The corners of the polygon or polyline that a selector picks out.
pub fn drawn_points(tab: BrowserTab, selector: Str) -> List<Vector> {
  text = tab.attribute(css(selector), "points") else panic("it has no points")
  text.split(' ').list().map(read_pair)
}

pub fn is_inside(inner: BoundingBox, outer: BoundingBox) -> Bool {
  outer.x <= inner.x
    and inner.x + inner.width <= outer.x + outer.width
    and outer.y <= inner.y
    and inner.y + inner.height <= outer.y + outer.height
}
