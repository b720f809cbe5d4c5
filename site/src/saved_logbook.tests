import json
import random
import test_tabs { BrowserTab, css, wait }
import ./helpers {
  launch_unheard, launches_left_on, marks_on, open_challenge, open_game, reload_game, results_on,
  stars_on, throw_plane, verdict_on,
}
import ./rules/examples { logbook_at, thrown }
import ./rules/flight { Throw }
import ./views/words { throw_words }

with test_tabs

const notice = "Your saved launches couldn't be read, so this is a new game."

fn open_with_logbook(text: Str) -> BrowserTab {
  tab = open_game()
  tab.store(:local, "logbook", text)
  tab.reload()
  tab
}

test "a logbook that can't be read brings a notice until the next launch, and its text is kept" {
  tab = open_with_logbook("nonsense")
  expect tab.is_visible(notice) and launches_left_on(tab) == 5

  tab.click("Launch")
  expect not tab.is_visible(notice)
  tab.reload()
  expect not tab.is_visible(notice) and launches_left_on(tab) == 4
  expect tab.stored(:local, "logbook.unread") == "nonsense"
}

test "a first visit has no notice" { expect not open_game().is_visible(notice) }

// Five launches at Poetry as they're saved, and that text cut short, mangled, or with broken
// limits.
fn saved_texts() -> List<Text> {
  whole = json.encode(logbook_at(:poetry, List.filled(5, thrown(:glider, 15, 60))))
  cuts = List.filled_by(8, eighths => Text(whole.first_bytes(whole.size * eighths / 8)))
  sixth = `{"design":{"folds":[],"keel":20,"bend":0,"clip":0},"throw":{"angle":0,"speed":50}}`
  changes = [
    (`"keel":20`, `"keel":99`),
    (`"angle":15`, `"angle":"15"`),
    ("tuck", "pleat"),
    ("throw", "toss"),
  ]
  cuts
    + changes.map(((from, to)) => whole.replace(from, to))
    + [whole.replace(`"poetry":[`, `"poetry":[` + sixth + ","), "null", "[]", whole]
}

test "whatever has become of the saved text, the player gets the launches or is told why not" {
  set_time_limit(120s)
  tab = open_game()
  for text in saved_texts() {
    tab.store(:local, "logbook", text)
    tab.reload()
    expect launches_left_on(tab) == if tab.is_visible(notice) { 5 } else { 0 }
    expect tab.stored(:local, "logbook") == text
  }

  // The last of them is the sound one.
  expect not tab.is_visible(notice)
}

test "the notice outlasts all but a launch, which ends it in every tab" {
  (first, second) = (open_with_logbook("nonsense"), open_game())
  first.click("Dart")
  open_challenge(first, "Fables")
  first.reload()
  expect first.is_visible(notice) and second.is_visible(notice)
  first.click("Launch")
  expect not first.is_visible(notice) and not second.is_visible(notice)
}

test "a launch ends the notice even if it can't be saved, and the text is still kept" {
  tab = open_with_logbook("nonsense")
  tab.set_storage_full(true)
  tab.click("Launch")
  expect not tab.is_visible(notice) and launches_left_on(tab) == 4
  expect tab.stored(:local, "logbook") == "nonsense"
}

test "the notice is in view on a laptop and a phone, however far the page is scrolled" {
  tab = open_with_logbook("nonsense")
  tab.resize(1366, 650)
  button = tab.bounding_box("Launch")
  expect button.y + button.height <= 650.0

  for width in [1366, 340] {
    tab.resize(width, 650)
    for down in [-2000.0, 2000.0] {
      tab.scroll_by(css(".page"), 0.0, down)
      box = tab.bounding_box(css(".unread"))
      expect 0.0 <= box.y and box.y + box.height <= 650.0
      expect (tab.bounding_box(css("h1")).y < 0.0) == (down > 0.0)
    }
  }
}

// A new game, whose one launch was made while there was no room to save it. Now there is.
fn open_after_failed_save() -> BrowserTab {
  tab = open_game()
  tab.set_storage_full(true)
  throw_plane(tab, 45, 40)
  tab.set_storage_full(false)
  tab.click("Dismiss")
  tab
}

test "stars that are won after a failed save and another tab's launch outlast a reload" {
  first = open_after_failed_save()
  second = open_game()
  throw_plane(second, 0, 30)
  second.close()
  expect launches_left_on(first) == 4
  expect verdict_on(first) == "Launch 1: Hit the wall, 1.6 m past Poetry."

  throw_plane(first, 15, 60)
  open_challenge(first, "Fables")
  first.type("Tail", "22")
  throw_plane(first, 0, 50)
  first.reload()
  expect stars_on(first) == "1 of 3 stars" and launches_left_on(first) == 4
  open_challenge(first, "Poetry")
  expect stars_on(first) == "2 of 3 stars" and launches_left_on(first) == 3
}

test "a tab whose save failed has no launches left once another has made all five" {
  first = open_after_failed_save()
  second = open_game()
  for _ in 0..5 { throw_plane(second, 0, 30) }
  expect results_on(first) == List.filled(5, Text("Hit the wall, 1.6 m past Poetry"))
  expect launches_left_on(first) == 0
  first.press_in("Launch", "enter")
  expect verdict_on(first) == "Launch 5: Hit the wall, 1.6 m past Poetry."
}

test "an unsaved launch is saved with the next, if another tab has only moved its aim" {
  first = open_after_failed_save()
  open_game().type("Angle", "10")
  throw_plane(first, 15, 60)
  first.reload()
  expect results_on(first)
    == ["Hit Poetry, 10 cm below the top", "Landed on Poetry, 43 cm past the ribbon ★★☆"]
  expect stars_on(first) == "2 of 3 stars" and launches_left_on(first) == 3
}

test "an unsaved request for a hint is dropped when another tab launches, and can be made again" {
  set_time_limit(120s)
  first = open_game()
  open_challenge(first, "Fables")
  for (angle, speed) in [(45, 40), (15, 60), (0, 50)] { throw_plane(first, angle, speed) }
  first.set_storage_full(true)
  first.click("Get a hint")
  first.set_storage_full(false)
  second = open_game()
  throw_plane(second, 45, 40)
  for tab in [first, second] {
    expect marks_on(tab) == [false, false, false, false]
    expect launches_left_on(tab) == 1
  }

  first.click("Get a hint")
  throw_plane(first, 45, 40)
  for tab in [first, second] {
    tab.reload()
    expect marks_on(tab) == [false, false, false, false, true]
  }
}

test "a launch after a failed save is added to those that this tab hasn't yet heard of" {
  tab = open_after_failed_save()
  launch_unheard(tab, 4)
  throw_plane(tab, 0, 30)
  tab.reload()
  expect verdict_on(tab) == "Launch 5: Hit the wall, 1.6 m past Poetry."
  expect stars_on(tab) == "2 of 3 stars"
}

test "an unsaved launch is saved with the next, if the saved text was cleared or spoiled" {
  tab = open_game()
  throw_plane(tab, 15, 60)
  tab.set_storage_full(true)
  throw_plane(tab, 45, 40)
  tab.set_storage_full(false)
  text = each(none, some("nonsense"))
  tab.store(:local, "logbook", text, is_heard: each(true, false))
  throw_plane(tab, 0, 30)
  tab.reload()
  expect stars_on(tab) == "2 of 3 stars" and launches_left_on(tab) == 2
  expect tab.stored(:local, "logbook.unread") == text.map(it => Text(it))
}

// One challenge's launches, each with whether it had help.
data Round { launches: List<(Throw, Bool)> = [], has_asked: Bool = false }

fn is_shown_on(tab: BrowserTab, round: Round) -> Bool {
  tab.texts(css(".logbook td")).filter(cell => cell.ends_with(" m/s"))
      == round.launches.map(((throw, _)) => throw_words(throw))
    and marks_on(tab) == round.launches.map(((_, is_helped)) => is_helped)
    and launches_left_on(tab) == 5 - round.launches.size
}

// Launches, asks for a hint or starts over, and returns the round that should come of it.
fn play_on(tab: BrowserTab, round: Round, throw: Throw, wants_hint: Bool) -> Round {
  if round.launches.size == 5 {
    tab.click("Start over")
    return Round {}
  }

  if wants_hint and round.launches.size >= 3 {
    tab.click("Get a hint")
    return Round { ..round, has_asked: true }
  }

  tab.type("Speed", "{throw.speed}")
  tab.click("Launch")
  wait(3s)
  Round { ..round, launches: round.launches + [(throw, round.has_asked)] }
}

test "whatever fails to be saved, all that's done with room is kept, and every tab shows it" {
  set_time_limit(120s)
  var rng = random.new(each(1..=4))
  tabs = [open_game(), open_game()]

  // This plane dives to the floor at once, and each launch is known by its speed.
  tabs[0].type("Tail", "0")
  tabs[0].type("Angle", "-30")

  var saved = Round {}, shown = [Round {}, Round {}], is_full = false
  for speed in 20..65 {
    at = rng.below(2)
    tab = tabs[at]
    match rng.below(10) {
      0..=2 => {
        is_full = not is_full
        tab.set_storage_full(is_full)
      }
      3 => {
        reload_game(tab)
        shown[at] = saved
      }
      else => {
        text = tab.stored(:local, "logbook")
        shown[at] = play_on(tab, shown[at], Throw { angle: -30, speed }, rng.below(3) == 0)

        // Start over makes room, so it may be saved even with full storage.
        is_new = tab.stored(:local, "logbook") != text
        if is_new or not is_full { saved = shown[at] }
        if is_new { shown[1 - at] = saved }
      }
    }

    for index, each in tabs { expect is_shown_on(each, shown[index]) }
  }

  expect is_shown_on(open_game(), saved)
}
