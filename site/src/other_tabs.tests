import random
import test_tabs { BrowserTab, css, wait }
import ./helpers {
  launch_unheard, launches_left_on, marks_on, open_challenge, open_game, plane_on, reload_game,
  results_on, stars_on, throw_plane, verdict_on,
}
import ./rules/flight { Throw }
import ./views/words { throw_words }

with test_tabs

// A new game, whose one launch was made while there was no room to save it. Now there is.
fn open_after_failed_save() -> BrowserTab {
  tab = open_game()
  tab.set_storage_full(true)
  throw_plane(tab, 45, 40)
  tab.set_storage_full(false)
  tab.click("Dismiss")
  tab
}

test "stars that are won after a failed save and another tab's launch outlast a reload" {
  first = open_after_failed_save()
  second = open_game()
  throw_plane(second, 0, 30)
  second.close()
  expect launches_left_on(first) == 4
  expect verdict_on(first) == "Launch 1: Hit the wall, 1.6 m past Poetry."

  throw_plane(first, 15, 60)
  open_challenge(first, "Fables")
  first.type("Tail", "22")
  throw_plane(first, 0, 50)
  first.reload()
  expect stars_on(first) == "1 of 3 stars" and launches_left_on(first) == 4
  open_challenge(first, "Poetry")
  expect stars_on(first) == "2 of 3 stars" and launches_left_on(first) == 3
}

test "a tab whose save failed has no launches left once another has made all five" {
  first = open_after_failed_save()
  second = open_game()
  for _ in 0..5 { throw_plane(second, 0, 30) }
  expect results_on(first) == List.filled(5, Text("Hit the wall, 1.6 m past Poetry"))
  expect launches_left_on(first) == 0
  first.press_in("Launch", "enter")
  expect verdict_on(first) == "Launch 5: Hit the wall, 1.6 m past Poetry."
}

test "of two tabs with unsaved launches, both end up with those of the first to save" {
  (first, second) = (open_game(), open_game())
  first.set_storage_full(true)
  throw_plane(first, 45, 40)
  throw_plane(second, 15, 60)
  landing = "Landed on Poetry, 43 cm past the ribbon ★★☆"
  expect results_on(first) == ["Hit Poetry, 10 cm below the top"]
  expect results_on(second) == [landing]

  first.set_storage_full(false)
  throw_plane(second, 0, 30)
  for tab in [first, second] {
    for _ in 0..2 {
      expect launches_left_on(tab) == 3
      expect results_on(tab) == [landing, "Hit the wall, 1.6 m past Poetry"]
      tab.reload()
    }
  }
}

test "an unsaved launch is saved with the next, if another tab has only moved its aim" {
  first = open_after_failed_save()
  open_game().type("Angle", "10")
  throw_plane(first, 15, 60)
  first.reload()
  expect results_on(first)
    == ["Hit Poetry, 10 cm below the top", "Landed on Poetry, 43 cm past the ribbon ★★☆"]
  expect stars_on(first) == "2 of 3 stars" and launches_left_on(first) == 3
}

test "an unsaved request for a hint is dropped when another tab launches, and can be made again" {
  set_time_limit(120s)
  first = open_game()
  open_challenge(first, "Fables")
  for (angle, speed) in [(45, 40), (15, 60), (0, 50)] { throw_plane(first, angle, speed) }
  first.set_storage_full(true)
  first.click("Get a hint")
  first.set_storage_full(false)
  second = open_game()
  throw_plane(second, 45, 40)
  for tab in [first, second] {
    expect marks_on(tab) == [false, false, false, false]
    expect launches_left_on(tab) == 1
  }

  first.click("Get a hint")
  throw_plane(first, 45, 40)
  for tab in [first, second] {
    tab.reload()
    expect marks_on(tab) == [false, false, false, false, true]
  }
}

test "a launch after a failed save is added to those that this tab hasn't yet heard of" {
  tab = open_after_failed_save()
  launch_unheard(tab, 4)
  throw_plane(tab, 0, 30)
  tab.reload()
  expect verdict_on(tab) == "Launch 5: Hit the wall, 1.6 m past Poetry."
  expect stars_on(tab) == "2 of 3 stars"
}

test "an unsaved launch is saved with the next, if the saved text was cleared or spoiled" {
  tab = open_game()
  throw_plane(tab, 15, 60)
  tab.set_storage_full(true)
  throw_plane(tab, 45, 40)
  tab.set_storage_full(false)
  text = each(none, some("nonsense"))
  tab.store(:local, "logbook", text, is_heard: each(true, false))
  throw_plane(tab, 0, 30)
  tab.reload()
  expect stars_on(tab) == "2 of 3 stars" and launches_left_on(tab) == 2
  expect tab.stored(:local, "logbook.unread") == text.map(it => Text(it))
}

test "a tab that couldn't save its bench or its aim still follows another tab's" {
  (first, second) = (open_game(), open_game())
  first.set_storage_full(true)
  first.click("Dart")
  first.type("Angle", "10")
  first.set_storage_full(false)

  // A launch changes neither of them, so they stay.
  second.click("Launch")
  expect first.value("Tail") == "24" and first.value("Angle") == "10"
  expect first.is_visible("Put back")

  second.click("Hem")
  second.type("Angle", "20")
  expect plane_on(first) == plane_on(second) and first.value("Angle") == "20"
  expect not first.is_visible("Put back")
}

// One challenge's launches, each with whether it had help.
data Round { launches: List<(Throw, Bool)> = [], has_asked: Bool = false }

fn is_shown_on(tab: BrowserTab, round: Round) -> Bool {
  tab.texts(css(".logbook td")).filter(cell => cell.ends_with(" m/s"))
      == round.launches.map(((throw, _)) => throw_words(throw))
    and marks_on(tab) == round.launches.map(((_, is_helped)) => is_helped)
    and launches_left_on(tab) == 5 - round.launches.size
}

// Launches, asks for a hint or starts over, and returns the round that should come of it.
fn play_on(tab: BrowserTab, round: Round, throw: Throw, wants_hint: Bool) -> Round {
  if round.launches.size == 5 {
    tab.click("Start over")
    return Round {}
  }

  if wants_hint and round.launches.size >= 3 {
    tab.click("Get a hint")
    return Round { ..round, has_asked: true }
  }

  tab.type("Speed", "{throw.speed}")
  tab.click("Launch")
  wait(3s)
  Round { ..round, launches: round.launches + [(throw, round.has_asked)] }
}

test "whatever fails to be saved, all that's done with room is kept, and every tab shows it" {
  set_time_limit(120s)
  var rng = random.new(each(1..=4))
  tabs = [open_game(), open_game()]

  // This plane dives to the floor at once, and each launch is known by its speed.
  tabs[0].type("Tail", "0")
  tabs[0].type("Angle", "-30")

  var saved = Round {}, shown = [Round {}, Round {}], is_full = false
  for speed in 20..65 {
    at = rng.below(2)
    tab = tabs[at]
    match rng.below(10) {
      0..=2 => {
        is_full = not is_full
        tab.set_storage_full(is_full)
      }
      3 => {
        reload_game(tab)
        shown[at] = saved
      }
      else => {
        text = tab.stored(:local, "logbook")
        shown[at] = play_on(tab, shown[at], Throw { angle: -30, speed }, rng.below(3) == 0)

        // Start over makes room, so it may be saved even with full storage.
        is_new = tab.stored(:local, "logbook") != text
        if is_new or not is_full { saved = shown[at] }
        if is_new { shown[1 - at] = saved }
      }
    }

    for index, each in tabs { expect is_shown_on(each, shown[index]) }
  }

  expect is_shown_on(open_game(), saved)
}
