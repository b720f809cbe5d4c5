import test_tabs { BrowserTab, css, wait }
import ./game { launches_left_on, open_challenge, open_game, throw_plane }
import ./rules/patterns { Pattern }
import ./views/words { bend_words, clip_words, fold_words }

with test_tabs

// The folds, and then the keel, the tail and the clip.
fn plane_on(tab: BrowserTab) -> List<Text> { tab.texts(css(".made p, .trim .reading")) }

test "Put back restores my own plane after two patterns and a launch, and returns no launch" {
  tab = open_game()
  expect not tab.is_visible("Put back")
  tab.click("Unfold")
  tab.click("Hem")
  tab.type("Keel", "30")
  mine = plane_on(tab)
  expect mine == ["3 of 4 folds Corners in, Nose back, Hem", "30 mm deep", "10° up", "17 mm back"]

  tab.click("Dart")
  tab.click("Moth")
  throw_plane(tab, 45, 40)
  tab.click("Put back")
  expect plane_on(tab) == mine
  expect not tab.is_visible("Put back") and launches_left_on(tab) == "4 launches left"
}

test "Put back after Reuse leaves the aim alone, and a change by hand ends the offer" {
  tab = open_game()
  tab.click("Dart")
  throw_plane(tab, 0, 80)
  tab.click("Glider")
  for (slider, amount) in [("Tail", 8), ("Angle", 15), ("Speed", 60)] {
    tab.type(slider, "{amount}")
  }

  tab.click("Reuse launch 1")
  tab.click("Put back")
  expect plane_on(tab)
    == ["3 of 4 folds Corners in, Nose back, Dog-ears", "20 mm deep", "8° up", "20 mm back"]
  expect tab.texts(css(".launcher .reading")) == ["0°", "8.0 m/s"]

  tab.click("Arrow")
  expect tab.is_visible("Put back")
  tab.type("Keel", "16")
  expect not tab.is_visible("Put back")
}

type HandChange = fold(Fold) | unfold | keel(Keel) | tail(Bend) | clip(ClipPlace)
type Step = pattern(Pattern) | reuse | by_hand(HandChange) | put_back | launch | go_away | reload
type Steps = List<Step> where it.size <= 12

// Makes the change on the page if it can be made, and returns the plane that should come of it.
fn change_on(tab: BrowserTab, plane: Design, change: HandChange) -> Design {
  match change {
    :fold(fold) if plane.can_add(fold) => {
      tab.click(fold.label)
      Design { ..plane, folds: plane.folds + [fold] }
    }
    :unfold if not plane.folds.is_empty() => {
      tab.click("Unfold")
      Design { ..plane, folds: plane.folds[..plane.folds.size - 1] }
    }
    :fold(_) | :unfold => plane
    :keel(keel) => {
      tab.type("Keel", "{keel}")
      Design { ..plane, keel }
    }
    :tail(bend) => {
      tab.type("Tail", "{bend}")
      Design { ..plane, bend }
    }
    :clip(clip) => {
      tab.type("Paper clip", "{-clip}")
      Design { ..plane, clip }
    }
  }
}

test "whatever is pressed, my last plane is on the bench or one Put back away" (steps: Steps) {
  set_time_limit(120s)
  tab = open_game()
  tab.type("Tail", "0")
  throw_plane(tab, -30, 80)
  launched = Design { ..design_of(:glider), bend: 0 }

  // My plane is the one that I last changed by hand, or found on the bench after a reload.
  var plane = launched, mine = launched, left = 4
  for step in steps {
    match step {
      :pattern(pattern) => {
        tab.click(pattern.label)
        plane = design_of(pattern)
      }
      :reuse => {
        tab.click("Reuse launch 1")
        plane = launched
      }
      :by_hand(change) => {
        changed = change_on(tab, plane, change)
        if changed != plane { mine = changed }
        plane = changed
      }
      :put_back => {
        if plane != mine { tab.click("Put back") }
        plane = mine
      }
      :launch => {
        tab.press("l")
        wait(26s)
        left = max(left - 1, 0)
      }
      :go_away => for shelf in ["Fables", "Poetry"] { open_challenge(tab, shelf) }
      :reload => {
        tab.reload()
        tab.set_frame_rate(4)
        mine = plane
      }
    }

    expect plane_on(tab) == [
      "{plane.folds.size} of 4 folds {fold_words(plane)}",
      "{plane.keel} mm deep",
      bend_words(plane),
      clip_words(plane),
    ]
    expect tab.is_visible("Put back") == (plane != mine)
    expect launches_left_on(tab) == "{left.with_noun("launch", "launches")} left"
  }
}
