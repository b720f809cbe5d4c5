import json
import random
import test_tabs { BrowserTab, css, wait }
import ./helpers { launches_left_on, open_challenge, open_game, plane_on, reload_game, throw_plane }
import ./rules/patterns { Pattern }
import ./views/words { bend_words, clip_words, fold_words }

with test_tabs

// The saved type is private, so the bench's own tests get its text from here.
pub fn saved_bench(design: Design) -> Text { json.encode(Bench { design }) }

test "Put back restores my own plane after two patterns and a launch, and returns no launch" {
  tab = open_game()
  expect not tab.is_visible("Put back")
  tab.click("Unfold")
  tab.click("Hem")
  tab.type("Keel", "30")
  mine = plane_on(tab)
  expect mine == ["3 of 4 folds Corners in, Nose back, Hem", "30 mm deep", "10° up", "17 mm back"]

  tab.click("Dart")
  tab.click("Moth")
  throw_plane(tab, 45, 40)
  tab.click("Put back")
  expect plane_on(tab) == mine
  expect not tab.is_visible("Put back") and launches_left_on(tab) == 4
}

test "Put back after Reuse leaves the aim alone, and a change by hand ends the offer" {
  tab = open_game()
  tab.click("Dart")
  throw_plane(tab, 0, 80)
  tab.click("Glider")
  for (slider, amount) in [("Tail", 8), ("Angle", 15), ("Speed", 60)] {
    tab.type(slider, "{amount}")
  }

  tab.click("Reuse launch 1")
  tab.click("Put back")
  expect plane_on(tab)
    == ["3 of 4 folds Corners in, Nose back, Dog-ears", "20 mm deep", "8° up", "20 mm back"]
  expect tab.texts(css(".launcher .reading")) == ["0°", "8.0 m/s"]

  tab.click("Arrow")
  expect tab.is_visible("Put back")
  tab.type("Keel", "16")
  expect not tab.is_visible("Put back")
}

type Step = pattern(Pattern) | reuse | by_hand(HandChange) | put_back | launch | go_away | reload

// A page is slow to open, so a few long sessions are drawn in place of many short ones.
fn draw_steps(seed: Int) -> List<Step> {
  var rng = random.new(seed)
  List.filled_by(60, _ => match rng.below(16) {
    0..=4 => :pattern(Pattern.all[rng.below(4)])
    5 => :reuse
    6 => :by_hand(:fold(Fold.all[rng.below(4)]))
    7 => :by_hand(:unfold)
    8 => :by_hand(:keel(10 + rng.below(41)))
    9 => :by_hand(:bend(rng.below(51) - 10))
    10 => :by_hand(:clip(rng.below(51)))
    11 | 12 => :put_back
    13 => :launch
    14 => :go_away
    else => :reload
  })
}

// Makes the change on the page if it can be made, and returns the plane that should come of it.
fn change_on(tab: BrowserTab, plane: Design, change: HandChange) -> Design {
  match change {
    :fold(fold) if plane.can_add(fold) => {
      tab.click(fold.label)
      Design { ..plane, folds: plane.folds + [fold] }
    }
    :unfold if not plane.folds.is_empty() => {
      tab.click("Unfold")
      Design { ..plane, folds: plane.folds[..plane.folds.size - 1] }
    }
    :fold(_) | :unfold => plane
    :keel(keel) => {
      tab.type("Keel", "{keel}")
      Design { ..plane, keel }
    }
    :bend(bend) => {
      tab.type("Tail", "{bend}")
      Design { ..plane, bend }
    }
    :clip(clip) => {
      tab.type("Paper clip", "{-clip}")
      Design { ..plane, clip }
    }
  }
}

test "whatever is pressed, my last plane is on the bench or one Put back away" {
  set_time_limit(120s)
  tab = open_game()
  tab.type("Tail", "0")
  throw_plane(tab, -30, 80)
  launched = Design { ..design_of(:glider), bend: 0 }

  // My plane is the one that I last changed by hand, or found on the bench after a reload.
  var plane = launched, mine = launched, left = 4
  for step in draw_steps(each(1..=6)) {
    match step {
      :pattern(pattern) => {
        tab.click(pattern.label)
        plane = design_of(pattern)
      }
      :reuse => {
        tab.click("Reuse launch 1")
        plane = launched
      }
      :by_hand(change) => {
        changed = change_on(tab, plane, change)
        if changed != plane { mine = changed }
        plane = changed
      }
      :put_back => {
        if plane != mine { tab.click("Put back") }
        plane = mine
      }
      :launch => {
        tab.press("l")
        wait(26s)
        left = max(left - 1, 0)
      }
      :go_away => for shelf in ["Fables", "Poetry"] { open_challenge(tab, shelf) }
      :reload => {
        reload_game(tab)
        mine = plane
      }
    }

    expect plane_on(tab) == [
      "{plane.folds.size} of 4 folds {fold_words(plane)}",
      "{plane.keel} mm deep",
      bend_words(plane),
      clip_words(plane),
    ]
    expect tab.is_visible("Put back") == (plane != mine)
    expect launches_left_on(tab) == left
  }
}

test "Put back hides while it would change nothing, and outlasts a challenge but not a reload" {
  tab = open_game()
  tab.click("Glider")
  expect not tab.is_visible("Put back")
  tab.click("Dart")
  open_challenge(tab, "Fables")
  expect tab.is_visible("Put back")
  tab.click("Glider")
  expect not tab.is_visible("Put back")
  tab.click("Moth")
  expect tab.is_visible("Put back")
  tab.reload()
  expect not tab.is_visible("Put back")
}

test "a change by hand ends the offer for good, even if it's then undone" {
  tab = open_game()
  tab.click("Dart")
  tab.click("Hem")
  tab.click("Unfold")
  expect not tab.is_visible("Put back")
}

test "Put back doesn't erase what another tab has folded since" {
  (first, second) = (open_game(), open_game())
  first.click("Dart")
  expect first.is_visible("Put back") and not second.is_visible("Put back")
  second.click("Hem")
  expect plane_on(first) == plane_on(second) and not first.is_visible("Put back")
}

test "Put back works when the browser won't save" {
  tab = open_game()
  tab.set_storage_full(true)
  tab.type("Keel", "30")
  mine = plane_on(tab)
  for button in ["Dart", "Moth", "Put back"] { tab.click(button) }
  expect plane_on(tab) == mine
}
