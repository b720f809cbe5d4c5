import random
import test_tabs { BrowserTab, css, open_tab, wait }
import ../helpers { drawn_points, launches_left_on, plane_on, trim_plane }
import ../rules/airframe { Airframe }
import ../rules/forecast { forecast }
import ../rules/paper { fold_lists }
import ../rules/patterns { design_of }
import ../rules/plane { Design, Shape, most_folds }
import ../rules/polygon { Polygon }
import ../workbench { saved_bench }

with test_tabs

fn figures(tab: BrowserTab) -> List<Text> { tab.texts(css(".figures dd")) }

fn open_flat_sheet() -> BrowserTab {
  tab = open_tab("/")
  for _ in 0..3 { tab.click("Unfold") }
  tab
}

test "a flat sheet's figures are those worked out by hand" {
  tab = open_flat_sheet()
  tab.type("Keel", "25")
  tab.type("Paper clip", "0")

  // The wings are 160 by 297 mm. The balance is 148.5 × 4.9896 / 6.1896, and the lift 0.33 × 297.
  expect figures(tab)
    == ["475 cm²", "stalls past 16°", "120 mm back", "22 mm behind lift", "4.99 g", "clip 1.20 g"]
  expect tab.is_disabled("Unfold") and tab.has_text(css(".made"), "A flat sheet")

  tab.type("Paper clip", "-50")
  expect figures(tab)[2] == "149 mm back" and tab.texts(css(".trim .reading"))[2] == "149 mm back"
}

test "the balance is given from the nose, and against the lift" {
  tab = open_tab("/")
  expect figures(tab)[2..4] == ["67 mm back", "10 mm ahead of lift"]
  tab.type("Paper clip", "-37")
  expect plane_on(tab)[3] == "73 mm back" and figures(tab)[2..4] == ["77 mm back", "at the lift"]
}

test "each fold changes the wing, as drawn and as measured, and never the paper's weight" {
  tab = open_flat_sheet()

  // These are 170 × 198, 170 × 173, and that less two corners of 55 × 55 / 2.
  for (fold, area) in [("Nose back", 337), ("Hem", 294), ("Dog-ears", 264)] {
    tab.click(fold)
    wing = Polygon { corners: drawn_points(tab, ".mat .right .wing") }
    expect (wing.area() / 50.0).is_near(F64(area), 0.5)
    expect figures(tab)[0] == "{area} cm²" and figures(tab)[4] == "4.99 g"
  }
}

test "a fold that the paper won't take is disabled, and so is a fifth" {
  tab = open_tab("/")
  tab.click("Dart")
  expect tab.is_disabled("Corners in") and tab.is_enabled("Hem")
  tab.click("Hem")
  tab.click("Hem")
  expect tab.texts(css(".made p")) == ["4 of 4 folds Corners in, Corners in, Hem, Hem"]
  expect tab.is_disabled("Hem")
  tab.click("Unfold")
  expect tab.is_enabled("Hem")
}

test "the drawing shows the clip, the tail and the balance where the figures put them" {
  tab = open_flat_sheet()
  tab.type("Paper clip", "-50")
  tab.type("Tail", "30")
  expect tab.attribute(css(".mat > .clip"), "transform") == "translate(148.5,0.0)"
  expect tab.attribute(css(".mat .balance"), "transform") == "translate(148.5,0.0)"
  expect tab.attribute(css(".mat .lift"), "transform") == "translate(199.0,0.0)"
  expect tab.attribute(css(".tail-edge"), "points") == "20.0,0.0 2.7,-10.0"
}

test "the bench says whether the plane dives, glides or stalls" {
  tab = open_tab("/")
  for (bend, habit) in [("-5", "Dives."), ("10", "Glides"), ("40", "Stalls.")] {
    tab.type("Tail", bend)
    expect tab.texts(css(".habit b")) == [habit]
  }
}

test "the bench gives the glide that the plane will settle into" {
  :glides(speed, reach) =
    Airframe.of(Shape.of(design_of(:dart))).habit() else panic("it doesn't glide")
  tab = open_tab("/")
  tab.click("Dart")
  expect tab.has_text(css(".habit"), "at {speed.to_fixed(1)} m/s")
  expect tab.has_text(css(".habit"), "goes {reach.to_fixed(1)} m for each meter")
}

test "the plane is still on the bench after a reload" {
  tab = open_tab("/")
  tab.click("Moth")
  tab.type("Tail", "-4")
  before = figures(tab)
  tab.reload()
  expect figures(tab) == before and tab.is_visible("4° down")
}

test "the clip can be dragged along the nose, as far as the middle" {
  tab = open_flat_sheet()
  mat = css(".mat")

  // The sheet's nose is at 297, and the clip begins a tenth of the way back.
  tab.point_at(mat, 267.0, 0.0)
  tab.pointer_down()
  tab.point_at(mat, 208.0, 0.0)
  expect tab.value("Paper clip") == "-30"
  tab.point_at(mat, 5.0, 0.0)
  tab.pointer_up()
  tab.point_at(mat, 280.0, 0.0)
  expect tab.value("Paper clip") == "-50"
}

test "a flap is seen to turn, and unfolding in the middle of that leaves the right paper" {
  tab = open_flat_sheet()
  tab.click("Corners in")
  expect tab.count(css(".right .falling .facet.back")) == 1
  wait(600ms)
  expect tab.count(css(".falling")) == 0 and tab.count(css(".mat .right .facet")) == 2

  tab.click("Nose back")
  tab.click("Unfold")
  expect tab.count(css(".falling")) == 0 and tab.count(css(".mat .right .facet")) == 2
}

const tail_down = "It can't glide with its tail down. Bend the tail up."

test "a plane with its tail down is told to bend it up, and isn't sent to the clip" {
  tab = open_tab("/")
  tab.type("Tail", "-2")
  expect tab.texts(css(".habit")) == ["Dives. {tail_down}"]
  tab.type("Tail", "0")
  expect tab.texts(css(".habit"))
    == ["Dives. For a glide, bend the tail up or slide the clip back."]

  for button in ["Unfold", "Unfold", "Unfold", "Nose back"] { tab.click(button) }
  trim_plane(tab, 29, -7, 24)
  expect tab.is_visible("48 mm back") and tab.texts(css(".habit")) == ["Stalls. {tail_down}"]
}

test "any plane that dives or stalls is told of its tail alone, just when that's down" {
  tab = open_tab("/")
  var rng = random.new(1)
  lists = fold_lists(most_folds)
  for turn in 0..126 {
    folds = lists[rng.below(lists.size)]
    design = Design { folds, keel: 10 + rng.below(41), bend: turn % 21 - 10, clip: rng.below(51) }
    (word, cure) = match forecast(Airframe.of(Shape.of(design))) {
      :dives => ("Dives.", "bend the tail up or slide the clip back")
      :stalls => ("Stalls.", "flatten the tail, or fold or clip more weight into the nose")
      else => continue
    }

    tab.store(:local, "bench", saved_bench(design))
    expect tab.texts(css(".habit"))
      == [if design.bend < 0 { "{word} {tail_down}" } else { "{word} For a glide, {cure}." }]
  }
}

test "a tail-heavy plane that stalls is told to move its weight forward, once its tail isn't down" {
  tab = open_flat_sheet()
  tab.type("Tail", "-5")
  tab.type("Paper clip", "-45")
  expect tab.texts(css(".habit")) == ["Stalls. {tail_down}"]
  tab.type("Tail", "0")
  expect tab.texts(css(".habit b")) == ["Stalls."]
  expect tab.has_text(css(".habit"), "clip more weight into the nose")
}

test "a plane that keeps stalling after a firm throw is said to swoop, with no figures or green" {
  tab = open_tab("/")
  expect tab.count(css(".habit.good")) == 1
  tab.type("Tail", "15")
  expect tab.texts(css(".habit")) == [
    "Swoops. After a firm throw it stalls again and again. For a steady glide, flatten the tail a little.",
  ]
  expect tab.count(css(".habit.good")) == 0
}

// No plane that swoops with its tail down was found among 150,000.
test "a plane that swoops with its tail flat is told to slide the clip forward" {
  tab = open_tab("/")
  tab.click("Unfold")
  swoops = "Swoops. After a firm throw it stalls again and again. For a steady glide,"
  tab.type("Paper clip", "-35")
  for (bend, cure) in [(1, "flatten the tail a little"), (0, "slide the clip forward")] {
    tab.type("Tail", "{bend}")
    expect tab.texts(css(".habit")) == ["{swoops} {cure}."]
  }

  expect tab.is_visible("69 mm back")
  tab.type("Paper clip", "-30")
  expect tab.is_visible("59 mm back") and tab.texts(css(".habit b")) == ["Glides"]
}

test "a tail that's bent further turns a glide into swoops and then a stall, and costs no launch" {
  tab = open_tab("/")
  words = [
    ("Glider", 10, "Glides"), ("Glider", 11, "Swoops."), ("Glider", 15, "Swoops."),
    ("Glider", 19, "Swoops."), ("Glider", 20, "Stalls."), ("Moth", 21, "Glides"),
    ("Moth", 22, "Swoops."), ("Moth", 27, "Swoops."), ("Moth", 28, "Stalls."),
  ]
  for (pattern, bend, word) in words {
    tab.click(pattern)
    tab.type("Tail", "{bend}")
    expect tab.texts(css(".habit b")) == [word]
  }

  expect launches_left_on(tab) == 5 and tab.stored(:local, "logbook") is none
}

test "each pattern glides, with its own figures" {
  tab = open_tab("/")
  glides = [
    ("Glider", "3.0", "4.8"), ("Dart", "3.6", "4.3"), ("Arrow", "3.0", "4.8"),
    ("Moth", "3.5", "6.1"),
  ]
  for (pattern, speed, reach) in glides {
    tab.click(pattern)
    expect tab.texts(css(".habit.good"))
      == ["Glides at {speed} m/s in still air, and goes {reach} m for each meter that it sinks."]
  }
}
