import json
import test_tabs { BrowserTab }
import ./game { launches_left_on, open_game }
import ./rules/launch { glider_launch }

with test_tabs

const notice = "Your saved launches couldn't be read, so this is a new game."

fn open_with_logbook(text: Str) -> BrowserTab {
  tab = open_game()
  tab.store(:local, "logbook", text)
  tab.reload()
  tab
}

test "a logbook that can't be read brings a notice until the next launch, and its text is kept" {
  tab = open_with_logbook("nonsense")
  expect tab.is_visible(notice) and launches_left_on(tab) == "5 launches left"

  tab.click("Launch")
  expect not tab.is_visible(notice)
  tab.reload()
  expect not tab.is_visible(notice) and launches_left_on(tab) == "4 launches left"
  expect tab.stored(:local, "logbook.unread") == "nonsense"
}

test "a first visit has no notice" { expect not open_game().is_visible(notice) }

// Five launches at Poetry as they're saved, and that text cut short, mangled, or with broken
// limits.
fn saved_texts() -> List<Text> {
  var logbook = Logbook()
  for _ in 0..5 { expect logbook.record(:poetry, glider_launch(15, 60)) }
  whole = json.encode(logbook)
  cuts = List.filled_by(8, eighths => Text(whole.first_bytes(whole.size * eighths / 8)))
  sixth = `{"design":{"folds":[],"keel":20,"bend":0,"clip":0},"throw":{"angle":0,"speed":50}}`
  changes = [
    (`"keel":20`, `"keel":99`),
    (`"angle":15`, `"angle":"15"`),
    ("tuck", "pleat"),
    ("throw", "toss"),
  ]
  cuts
    + changes.map(((from, to)) => whole.replace(from, to))
    + [whole.replace(`"poetry":[`, `"poetry":[` + sixth + ","), "null", "[]", whole]
}

test "whatever has become of the saved text, the player gets the launches or is told why not" {
  set_time_limit(120s)
  tab = open_game()
  for text in saved_texts() {
    tab.store(:local, "logbook", text)
    tab.reload()
    expect launches_left_on(tab)
      == if tab.is_visible(notice) { "5 launches left" } else { "0 launches left" }
    expect tab.stored(:local, "logbook") == text
  }

  // The last of them is the sound one.
  expect not tab.is_visible(notice)
}
