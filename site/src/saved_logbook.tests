import json
import test_tabs { BrowserTab, css }
import ./helpers { launches_left_on, open_challenge, open_game }
import ./rules/examples { logbook_at, thrown }

with test_tabs

const notice = "Your saved launches couldn't be read, so this is a new game."

fn open_with_logbook(text: Str) -> BrowserTab {
  tab = open_game()
  tab.store(:local, "logbook", text)
  tab.reload()
  tab
}

test "a logbook that can't be read brings a notice until the next launch, and its text is kept" {
  tab = open_with_logbook("nonsense")
  expect tab.is_visible(notice) and launches_left_on(tab) == 5

  tab.click("Launch")
  expect not tab.is_visible(notice)
  tab.reload()
  expect not tab.is_visible(notice) and launches_left_on(tab) == 4
  expect tab.stored(:local, "logbook.unread") == "nonsense"
}

test "a first visit has no notice" { expect not open_game().is_visible(notice) }

// Five launches at Poetry as they're saved, and that text cut short, mangled, or with broken
// limits.
fn saved_texts() -> List<Text> {
  whole = json.encode(logbook_at(:poetry, List.filled(5, thrown(:glider, 15, 60))))
  cuts = List.filled_by(8, eighths => Text(whole.first_bytes(whole.size * eighths / 8)))
  sixth = `{"design":{"folds":[],"keel":20,"bend":0,"clip":0},"throw":{"angle":0,"speed":50}}`
  changes = [
    (`"keel":20`, `"keel":99`),
    (`"angle":15`, `"angle":"15"`),
    ("tuck", "pleat"),
    ("throw", "toss"),
  ]
  cuts
    + changes.map(((from, to)) => whole.replace(from, to))
    + [whole.replace(`"poetry":[`, `"poetry":[` + sixth + ","), "null", "[]", whole]
}

test "whatever has become of the saved text, the player gets the launches or is told why not" {
  set_time_limit(120s)
  tab = open_game()
  for text in saved_texts() {
    tab.store(:local, "logbook", text)
    tab.reload()
    expect launches_left_on(tab) == if tab.is_visible(notice) { 5 } else { 0 }
    expect tab.stored(:local, "logbook") == text
  }

  // The last of them is the sound one.
  expect not tab.is_visible(notice)
}

test "the notice outlasts all but a launch, which ends it in every tab" {
  (first, second) = (open_with_logbook("nonsense"), open_game())
  first.click("Dart")
  open_challenge(first, "Fables")
  first.reload()
  expect first.is_visible(notice) and second.is_visible(notice)
  first.click("Launch")
  expect not first.is_visible(notice) and not second.is_visible(notice)
}

test "a launch ends the notice even if it can't be saved, and the text is still kept" {
  tab = open_with_logbook("nonsense")
  tab.set_storage_full(true)
  tab.click("Launch")
  expect not tab.is_visible(notice) and launches_left_on(tab) == 4
  expect tab.stored(:local, "logbook") == "nonsense"
}

test "the notice is in view on a laptop and a phone, however far the page is scrolled" {
  tab = open_with_logbook("nonsense")
  tab.resize(1366, 650)
  button = tab.bounding_box("Launch")
  expect button.y + button.height <= 650.0

  for width in [1366, 340] {
    tab.resize(width, 650)
    for down in [-2000.0, 2000.0] {
      tab.scroll_by(css(".page"), 0.0, down)
      box = tab.bounding_box(css(".unread"))
      expect 0.0 <= box.y and box.y + box.height <= 650.0
      expect (tab.bounding_box(css("h1")).y < 0.0) == (down > 0.0)
    }
  }
}
