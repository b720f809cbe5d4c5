import test_tabs { BrowserTab }
import ./game { launches_left_on, open_game }

with test_tabs

const notice = "Your saved launches couldn't be read, so this is a new game."

fn open_with_logbook(text: Str) -> BrowserTab {
  tab = open_game()
  tab.store(:local, "logbook", text)
  tab.reload()
  tab
}

test "a logbook that can't be read brings a notice until the next launch, and its text is kept" {
  tab = open_with_logbook("nonsense")
  expect tab.is_visible(notice) and launches_left_on(tab) == "5 launches left"

  tab.click("Launch")
  expect not tab.is_visible(notice)
  tab.reload()
  expect not tab.is_visible(notice) and launches_left_on(tab) == "4 launches left"
  expect tab.stored(:local, "logbook.unread") == "nonsense"
}

test "a first visit has no notice" { expect not open_game().is_visible(notice) }
