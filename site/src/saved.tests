import test_tabs { css, open_tab }
import ./page_helpers { FakeSight, FakeSpeaker, hole, notes_in }
import ./sight { Sight }
import ./speaker { Speaker }

with test_tabs, Speaker = FakeSpeaker {}, Sight = FakeSight {}

test "the lullaby and the bargain outlast a reload" {
  tab = open_tab("/")
  tab.click(hole(1, 2, :f))
  tab.click("Give a bear token")
  tab.type("Bedtime", "25")
  tab.reload()
  expect notes_in(tab, 1) == "EFG" and tab.count(css(".coin.spent")) == 6
  expect tab.is_visible("Bedtime is bar 25")
}

test "two tabs keep each other's edits, and Undo can't erase the other's" {
  first = open_tab("/")
  second = open_tab("/")
  first.click(hole(1, 2, :f))
  second.click(hole(2, 2, :b))
  expect notes_in(first, 1) == "EFG" and notes_in(first, 2) == "ABc"
  expect first.is_disabled("Undo")
}

test "the page still works when nothing can be saved" {
  tab = open_tab("/")
  tab.set_storage_full(true)
  tab.click(hole(1, 2, :f))
  tab.click(hole(2, 2, :b))
  expect notes_in(tab, 1) == "EFG" and notes_in(tab, 2) == "ABc"
}

test "a saved lullaby that can't be read is reported, and isn't erased by the next edit" {
  warning = "Your saved lullaby couldn't be read, so this one stands in for it."
  damaged = each("\"G:D-,C:C-~5~0~0~4~80\"", "\"G:D-,C:C\"", "G:D-,C")
  tab = open_tab("/")
  expect not tab.is_visible(warning)
  tab.store(:local, "evening", damaged)
  tab.reload()
  was_reported = tab.is_visible(warning)
  tab.click(hole(1, 2, :f))
  expect tab.stored(:local, "evening.unread") == damaged and was_reported
  expect notes_in(tab, 1) == "EFG" and not tab.is_visible(warning)
}
