import test_tabs { css, open_tab }
import ./helpers { FakeSpeaker, chords_in, hole, notes_in }
import ./speaker { Speaker }

with test_tabs, Speaker = FakeSpeaker {}

const shared = "/#G:D-,C:C-~1~0~0~4~80"

test "the lullaby and the bargain outlast a reload" {
  tab = open_tab("/")
  tab.click(hole(1, 2, :f))
  tab.click("Give a bear token")
  tab.type("Bedtime", "25")
  tab.reload()
  expect notes_in(tab, 1) == "EFG" and tab.count(css(".coin.spent")) == 6
  expect tab.is_visible("Bedtime is bar 25")
}

test "a copied link opens the same lullaby for a friend" {
  tab = open_tab("/")
  tab.click(hole(1, 2, :f))
  tab.click("Take a story token")
  tab.click("Copy a link")
  (_, code) = (tab.copied() else "").cut('#')
  friend = open_tab("/#{code else ""}", browser: "phone")
  expect notes_in(friend, 1) == "EFG" and chords_in(friend, ".bar") == chords_in(tab, ".bar")
  expect friend.address() == "/"
}

test "a link asks before it replaces the parent's own work" {
  tab = open_tab("/")
  tab.click(hole(1, 2, :f))
  tab.visit(shared)
  tab.click("Keep mine")
  expect notes_in(tab, 1) == "EFG"
  new_tab = open_tab(shared)
  new_tab.click("Open it")
  expect chords_in(new_tab, ".bar") == "G A♭ G C"
}

test "a damaged link says so, and changes nothing" {
  tab = open_tab("/#G:D-,C:C")
  expect tab.is_visible("That link is damaged, so it wasn't opened.") and notes_in(tab, 1) == "E-G"
}

test "two tabs keep each other's edits, and Undo can't erase the other's" {
  first = open_tab("/")
  second = open_tab("/")
  first.click(hole(1, 2, :f))
  second.click(hole(2, 2, :b))
  expect notes_in(first, 1) == "EFG" and notes_in(first, 2) == "ABc"
  expect first.is_disabled("Undo")
}

test "the page still works when nothing can be saved" {
  tab = open_tab("/")
  tab.set_storage_full(true)
  tab.click(hole(1, 2, :f))
  tab.click(hole(2, 2, :b))
  expect notes_in(tab, 1) == "EFG" and notes_in(tab, 2) == "ABc"
}

test "the recording lasts until the last chord has died away" {
  set_time_limit(120s)
  tab = open_tab(shared)
  tab.click("Download the sound")
  file = tab.downloads()[0]

  // Three bars of 1.5 seconds come before a chord of 3.66, at 48 bytes a millisecond.
  expect file.name == "lullaby.wav" and file.body.size == 44 + (4500 + 3660) * 48
}
