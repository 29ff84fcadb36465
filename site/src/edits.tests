import test_tabs { css, open_tab }
import ./page_helpers { FakeSight, FakeSpeaker, caption }
import ./sight { Sight }
import ./speaker { Speaker }

with test_tabs, Speaker = FakeSpeaker {}, Sight = FakeSight {}

test "a change brings back detours that were removed" {
  tab = open_tab("/")
  tab.click("Remove the detours")
  tab.click("Give a bear token")
  expect not tab.is_checked("Remove the detours") and tab.count(css(".detour")) == 6
}

test "a new tempo leaves the detours removed, and a new bedtime brings them back" {
  set_time_limit(120s)
  tab = open_tab("/")
  tab.click("Remove the detours")
  tab.type("Tempo", "60")
  expect tab.is_checked("Remove the detours") and caption(tab).starts_with("8 bars, 0:24.")
  tab.type("Bedtime", "30")
  expect not tab.is_checked("Remove the detours") and caption(tab).starts_with("30 bars, 1:30.")
  tab.click("Play from bar 1, C")
  expect caption(tab) == "Rocking, with time to spare. Bar 1 of 30, at 100% volume"
}
