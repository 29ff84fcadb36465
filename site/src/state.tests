import test_tabs { open_tab }
import ./helpers { FakeSpeaker, hole, notes_in }
import ./speaker { Speaker }

with test_tabs, Speaker = FakeSpeaker {}

test "picking a song doesn't erase the parent's own tune without a question" {
  tab = open_tab("/")
  tab.click(hole(1, 2, :f))
  tab.click("Start from")
  tab.click("A blank strip")
  tab.reload()
  expect notes_in(tab, 1) == "EFG"
}
