import test_tabs { BrowserTab, css, open_tab, wait }
import ./helpers { fullest_evening }
import ./page_helpers { FakeSight, FakeSpeaker, bar_time }
import ./sight { Sight }
import ./speaker { Speaker }

with test_tabs, Speaker = FakeSpeaker {}, Sight = FakeSight {}

fn clutter(tab: BrowserTab) -> List<Int> {
  [".cup", ".book", ".bear"].map(thing => tab.count(css(".nursery {thing}")))
}

fn speech(tab: BrowserTab) -> List<Text> { tab.texts(css(".speech")) }

test "the toddler asks for each thing in turn, and it's fetched" {
  set_time_limit(120s)
  tab = open_tab("/")
  expect speech(tab) == ["I'm not even tired."] and clutter(tab) == [0, 0, 0]
  tab.click("Play from bar 4, Am")
  expect speech(tab) == ["Wait! I'm thirsty."] and clutter(tab) == [1, 0, 0]
  tab.click("Play from bar 9, Am")
  expect speech(tab) == [] and clutter(tab) == [1, 1, 0]
  tab.click("Play from bar 13, G7")
  expect speech(tab) == ["Not that cup. The other cup."] and clutter(tab) == [2, 1, 0]
}

test "the toddler falls asleep on the last chord, and wakes if the bargain changes" {
  set_time_limit(120s)
  tab = open_tab("/")
  tab.click("Play from bar 21, G7")
  wait(bar_time - 100ms)
  expect tab.count(css(".snore")) == 0
  wait(200ms)
  expect tab.count(css(".snore")) == 3
  wait(5s)
  expect tab.count(css(".snore")) == 3 and clutter(tab) == [2, 2, 1]
  tab.click("Give a bear token")
  expect speech(tab) == ["I'm not even tired."]
}

test "the lamp is as bright as the lullaby is loud" {
  tab = open_tab("/")
  tab.click("Play from bar 12, A♭")
  expect (tab.attribute(css(".lamplight"), "style") else "").contains("opacity: 0.56")
}

test "listening to the tune in the editor doesn't put the toddler to sleep" {
  tab = open_tab("/#G:D-,C:C-~0~0~0~2~120")
  tab.click("Listen")
  wait(3s)
  expect tab.is_visible("Listen") and speech(tab) == ["I'm not even tired."]
}

test "the excuses get thinner each time" {
  set_time_limit(120s)
  tab = open_tab("/#{fullest_evening().code()}")
  pleas = [
    (3, "Wait! I'm thirsty."),
    (17, "Not that cup. The other cup."),
    (22, "This water is too wet."),
    (30, "Now my feet are thirsty."),
    (5, "Just one more story?"),
    (8, "You skipped a page!"),
    (19, "Again, but with the voices."),
    (24, "Only the end bit. Promise."),
    (6, "Wheeere's Beeear?"),
    (10, "Nooo, my ooother bear."),
    (20, "Bear neeeds his friend."),
    (26, "Let's cooount the bears."),
  ]

  for (bar, plea) in pleas {
    tab.click(css("#bar-{bar - 1}"))
    expect speech(tab) == [plea]
  }
}
