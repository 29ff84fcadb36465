// The toddler's buttons under real fingers, on a phone.
import test_tabs { BrowserTab, css, open_blank_tab, wait }
import ./helpers { FakeSight, FakeSpeaker, chords_in }
import ./sight { Sight }
import ./speaker { Speaker }

with test_tabs, Speaker = FakeSpeaker {}, Sight = FakeSight {}

// The first tune has three beats to a bar, at 100 a minute.
const bar_time = 1800ms

fn playing_on_a_phone(link: Str = "/") -> BrowserTab {
  tab = open_blank_tab()
  tab.add_touch_screen()
  tab.resize(390, 800)
  tab.visit(link)
  tab.tap("Let the toddler press")
  tab.tap("Play")
  tab
}

fn rest_thumb(tab: BrowserTab) { tab.finger_down(css(".nursery"), 8.0, 100.0, finger: 9) }

fn tap(tab: BrowserTab, name: Str) {
  tab.finger_down(name, 50.0, 30.0)
  tab.finger_up()
}

fn hand(tab: BrowserTab) -> List<Int> {
  ["water", "story", "bear"].map(token => tab.count(css(".ask.token-{token} .coin")))
}

fn bars_in(tab: BrowserTab, box: Str) -> Text { tab.texts(css("{box} > .bar > small")).join(" ") }

test "a tap counts while a thumb rests on the picture" {
  set_time_limit(120s)
  tab = playing_on_a_phone()
  rest_thumb(tab)
  tap(tab, "Bear")
  wait(bar_time)
  tap(tab, "Water")
  expect hand(tab) == [1, 2, 0]
  expect bars_in(tab, ".token-bear") == "4 5 6 7" and bars_in(tab, ".token-water") == "8 9"
  expect chords_in(tab, ".detour > .bar") == "F F G7 G7 Am G7"
  expect bars_in(tab, ".waiting") == "14 15 16 17 18 19 20 21"
  wait(bar_time * 2)
  expect tab.texts(css(".caption small")) == ["Bar 4 of 22, at 82% volume"]
  wait(bar_time * 4)
  expect tab.texts(css(".caption small")) == ["Bar 8 of 22, at 68% volume"]
}

test "a tap by itself counts once, and a swipe that scrolls the page buys nothing" {
  set_time_limit(120s)
  tab = playing_on_a_phone()
  tap(tab, "Water")
  expect bars_in(tab, ".detour") == "4 5" and chords_in(tab, ".detour > .bar") == "Am G7"
  expect bars_in(tab, ".waiting") == "10 11 12 13 14 15 16 17 18 19 20 21"
  expect hand(tab) == [1, 2, 1]

  before = tab.bounding_box("Story").y
  tab.finger_down("Story", 50.0, 30.0)
  tab.finger_move("Story", 50.0, -120.0)
  tab.finger_up()
  expect tab.bounding_box("Story").y < before - 100.0 and hand(tab) == [1, 2, 1]
}
