// The toddler's buttons under real fingers, on a phone.
import test_tabs { BrowserTab, css, open_blank_tab, wait }
import ./helpers { fullest_evening }
import ./page_helpers { FakeSight, FakeSpeaker, bar_time, bars_in, chords_in, hand }
import ./sight { Sight }
import ./speaker { Speaker }

with test_tabs, Speaker = FakeSpeaker {}, Sight = FakeSight {}

fn playing_on_a_phone(link: Str = "/") -> BrowserTab {
  tab = open_blank_tab()
  tab.add_touch_screen()
  tab.resize(390, 800)
  tab.visit(link)
  tab.tap("Let the toddler press")
  tab.tap("Play")
  tab
}

fn rest_thumb(tab: BrowserTab) { tab.finger_down(css(".nursery"), 8.0, 100.0, finger: 9) }

fn tap(tab: BrowserTab, name: Str) {
  tab.finger_down(name, 50.0, 30.0)
  tab.finger_up()
}

test "a tap counts while a thumb rests on the picture" {
  set_time_limit(120s)
  tab = playing_on_a_phone()
  rest_thumb(tab)
  tap(tab, "Bear")
  wait(bar_time)
  tap(tab, "Water")
  expect hand(tab) == [1, 2, 0]
  expect bars_in(tab, ".token-bear > .bar") == "4-7"
    and bars_in(tab, ".token-water > .bar") == "8-9"
  expect chords_in(tab, ".detour > .bar") == "F F G7 G7 Am G7"
  expect bars_in(tab, ".waiting > .bar") == "14-21"
  wait(bar_time * 2)
  expect tab.texts(css(".caption small")) == ["Bar 4 of 22, at 82% volume"]
  wait(bar_time * 4)
  expect tab.texts(css(".caption small")) == ["Bar 8 of 22, at 68% volume"]
}

test "a tap by itself counts once, and a swipe that scrolls the page buys nothing" {
  set_time_limit(120s)
  tab = playing_on_a_phone()
  tap(tab, "Water")
  expect bars_in(tab, ".detour > .bar") == "4-5" and chords_in(tab, ".detour > .bar") == "Am G7"
  expect bars_in(tab, ".waiting > .bar") == "10-21"
  expect hand(tab) == [1, 2, 1]

  before = tab.bounding_box("Story").y
  tab.finger_down("Story", 50.0, 30.0)
  tab.finger_move("Story", 50.0, -120.0)
  tab.finger_up()
  expect tab.bounding_box("Story").y < before - 100.0 and hand(tab) == [1, 2, 1]
}

// What the other fingers do meanwhile. One that slid has scrolled the page, and then come to rest.
type Grip = free | thumb | slid_thumb | three_fingers | on_the_buttons

fn take_grip(tab: BrowserTab, grip: Grip) {
  if grip != :free { rest_thumb(tab) }
  match grip {
    :free | :thumb => {}
    :slid_thumb => tab.finger_move(css(".nursery"), 8.0, 60.0, finger: 9)
    :three_fingers => for finger in [7, 8] {
      tab.finger_down(css(".nursery"), 40.0 * F64(finger), 100.0, finger: finger)
    }
    :on_the_buttons => tab.finger_down("Water", 20.0, 60.0, finger: 8)
  }
}

// Each gesture has the waters, stories and bears that it should spend.
table Gesture      | spends: List<Int> {
  plain_tap        | [1, 0, 0]
  wobbly_tap       | [0, 1, 0]
  long_press       | [0, 0, 1]
  two_buttons      | [1, 1, 0]
  two_on_one_coin  | [0, 0, 2]
  tap_with_a_visit | [0, 1, 0]
  slide_across     | [0, 0, 0]
  swipe_and_return | [0, 0, 0]
}

fn make(tab: BrowserTab, gesture: Gesture) {
  match gesture {
    :plain_tap => tap(tab, "Water")
    :wobbly_tap => {
      tab.finger_down("Story", 50.0, 30.0)
      tab.finger_move("Story", 58.0, 38.0)
      tab.finger_up()
    }
    :long_press => {
      tab.finger_down("Bear", 50.0, 30.0)
      wait(1500ms)
      tab.finger_up()
    }
    :two_buttons => {
      tab.finger_down("Story", 50.0, 30.0, finger: 2)
      tap(tab, "Water")
      tab.finger_up(finger: 2)
    }
    :two_on_one_coin => {
      button = tab.bounding_box("Bear")
      coin = tab.bounding_box(css(".ask.token-bear .coin:last-child"))
      tab.finger_down("Bear", coin.x - button.x + 10.0, coin.y - button.y + 10.0, finger: 2)
      tap(tab, "Bear")
      tab.finger_up(finger: 2)
    }
    :tap_with_a_visit => {
      tab.finger_down("Story", 50.0, 30.0)
      tab.finger_down(css(".nursery"), 200.0, 150.0, finger: 2)
      tab.finger_up(finger: 2)
      tab.finger_up()
    }
    :slide_across => {
      tab.finger_down("Story", 20.0, 30.0)
      tab.finger_move("Story", 90.0, 30.0)
      tab.finger_up()
    }
    :swipe_and_return => {
      tab.finger_down("Story", 50.0, 30.0)
      before = tab.bounding_box("Story").y
      tab.finger_move("Story", 50.0, -30.0)
      tab.finger_move("Story", 50.0, 30.0 + before - tab.bounding_box("Story").y)
      tab.finger_up()
    }
  }
}

test "each gesture spends just what it should, whatever the other fingers do" {
  set_time_limit(300s)
  tab = playing_on_a_phone("/#{fullest_evening().code()}")
  take_grip(tab, each(Grip.all))
  for gesture in Gesture.all {
    before = hand(tab)
    make(tab, gesture)
    spent = List.filled_by(3, kind => before[kind] - hand(tab)[kind])
    expect (gesture, spent) == (gesture, gesture.spends)
  }
}

test "a touch that's interrupted buys nothing, and the mouse and the keys still work after a tap" {
  set_time_limit(120s)
  tab = playing_on_a_phone()
  tab.finger_down("Water", 50.0, 30.0)
  tab.cancel_touch()
  expect hand(tab) == [2, 2, 1]
  for name in ["Water", "Story"] { tap(tab, name) }
  tab.click("Water")
  tab.press_in("Story", each("enter", "space"))
  expect hand(tab) == [0, 0, 1]
}
