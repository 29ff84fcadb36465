import test_tabs { BrowserTab, css, open_tab, role, wait }
import ./page_helpers {
  FakeSight, FakeSpeaker, alerts, bar_time, caption, hole, interrupt, lit_bars,
}
import ./sight { Sight }

with test_tabs, Speaker = FakeSpeaker {}, Sight = FakeSight {}

test "it plays through each detour, more and more softly, and gets home on the bedtime bar" {
  set_time_limit(120s)
  tab = open_tab("/")
  expect caption(tab) == "22 bars, 0:39. Press any bar to play from there"
  tab.click("Play")
  wait(100ms)
  expect caption(tab) == "The lullaby, as it was written. Bar 1 of 22, at 100% volume"
  wait(bar_time * 3)
  expect caption(tab) == "Water: Am turns up where C was due. Bar 4 of 22, at 82% volume"
  wait(bar_time * 2)
  expect caption(tab) == "Story: back 2 bars for another approach. Bar 6 of 22, at 68% volume"
  wait(bar_time * 15)
  expect caption(tab) == "Bear: 3 bars stretched into 6. Bar 21 of 22, at 38% volume"
  wait(bar_time)
  expect caption(tab) == "The home chord, at last. Bar 22 of 22, at 38% volume"
  expect lit_bars(tab) == [22]
  wait(bar_time)
  expect lit_bars(tab) == [] and tab.is_visible("Play")
  expect Speaker.play.calls.size == 1 and Speaker.hush.calls.is_empty()
}

test "in every meter, the last bar lights up as its chord is struck" {
  set_time_limit(120s)
  (gaps, bedtime_ms) = each(("-", 3000), ("--", 4500), ("---", 6000), ("-----", 4500))
  tab = open_tab("/#G:D{gaps},C:C{gaps}~1~0~0~4~120")
  tab.click("Play")
  basses = Speaker.play.calls[0].args.strikes.filter(it => it.key == 48)
  expect basses.map(it => it.at_ms) == [bedtime_ms]
  wait(Duration.from_ms(bedtime_ms - 50))
  expect lit_bars(tab) == [3]
  wait(100ms)
  expect lit_bars(tab) == [4]
}

test "pressing a bar plays from there, even in the middle of playing" {
  tab = open_tab("/")
  tab.click("Play")
  tab.click("Play from bar 21, G7")
  wait(100ms)
  expect lit_bars(tab) == [21]
  melody = Speaker.play.calls[1].args.strikes.filter(it => it.voice == :music_box)
  expect melody.map(it => (it.at_ms, it.key)) == [(600, 74), (bar_time.ms(), 72)]
  wait(bar_time)
  expect lit_bars(tab) == [22]
}

test "stopping, or changing what's played, hushes it" {
  tab = open_tab("/")
  tab.click("Play from bar 20, G7")
  wait(100ms)
  tab.click(each("Stop", "Give a bear token", "Remove the detours"))
  expect Speaker.hush.calls.size == 1
  wait(bar_time)
  expect lit_bars(tab) == [] and tab.is_visible("Play")
}

test "a change stops it even if the score stays the same, as when a token is handed back" {
  tab = open_tab("/#G:D-,C:C-~0~1~0~3~60")
  tab.click("Play")
  wait(100ms)
  tab.click("Give a bear token")
  expect tab.is_visible("1 handed back: no time for it") and tab.count(css(".bar")) == 3
  expect Speaker.hush.calls.size == 1 and lit_bars(tab) == []
}

test "a change stops the last chord while it's still ringing" {
  tab = open_tab("/")
  tab.click("Play from bar 22, C")
  wait(bar_time + 100ms)
  tab.click("Give a bear token")
  expect Speaker.hush.calls.size == 1
}

test "a change in another tab stops it too" {
  (tab, other) = (open_tab("/"), open_tab("/"))
  tab.click("Play")
  wait(100ms)
  other.click("Give a bear token")
  expect Speaker.hush.calls.size == 1 and lit_bars(tab) == []
}

test "the note that's written while it plays is heard, and isn't hushed with the lullaby" {
  tab = open_tab("/")
  tab.click("Play")
  wait(100ms)
  tab.click(hole(1, 2, :f))
  expect Speaker.hush.calls.size == 1 and lit_bars(tab) == []
  expect Speaker.play.calls[1].args.strikes.map(it => it.key) == [77]
}

test "a new tempo stops it, and sets the pace next time" {
  tab = open_tab("/")
  tab.click("Play")
  tab.type("Tempo", "60")
  expect Speaker.hush.calls.size == 1 and tab.is_visible("22 bars, 1:06")
  tab.click("Play")
  wait(5900ms)
  expect lit_bars(tab) == [2]
}

test "a browser with no sound says so, and still shows the lullaby go by" {
  tab = open_tab("/")
  Speaker.play.answer_next(:unavailable)
  tab.click("Play")
  wait(2s)
  expect tab.is_visible(role(:alert)) and lit_bars(tab) == [2]
}

test "listening in the editor takes over from the lullaby, and plays the tune alone" {
  tab = open_tab("/")
  tab.click("Play")
  tab.click("Listen")
  wait(bar_time * 3 + 100ms)
  expect tab.texts(css(".sounding .number")) == ["4 ending"] and lit_bars(tab) == []
  melody = Speaker.play.calls[1].args.strikes.filter(it => it.voice == :music_box)
  expect melody.size == 17 and melody[16].at_ms == 7 * bar_time.ms() and melody[16].strength == 1.0
  tab.click("Enough")
  expect tab.count(css(".sounding")) == 0 and Speaker.hush.calls.size == 1
}

test "an interruption stops the lullaby, wakes the toddler and names the bar" {
  set_time_limit(120s)
  tab = open_tab("/")
  tab.click("Play")
  wait(bar_time * 2 + 100ms)
  interrupt()
  for _ in 0..2 {
    expect alerts(tab) == ["The sound was interrupted at bar 3. Press that bar to go on."]
    expect lit_bars(tab) == [] and tab.is_visible("Play") and tab.is_visible("I'm not even tired.")
    wait(1m)
  }

  expect Speaker.play.calls.size == 1
}

test "the bar that's named is the diagram's, wherever the playing began" {
  set_time_limit(120s)
  (link, hides_detours, pressed, named) = each(
    ("/", false, "Play from bar 11, G7", 12),
    ("/", true, "Play from bar 7, G7", 8),
    ("/#G:D--,C:C--~0~0~0~9~100", false, "Play from bar 4, G", 5),
  )

  tab = open_tab(link)
  if hides_detours { tab.click("Remove the detours") }
  tab.click(pressed)
  wait(bar_time + 100ms)
  interrupt()
  expect alerts(tab) == ["The sound was interrupted at bar {named}. Press that bar to go on."]
}

test "an interrupted lullaby goes on to bedtime from the bar that's pressed" {
  set_time_limit(120s)
  tab = open_tab("/")
  tab.click("Play from bar 11, G7")
  interrupt()
  expect alerts(tab) == ["The sound was interrupted at bar 11. Press that bar to go on."]
  tab.click("Play from bar 11, G7")
  expect alerts(tab) == [] and lit_bars(tab) == [11]
  wait(bar_time * 11 + 100ms)
  expect lit_bars(tab) == [22] and Speaker.play.calls.size == 2
  expect Speaker.play.calls[1].args.strikes == Speaker.play.calls[0].args.strikes
}

test "the sentence about an interruption goes at the next playing or change" {
  set_time_limit(120s)
  tab = open_tab("/")
  tab.click("Play")
  interrupt()
  expect alerts(tab).size == 1
  tab.click(each("Play", "Listen", "Give a bear token", "Remove the detours", "Add a bar"))
  expect alerts(tab) == []
}

test "an interruption stops Listen, and nothing is said" {
  tab = open_tab("/")
  tab.click("Listen")
  interrupt()
  expect tab.is_visible("Listen") and tab.count(css(".sounding")) == 0 and alerts(tab) == []
}

test "an interruption changes nothing once the lullaby has been stopped or has ended" {
  tab = open_tab("/")
  tab.click("Play from bar 22, C")
  if each(true, false) { tab.click("Stop") }
  wait(bar_time + 100ms)
  before = tab.screen()
  interrupt()
  expect tab.screen() == before and alerts(tab) == []
}

test "a lullaby that began with no sound can't be interrupted" {
  tab = open_tab("/")
  Speaker.play.answer_next(:unavailable)
  tab.click("Play")
  interrupt()
  wait(bar_time)
  expect alerts(tab) == ["This browser wouldn't make a sound, so you can only watch."]
  expect lit_bars(tab) == [2]
}

test "a change of beats that's turned down doesn't stop it" {
  tab = open_tab("/")
  tab.click("Play")
  tab.type("Beats", "2")
  tab.click("Keep them")
  expect lit_bars(tab) == [1] and Speaker.hush.calls.is_empty()
}
