// The toddler's night on the page, by mouse and keys. Touches are in fingers.tests.
import test_tabs { BrowserTab, css, open_tab, wait }
import ./page_helpers {
  FakeSight, FakeSpeaker, alerts, bar_time, bars_in, caption, chords_in, hand, hole, interrupt,
  lit_bars, numbers_of, reckoning, text_of,
}
import ./sight { Sight }
import ./speaker { Speaker }

with test_tabs, Speaker = FakeSpeaker {}, Sight = FakeSight {}

const fresh = "C F G7 C Am Dm G7 (14 G7) C"

fn handed_over(link: Str = "/") -> BrowserTab {
  tab = open_tab(link)
  tab.click("Let the toddler press")
  tab
}

// Waits until early in a bar, counting from 1.
fn wait_for_bar(tab: BrowserTab, bar: Int) {
  wait(bar_time * (bar - lit_bars(tab)[0]) + 10ms)
  expect lit_bars(tab) == [bar]
}

// A button that doesn't work just now can still be pressed.
fn ask_for(tab: BrowserTab, names: Str) {
  for name in names.words() { tab.press_in(css("button[aria-label={name}]"), "enter") }
}

// The diagram's chords. Bars that wait or rock are counted, in parentheses.
fn chords_of_night(tab: BrowserTab) -> Text {
  idle = numbers_of(tab, ":is(.waiting, .rocking) .bar")
  var shown = List<Text>(), run = 0
  for at, chord in tab.texts(css(".bar > b")) {
    if not idle.has(at + 1) {
      shown.push(chord)
      continue
    }

    run += 1
    if not idle.has(at + 2) { shown.push("({replace(edit run, 0)} {chord})") }
  }

  shown.join(" ")
}

fn handed_back(tab: BrowserTab) -> Text { text_of(tab, ".handed-back") }

test "a night with no presses waits at full volume, and hands every token back at bedtime" {
  set_time_limit(120s)
  tab = open_tab("/")
  planned = chords_in(tab, ".bar")
  tab.click("Let the toddler press")
  expect chords_in(tab, ".bar") == "C F G7 C Am Dm G7 {"G7 ".repeat(14)}C"
  expect tab.texts(css(".waiting .title")) == ["Waiting"] and tab.count(css(".waiting circle")) == 0
  tab.click("Play")
  wait(100ms)
  for bar in 1..=21 {
    name = if bar <= 7 { "The lullaby, as it was written" } else { "Waiting" }
    expect caption(tab) == "{name}. Bar {bar} of 22, at 100% volume"
    expect tab.count(css(".refused")) == 0
    wait(bar_time)
  }

  expect caption(tab) == "The home chord, at last. Bar 22 of 22, at 100% volume"
  for _ in 0..2 {
    expect tab.count(css(".snore")) == 3 and tab.count(css(".coin.returned")) == 5
    expect tab.texts(css(".refused")) == [2, 2, 1].map(n => "{n} handed back: not asked for")
    wait(1m)
  }

  tab.click("Let the toddler press")
  expect chords_in(tab, ".bar") == planned and tab.count(css(".refused")) == 0
}

test "turning the switch either way stops the music, and it's off at every load" {
  set_time_limit(120s)
  tab = open_tab("/")
  for turns in 1..=3 {
    tab.click("Play")
    tab.click("Let the toddler press")
    expect Speaker.hush.calls.size == turns and lit_bars(tab) == []
  }

  expect tab.is_checked("Let the toddler press")
  tab.reload()
  expect not tab.is_checked("Let the toddler press") and tab.count(css(".waiting")) == 0
}

test "the buttons show the tokens in hand, and do nothing before Play" {
  expect open_tab("/").count(css(".ask")) == 0
  tab = handed_over()
  ask_for(tab, "Water Story Bear")
  expect chords_of_night(tab) == fresh and hand(tab) == [2, 2, 1] and handed_back(tab) == ""
  expect tab.count(css(".ask[aria-disabled=true]")) == 3
}

test "a bear that's asked for in bar 2 stalls the first ending" {
  set_time_limit(120s)
  tab = handed_over()
  tab.click("Play")
  wait_for_bar(tab, 2)
  tab.click("Bear")
  expect chords_of_night(tab) == "C F G7 F F G7 G7 C Am Dm G7 (10 G7) C" and hand(tab) == [2, 2, 0]
  expect reckoning(tab) == "8 bars of lullaby + 4 of stalling + 10 of waiting"
  expect tab.count(css(".token-bear .coin.spent")) == 1 and tab.count(css(".coin.held")) == 4
  wait_for_bar(tab, 4)
  expect caption(tab) == "Bear: 2 bars stretched into 4. Bar 4 of 22, at 82% volume"
  expect text_of(tab, ".speech") == "Wheeere's Beeear?"
  expect Speaker.play.calls.size == 1 and Speaker.hush.calls.is_empty()
}

test "every token that's pressed in bar 1 is spent, and a press with none does nothing" {
  set_time_limit(120s)
  tab = handed_over()
  tab.click("Play")
  ask_for(tab, "Water Water Story Story Bear Bear")
  expect chords_of_night(tab) == "C F G7 Am G7 F G7 G7 F F G7 G7 C Am Dm G7 A♭ G7 (3 G7) C"
  expect chords_in(tab, ".lullaby > .token-water > .bar") == "Am G7 A♭ G7"
  expect chords_in(tab, ".token-water > .token-story > .bar") == "F G7"
  expect chords_in(tab, ".token-story > .token-story > .bar") == "G7"
  expect chords_in(tab, ".token-story > .token-story > .token-bear > .bar") == "F F G7 G7"
  expect hand(tab) == [0, 0, 0] and handed_back(tab) == ""
  wait_for_bar(tab, 22)
  expect text_of(tab, ".caption small") == "Bar 22 of 22, at 38% volume"
  expect tab.count(css(".refused")) == 0
}

test "late presses take the earliest free bars, until there's no time" {
  set_time_limit(120s)
  tab = handed_over()
  tab.click("Play")
  wait_for_bar(tab, 4)
  ask_for(tab, "Water")
  expect chords_of_night(tab) == "C F G7 C Am Dm G7 A♭ G7 (12 G7) C"
  wait_for_bar(tab, 12)
  ask_for(tab, "Story")
  expect chords_of_night(tab) == "C F G7 C Am Dm G7 A♭ G7 (3 G7) Am Dm G7 (6 G7) C"
  expect bars_in(tab, ".token-water > .waiting .bar") == "10-12"
  wait_for_bar(tab, 20)
  ask_for(tab, "Bear")
  expect handed_back(tab) == "Handed back: no time for it" and hand(tab) == [1, 1, 1]
  ask_for(tab, "Story")
  expect handed_back(tab) == ""
  expect chords_of_night(tab) == "C F G7 C Am Dm G7 A♭ G7 (3 G7) Am Dm G7 (5 G7) G7 C"
  wait_for_bar(tab, 21)
  expect caption(tab) == "Story: back 1 bar for another approach. Bar 21 of 22, at 56% volume"
  wait_for_bar(tab, 22)
  expect tab.texts(css(".token-water .refused, .token-bear .refused"))
    == ["1 handed back: not asked for", "1 handed back: not asked for"]
  ask_for(tab, "Water")
  expect tab.count(css(".refused")) == 2 and hand(tab) == [0, 0, 0]
  expect handed_back(tab) == ""
}

test "the night outlasts an interruption, Stop and removing the detours, until Play" {
  set_time_limit(120s)
  tab = handed_over()
  tab.click("Play")
  wait_for_bar(tab, 2)
  ask_for(tab, "Bear")
  wait_for_bar(tab, 5)
  interrupt()
  expect alerts(tab) == ["The sound was interrupted at bar 5. Press that bar to go on."]
  expect chords_in(tab, ".token-bear > .bar") == "F F G7 G7"
  tab.click("Play from bar 5, F")
  ask_for(tab, "Water")
  expect bars_in(tab, ".token-bear > .token-water .bar") == "8-9"
  wait_for_bar(tab, 8)
  expect text_of(tab, ".caption small") == "Bar 8 of 22, at 68% volume"
  tab.click("Stop")
  tab.click("Remove the detours")
  expect chords_of_night(tab) == "C F G7 C Am Dm G7 C"
  tab.click("Remove the detours")
  expect chords_of_night(tab) == "C F G7 F F G7 G7 Am G7 C Am Dm G7 (8 G7) C"
    and hand(tab) == [1, 2, 0]
  expect tab.is_disabled("Undo")
  tab.click("Play")
  expect chords_of_night(tab) == fresh and hand(tab) == [2, 2, 1]
}

test "a press during the rocking counts, and a change starts the night afresh" {
  set_time_limit(120s)
  tab = handed_over()
  tab.type("Bedtime", "30")
  expect chords_of_night(tab) == "(7 C) C F G7 C Am Dm G7 (15 G7) C"
  tab.click("Play")
  wait_for_bar(tab, 2)
  ask_for(tab, "Story")
  expect chords_of_night(tab) == "(7 C) C F G7 F G7 C Am Dm G7 (13 G7) C"
  tab.click("Give a bear token")
  expect Speaker.hush.calls.size == 1 and tab.is_visible("Play")
  expect tab.count(css(".detour")) == 0 and hand(tab) == [2, 2, 2]
}

test "a tune whose last bar is no ending waits on C, with nothing left to stall" {
  set_time_limit(120s)
  tab = handed_over()
  tab.click("Add a bar")
  tab.click("Play")
  ask_for(tab, "Water Water")
  expect chords_of_night(tab) == "C F G7 Am G7 C Am Dm G7 A♭ G7 C (9 C) C"
  wait_for_bar(tab, 13)
  ask_for(tab, "Story")
  expect handed_back(tab) == "Handed back: no ending to stall"
}

test "a press that comes too late for the speaker counts as made in the next bar" {
  set_time_limit(120s)
  (bar, expected, said) = each(
    ("3", "C F G7 C Am Dm G7 Am Dm G7 (11 G7) C", ""),
    ("20", fresh, "Handed back: no time for it"),
  )

  tab = handed_over()
  tab.click("Play from bar {bar}, G7")
  Speaker.revise.answer_next(:too_late)
  ask_for(tab, "Story")
  expect chords_of_night(tab) == expected and handed_back(tab) == said
}

// A night with a story in bar 21, which has just refused the bear.
fn refused_night() -> BrowserTab {
  tab = handed_over()
  tab.click("Play from bar 20, G7")
  ask_for(tab, "Story Bear")
  expect handed_back(tab) == "Handed back: no time for it"
  tab
}

test "a refusal outlasts Stop and bedtime, and goes at the next playing or change" {
  set_time_limit(120s)
  tab = refused_night()
  if each(true, false) { tab.click("Stop") } else { wait(10s) }
  ask_for(tab, "Water")
  expect handed_back(tab) == "Handed back: no time for it"
  tab.click(each("Play", "Play from bar 2, F", "Listen", "Give a bear token", "Remove the detours"))
  expect handed_back(tab) == ""
}

test "no other control is locked while the toddler's night plays" {
  set_time_limit(120s)
  locked = css(":disabled, [aria-disabled=true]:not(.ask), [inert]")
  tab = open_tab("/")
  before = tab.count(locked)
  for label in ["Let the toddler press", "Play", "Bear"] { tab.click(label) }
  expect tab.count(locked) == before
  tab.click("Stop")
  expect Speaker.hush.calls.size == 1 and tab.is_visible("Play")
}

type Change = note | token | bedtime | tempo | switch | other_tab

test "any change stops the music and starts the night afresh" {
  set_time_limit(120s)
  tab = refused_night()
  match each(Change.all) {
    :note => tab.click(hole(1, 2, :f))
    :token => tab.click("Take a water token")
    :bedtime => tab.type("Bedtime", "21")
    :tempo => tab.type("Tempo", "60")
    :switch => for _ in 0..2 { tab.click("Let the toddler press") }
    :other_tab => open_tab("/").click("Give a bear token")
  }

  expect tab.count(css(".detour")) == 0 and hand(tab)[1] == 2 and tab.is_visible("Play")
  expect Speaker.hush.calls.size == 1 and handed_back(tab) == ""
}

test "the buttons don't work while the tune plays alone, and that doesn't cost the night" {
  set_time_limit(120s)
  tab = refused_night()
  pressed = chords_of_night(tab)
  for label in each("Remove the detours,Play", "Listen").split(',') { tab.click(label) }
  ask_for(tab, "Water")
  wait(20s)
  if tab.is_checked("Remove the detours") { tab.click("Remove the detours") }
  expect chords_of_night(tab) == pressed
    and hand(tab) == [2, 1, 1]
    and Speaker.revise.calls.size == 1
}

test "tokens that were handed back at bedtime are in hand again from an earlier bar" {
  set_time_limit(120s)
  tab = refused_night()
  wait(10s)
  expect hand(tab) == [0, 0, 0] and tab.count(css(".coin.returned")) == 4
  tab.click("Play from bar 1, C")
  expect hand(tab) == [2, 1, 1] and tab.count(css(".coin.returned")) == 0
  expect tab.count(css(".detour")) == 1
}

test "saves and links know nothing of the switch or a press" {
  set_time_limit(120s)
  tab = open_tab("/")
  tab.click("Give a bear token")
  tab.click("Copy a link")
  before = (tab.stored(:local, "evening"), tab.copied())
  for label in ["Let the toddler press", "Play", "Bear", "Copy a link"] { tab.click(label) }
  expect before.0 is not none and (tab.stored(:local, "evening"), tab.copied()) == before
  expect tab.count(css(".detour")) == 1 and tab.is_visible("Stop")
}

test "the toddler can press in a browser that makes no sound" {
  tab = handed_over()
  Speaker.play.answer_next(:unavailable)
  tab.click("Play")
  tab.click("Water")
  expect chords_in(tab, ".detour > .bar") == "Am G7"
}

test "a press is handed back if no chord fits, or if every way is used" {
  set_time_limit(120s)
  tab = open_tab("/#G7:D-,C:G-~1~2~0~8~60")
  expect tab.texts(css(".findings li > *"))
    == ["Bar 2: G7 → C", "no opening chord fits", "repeat 1 bar", "stretch 1 bar"]
  for label in ["Let the toddler press", "Play", "Water"] { tab.click(label) }
  expect handed_back(tab) == "Handed back: no chord fits"
  tab.click("Story")
  expect handed_back(tab) == "" and bars_in(tab, ".token-story > .bar") == "7"
  expect chords_in(tab, ".detour > .bar") == "G7"
  tab.click("Story")
  expect handed_back(tab) == "Handed back: every way is used" and hand(tab) == [1, 1, 0]
}

test "only the night is made bar by bar" {
  set_time_limit(120s)
  tab = handed_over()
  for label in ["Play", "Listen", "Remove the detours", "Play", "Let the toddler press", "Play"] {
    tab.click(label)
  }

  expect Speaker.play.calls.map(it => it.args.delivery)
    == [:bar_by_bar(bar_time.ms()), :whole, :whole, :whole]
}
