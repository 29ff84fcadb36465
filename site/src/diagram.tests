// These tests have the browser's own layout.
import test_tabs { BoundingBox, BrowserTab, becomes_true, css, open_tab, wait }
import ./page_helpers { FakeSpeaker, bars_in, lit_bar, lit_bars }
import ./speaker { Speaker }

with test_tabs, Speaker = FakeSpeaker {}

fn on_a_phone(link: Str) -> BrowserTab {
  tab = open_tab(link)
  tab.set_reduced_motion(true)
  tab.resize(390, 800)
  tab
}

fn is_on_screen(tab: BrowserTab, target: Str) -> Bool {
  box = tab.bounding_box(target)
  box.x >= 0.0 and box.x + box.width <= 390.0 and box.y >= 0.0 and box.y + box.height <= 800.0
}

fn expect_hint(tab: BrowserTab, hints: [Text]) {
  expect becomes_true(1s, () => tab.texts(css(".to-bedtime")) == hints)
}

test "a phone shows the picture, Play, three large buttons and the way to bedtime, all at once" {
  set_time_limit(120s)
  tab = on_a_phone(each("/", "/#F:AF,G:DB,C:C-~4~4~4~22~120"))
  tab.click("Let the toddler press")
  expect_hint(tab, ["Bedtime: bar 22"])
  expect is_on_screen(tab, css(".nursery")) and is_on_screen(tab, "Play")
  expect is_on_screen(tab, "Bedtime: bar 22") and not tab.overflows_horizontally(css("html"))
  for token in ["water", "story", "bear"] {
    button = css(".ask.token-{token}")
    expect is_on_screen(tab, button) and not tab.overflows_horizontally(button)
    expect tab.bounding_box(button).width >= 64.0 and tab.bounding_box(button).height >= 64.0
  }
}

test "the way to bedtime scrolls to the last bar, which stays a while as the music goes on" {
  set_time_limit(120s)
  tab = on_a_phone("/")
  if each(true, false) { tab.click("Let the toddler press") }
  expect_hint(tab, ["Bedtime: bar 22"])
  tab.click("Play")
  expect not is_on_screen(tab, css("#bar-21"))
  tab.click("Bedtime: bar 22")
  wait(2s)
  expect_hint(tab, [])
  expect is_on_screen(tab, css("#bar-21")) and lit_bars(tab) == [2]
  expect Speaker.play.calls.size == 1 and Speaker.hush.calls.is_empty()
  wait(4s)
  expect is_on_screen(tab, css(lit_bar))
  expect_hint(tab, ["Bedtime: bar 22"])
}

test "the way to bedtime shows only while the last bar is out of sight" {
  set_time_limit(120s)
  tab = on_a_phone("/")
  expect_hint(tab, ["Bedtime: bar 22"])
  tab.click("Remove the detours")
  expect_hint(tab, [])
  tab.click("Remove the detours")
  expect_hint(tab, ["Bedtime: bar 22"])
  tab.resize(1280, 800)
  expect_hint(tab, [])
  tab.type("Bedtime", "80")
  expect_hint(tab, ["Bedtime: bar 80"])
  tab.click("Let the toddler press")
  tab.click("Bedtime: bar 80")
  expect_hint(tab, [])
}

test "the way to bedtime goes by the bar that's last now, and not by one that was" {
  set_time_limit(120s)
  tab = on_a_phone("/")
  tab.click("Let the toddler press")
  tab.type("Bedtime", "40")
  tab.click("Take a bear token")
  tab.click(css("#bar-21"))
  expect is_on_screen(tab, css("#bar-21"))
  wait(1s)
  expect_hint(tab, ["Bedtime: bar 40"])
  tab.click("Bedtime: bar 40")
  expect_hint(tab, [])
}

// A title hides whatever lies outside it, so each of its parts has to be all inside or all below.
fn expect_whole_titles(tab: BrowserTab) {
  for part in ["svg", "b", "span"].filter(it => tab.count(css(".title > {it}")) > 0) {
    titles = tab.bounding_boxes(css(".title:has(> {part})"))
    for at, box in tab.bounding_boxes(css(".title > {part}")) {
      expect holds(titles[at], box) or (part != "svg" and not titles[at].overlaps(box))
    }
  }

  if tab.bounding_boxes(css(".lullaby > .title > b")) is [name, last_chord] {
    expect not name.overlaps(last_chord)
  }
}

fn holds(outer: BoundingBox, inner: BoundingBox) -> Bool {
  inner.x >= outer.x
    and inner.x + inner.width <= outer.x + outer.width
    and inner.y >= outer.y
    and inner.y + inner.height <= outer.y + outer.height
}

fn shows_name(tab: BrowserTab, box: Str) -> Bool {
  title = "{box} > .title:first-child"
  holds(tab.bounding_boxes(css(title))[0], tab.bounding_boxes(css("{title} > b"))[0])
}

test "no name is cut short in a crowded diagram, and those that have room are shown" {
  set_time_limit(120s)
  tab = on_a_phone("/")
  tab.resize(each(1280, 390), 800)
  tab.type("Bedtime", "50")
  expect_whole_titles(tab)
  for box in [".rocking", ".verse", ".lullaby", ".box.token-bear"] { expect shows_name(tab, box) }
  expect_hint(tab, ["Bedtime: bar 50"])
  hint = tab.bounding_box("Bedtime: bar 50")
  expect not tab.bounding_boxes(css(".title > b")).any(name => name.overlaps(hint))
}

// It has one bar of rocking, and verses of two.
test "a box that's too narrow for its name shows just its icon" {
  set_time_limit(120s)
  tab = on_a_phone("/#G:D-,C:C-~0~1~1~80~100")
  tab.resize(each(1280, 390), 800)
  expect_whole_titles(tab)
  expect not shows_name(tab, ".rocking") and not shows_name(tab, "[aria-label='Verse 37']")
}

test "no name is cut short in a night that the toddler has pressed" {
  set_time_limit(120s)
  tab = on_a_phone("/")
  tab.resize(each(1280, 390), 800)
  tab.click("Let the toddler press")
  for (bar, name) in [(8, "Water"), (11, "Bear"), (18, "Story")] {
    tab.click(css("#bar-{bar}"))
    tab.click(name)
  }

  expect bars_in(tab, ".waiting .bar") == "8-9 12 15-19 21"
  expect_whole_titles(tab)
}
