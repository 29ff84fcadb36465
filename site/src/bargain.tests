import test_tabs { BrowserTab, css, open_tab }
import ./page_helpers { FakeSight, chords_in, coins, reckoning }
import ./sight { Sight }

with test_tabs, Sight = FakeSight {}

test "each token that's given becomes a detour, and bedtime doesn't move" {
  tab = open_tab("/")
  expect coins(tab, "spent") == [2, 2, 1]
  expect reckoning(tab) == "8 bars of lullaby + 14 of stalling"
  tab.click("Give a bear token")
  tab.click("Take a water token")
  expect coins(tab, "spent") == [1, 2, 2]
  expect tab.count(css(".detour.token-bear")) == 2 and tab.count(css(".detour.token-water")) == 1
  expect tab.texts(css(".bar.last small")) == ["22"]
}

test "an early bedtime hands tokens back, and says when they'd all fit" {
  tab = open_tab("/")
  tab.type("Bedtime", "10")
  expect coins(tab, "spent") == [0, 2, 0] and coins(tab, "returned") == [2, 0, 1]
  expect tab.texts(css(".refused"))
    == ["2 handed back: no time for it", "1 handed back: no time for it"]
  expect chords_in(tab, ".bar") == "C F G7 G7 C Am Dm G7 G7 C"
  tab.click("Stay up until bar 16")
  expect coins(tab, "returned") == [0, 0, 0] and tab.is_visible("Bedtime is bar 16")
}

test "a token is handed back if no chord fits, or if every way has been used" {
  tab = open_tab("/#G7:D-,C:G-~1~3~1~20~100")
  expect coins(tab, "spent") == [0, 1, 1] and coins(tab, "returned") == [1, 2, 0]
  expect tab.texts(css(".refused"))
    == ["1 handed back: no chord fits", "2 handed back: every way is used"]
}

test "a new tempo leaves the bargain as it was" {
  tab = open_tab("/#G:D-,C:C-~1~1~0~9~100")
  tab.type("Tempo", "60")
  expect chords_in(tab, ".bar") == "G C G C G A♭ G G C" and coins(tab, "spent") == [1, 1, 0]
}

test "time that the tokens can't fill is sung through, until bedtime is brought forward" {
  tab = open_tab("/")
  for token in ["water", "water", "story", "story"] { tab.click("Take a {token} token") }
  expect tab.is_disabled("Take a water token")
  expect reckoning(tab) == "8 bars of lullaby + 6 of stalling + 8 of verses"
  expect tab.count(css(".verse .bar")) == 8 and tab.texts(css(".bar.last small")) == ["22"]
  tab.click("Go to bed at bar 14")
  expect tab.count(css(".rocking, .verse")) == 0 and tab.texts(css(".bar.last small")) == ["14"]
}

test "the sum counts the verses, and only the rocking is to spare" {
  (bedtime, spare) = each(
    ("30", "7 to spare, for rocking first"),
    ("31", "8 of verses"),
    ("50", "24 of verses + 3 to spare, for rocking first"),
  )

  tab = open_tab("/")
  tab.type("Bedtime", bedtime)
  expect reckoning(tab) == "8 bars of lullaby + 15 of stalling + {spare}"
  expect coins(tab, "spent") == [2, 2, 1]
  tab.click("Go to bed at bar 23")
  expect reckoning(tab) == "8 bars of lullaby + 15 of stalling"
}

test "there are at most four tokens of a kind" {
  tab = open_tab("/")
  for _ in 0..2 { tab.click("Give a water token") }
  expect tab.is_disabled("Give a water token") and coins(tab, "spent") == [4, 2, 1]
}

test "when the toddler presses, the sum tells the waiting from the rocking" {
  tab = open_tab("/")
  tab.click("Let the toddler press")
  expect reckoning(tab) == "8 bars of lullaby + 14 of waiting"
  expect coins(tab, "held") == [2, 2, 1] and coins(tab, "spent") == [0, 0, 0]
  expect tab.attribute(css(".token-water .coins"), "aria-label") == "0 spent, 2 in hand"
  tab.type("Bedtime", "30")
  expect reckoning(tab) == "8 bars of lullaby + 15 of waiting + 7 to spare, for rocking first"
}
