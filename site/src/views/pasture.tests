import test_tabs { BrowserTab, css, open_tab }
import ./helpers { drawn_in_each }

with test_tabs

test "each day, every pet has a birthday, until they're all 6174" {
  tab = open_tab("/")
  expect tab.texts(css(".pet .tiles")) == ["1233", "9457", "0748"]
  tab.click("Next day")
  expect tab.texts(css(".sun")) == ["Day 2"]
  expect tab.texts(css(".pet .tiles")) == ["2088", "5175", "8262"]
  expect tab.texts(css(".last-night"))
    == ["3321 − 1233 = 2088", "9754 − 4579 = 5175", "8740 − 0478 = 8262"]
  for _ in 0..6 { tab.click("Next day") }
  expect tab.texts(css(".pet .tiles")) == ["6174", "6174", "6174"]
  expect tab.count(css(".pet .part-head.digit-6")) == 3
}

test "the sum under each pet is the one that it did last night, whatever is in its bowl now" {
  tab = open_tab("/")
  expect tab.texts(css(".last-night")) == ["Just hatched", "Just hatched", "Just hatched"]
  for step in ["Plus-one berry", "Momo, 9457", "Mirror melon", "Next day", "Double cherry"] {
    tab.click(step)
  }

  expect tab.texts(css(".last-night"))
    == ["1233 + 0001 = 1234", "9457 backward is 7549", "8740 − 0478 = 8262"]
  tab.click("Next day")
  expect tab.texts(css(".last-night span"))
    == ["4321 − 1234 = 3087", "7549 × 2 = 15098", "15098 − 10000 = 5098", "8622 − 2268 = 6354"]
}

test "each pet is drawn from its own digits, and redrawn when they change" {
  tab = open_tab("/")
  expect drawn_in_each(tab, ".pets > li") == ["1233", "9457", "0748"]
  for step in ["Momo, 9457", "Mirror melon"] { tab.click(step) }
  expect drawn_in_each(tab, ".pets > li") == ["1233", "9457", "0748"]
  tab.click("Next day")
  expect drawn_in_each(tab, ".pets > li") == ["2088", "7549", "8262"]
  tab.click("Undo")
  expect drawn_in_each(tab, ".pets > li") == ["1233", "9457", "0748"]
}

test "a tile has its digit's color, and the tiles are read out with their zeros" {
  tab = open_tab("/")
  tiles = ".pets > li:nth-child(3) .tiles"
  expect tab.attribute(css(tiles), "aria-label") == "0748"
  for digit in [0, 7, 4, 8] {
    expect tab.texts(css("{tiles} .digit-{digit}")) == ["{digit}"]
  }
}

test "undo takes back a day, and the game outlasts a reload" {
  tab = open_tab("/")
  expect tab.is_disabled("Undo")
  tab.click("Next day")
  tab.click("Next day")
  tab.click("Undo")
  tab.reload()
  expect tab.texts(css(".sun")) == ["Day 2"]
  expect tab.texts(css(".pet .tiles")) == ["2088", "5175", "8262"]
}

test "two tabs play one game, and neither can undo the other's move" {
  (first, second) = (open_tab("/"), open_tab("/"))
  first.click("Next day")
  second.click("Next day")
  expect first.texts(css(".sun")) == ["Day 3"]
  expect first.is_disabled("Undo") and not second.is_disabled("Undo")
}

test "a damaged save starts a new game" {
  tab = open_tab("/")
  tab.store(:unsent, "menagerie", `{"day":4,"meadow":{"pets":[]}}`)
  tab.reload()
  tab.click("Next day")
  expect tab.texts(css(".sun")) == ["Day 2"]
}

fn in_hammocks(tab: BrowserTab) -> List<Text> { tab.texts(css(".pet:has(.hammock) strong")) }

test "a resting pet is its usual picture in a hammock, with no bowl" {
  tab = open_tab("/")
  expect tab.texts(css(".free-hammocks")) == ["2 hammocks free"]
  expect tab.count(css(".free-hammocks .hammock")) == 2
  for step in ["Bean, 0748", "Rest"] { tab.click(step) }
  expect tab.texts(css(".free-hammocks")) == ["1 hammock free"]
  expect tab.count(css(".free-hammocks .hammock")) == 1
  expect in_hammocks(tab) == ["Bean"]
    and tab.texts(css(".pet:has(.bowl) strong")) == ["Pip", "Momo"]
  expect drawn_in_each(tab, ".pets > li") == ["1233", "9457", "0748"]
  expect tab.attribute("Bean, 0748", "aria-description") == "Resting in a hammock"
}

test "a third pet is told why it can't rest, resting pets can be parents, and a goodbye makes room" {
  tab = open_tab("/")
  for step in ["Rest", "Momo, 9457", "Rest", "Bean, 0748", "Rest"] { tab.click(step) }
  expect tab.is_visible("Both hammocks are taken. Get a pet up to make room.")
  expect tab.texts(css(".free-hammocks")) == ["No hammocks free"]
  for step in ["Pip, 1233", "Make a baby", "Parent Momo", "Baby 1257"] { tab.click(step) }
  expect in_hammocks(tab) == ["Pip", "Momo"]
  expect tab.count(css("[aria-label='Ziggy, 1257'] .bowl .food-cake")) == 1
  for step in ["Momo, 9457", "Say goodbye", "Wave goodbye", "Bean, 0748", "Rest"] {
    tab.click(step)
  }

  expect in_hammocks(tab) == ["Pip", "Bean"]
}

test "two tabs can't both take the last hammock" {
  (first, second) = (open_tab("/"), open_tab("/"))
  for step in ["Rest", "Momo, 9457"] { first.click(step) }
  second.click("Bean, 0748")
  for tab in [first, second] { tab.click("Rest") }
  expect in_hammocks(first) == ["Pip", "Momo"] and in_hammocks(second) == ["Pip", "Momo"]
}
