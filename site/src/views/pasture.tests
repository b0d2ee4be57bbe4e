import test_tabs { css, open_tab }

with test_tabs

test "each day, every pet has a birthday, until they're all 6174" {
  tab = open_tab("/")
  expect tab.texts(css(".pet .tiles")) == ["1233", "9457", "0748"]
  tab.click("Next day")
  expect tab.texts(css(".sun")) == ["Day 2"]
  expect tab.texts(css(".pet .tiles")) == ["2088", "5175", "8262"]
  expect tab.texts(css(".last-night"))
    == ["3321 − 1233 = 2088", "9754 − 4579 = 5175", "8740 − 0478 = 8262"]
  for _ in 0..6 { tab.click("Next day") }
  expect tab.texts(css(".pet .tiles")) == ["6174", "6174", "6174"]
  expect tab.count(css(".pet .part-head.digit-6")) == 3
}

test "undo takes back a day, and the game outlasts a reload" {
  tab = open_tab("/")
  expect tab.is_disabled("Undo")
  tab.click("Next day")
  tab.click("Next day")
  tab.click("Undo")
  tab.reload()
  expect tab.texts(css(".sun")) == ["Day 2"]
  expect tab.texts(css(".pet .tiles")) == ["2088", "5175", "8262"]
}

test "two tabs play one game, and neither can undo the other's move" {
  (first, second) = (open_tab("/"), open_tab("/"))
  first.click("Next day")
  second.click("Next day")
  expect first.texts(css(".sun")) == ["Day 3"]
  expect first.is_disabled("Undo") and not second.is_disabled("Undo")
}

test "a damaged save starts a new game" {
  tab = open_tab("/")
  tab.store(:local, "menagerie", `{"day":4,"meadow":{"pets":[]}}`)
  tab.reload()
  tab.click("Next day")
  expect tab.texts(css(".sun")) == ["Day 2"]
}
