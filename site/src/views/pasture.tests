import test_tabs { css, open_tab }
import ./helpers { drawn_in_each, in_hammocks }

with test_tabs

test "each day, every pet has a birthday, until they're all 6174" {
  tab = open_tab("/")
  expect tab.texts(css(".pet .tiles")) == ["1233", "9457", "0748"]
  tab.click("Next day")
  expect tab.texts(css(".sun")) == ["Day 2"]
  expect tab.texts(css(".pet .tiles")) == ["2088", "5175", "8262"]
  expect tab.texts(css(".last-night"))
    == ["3321 − 1233 = 2088", "9754 − 4579 = 5175", "8740 − 0478 = 8262"]
  for _ in 0..6 { tab.click("Next day") }
  expect tab.texts(css(".pet .tiles")) == ["6174", "6174", "6174"]
  expect tab.count(css(".pet .part-head.digit-6")) == 3
}

test "a resting pet is its usual picture in a hammock, with no bowl" {
  tab = open_tab("/")
  expect tab.texts(css(".free-hammocks")) == ["2 hammocks free"]
  expect tab.count(css(".free-hammocks .hammock")) == 2
  for step in ["Bean, 0748", "Rest"] { tab.click(step) }
  expect tab.texts(css(".free-hammocks")) == ["1 hammock free"]
  expect tab.count(css(".free-hammocks .hammock")) == 1
  expect in_hammocks(tab) == ["Bean"]
    and tab.texts(css(".pet:has(.bowl) strong")) == ["Pip", "Momo"]
  expect drawn_in_each(tab, ".pets > li") == ["1233", "9457", "0748"]
  expect tab.attribute("Bean, 0748", "aria-description") == "Resting in a hammock"
}

test "a third pet is told why it can't rest, resting pets can be parents, and a goodbye makes room" {
  tab = open_tab("/")
  for step in ["Rest", "Momo, 9457", "Rest", "Bean, 0748", "Rest"] { tab.click(step) }
  expect tab.is_visible("Both hammocks are taken. Get a pet up to make room.")
  expect tab.texts(css(".free-hammocks")) == ["No hammocks free"]
  for step in ["Pip, 1233", "Make a baby", "Parent Momo", "Baby 1257"] { tab.click(step) }
  expect in_hammocks(tab) == ["Pip", "Momo"]
  expect tab.count(css("[aria-label='Ziggy, 1257'] .bowl .food-cake")) == 1
  for step in ["Momo, 9457", "Say goodbye", "Wave goodbye", "Bean, 0748", "Rest"] {
    tab.click(step)
  }

  expect in_hammocks(tab) == ["Pip", "Bean"]
}

test "the welcome is only there on the first day" {
  tab = open_tab("/")
  expect tab.count(css(".welcome")) == 1
  tab.click("Next day")
  expect tab.count(css(".welcome")) == 0
}
