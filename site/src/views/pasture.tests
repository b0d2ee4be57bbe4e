import test_tabs { css, open_tab }
import ./helpers { drawn_in_each, in_hammocks }

with test_tabs

test "each day, every pet has a birthday, until they're all 6174" {
  tab = open_tab("/")
  expect tab.texts(css(".pet .tiles")) == ["1233", "9457", "0748"]
  tab.click("Next day")
  expect tab.texts(css(".sun")) == ["Day 2"]
  expect tab.texts(css(".pet .tiles")) == ["2088", "5175", "8262"]
  expect tab.texts(css(".last-night"))
    == ["3321 − 1233 = 2088", "9754 − 4579 = 5175", "8740 − 0478 = 8262"]
  for _ in 0..6 { tab.click("Next day") }
  expect tab.texts(css(".pet .tiles")) == ["6174", "6174", "6174"]
  expect tab.count(css(".pet .part-head.digit-6")) == 3
}

test "the sum under each pet is the one that it did last night, whatever is in its bowl now" {
  tab = open_tab("/")
  expect tab.texts(css(".last-night")) == ["Just hatched", "Just hatched", "Just hatched"]
  for step in ["Plus-one berry", "Momo, 9457", "Mirror melon", "Next day", "Double cherry"] {
    tab.click(step)
  }

  expect tab.texts(css(".last-night"))
    == ["1233 + 0001 = 1234", "9457 backward is 7549", "8740 − 0478 = 8262"]
  tab.click("Next day")
  expect tab.texts(css(".last-night span"))
    == ["4321 − 1234 = 3087", "7549 × 2 = 15098", "15098 − 10000 = 5098", "8622 − 2268 = 6354"]
}

test "each pet is drawn from its own digits, and redrawn when they change" {
  tab = open_tab("/")
  expect drawn_in_each(tab, ".pets > li") == ["1233", "9457", "0748"]
  for step in ["Momo, 9457", "Mirror melon"] { tab.click(step) }
  expect drawn_in_each(tab, ".pets > li") == ["1233", "9457", "0748"]
  tab.click("Next day")
  expect drawn_in_each(tab, ".pets > li") == ["2088", "7549", "8262"]
  tab.click("Undo")
  expect drawn_in_each(tab, ".pets > li") == ["1233", "9457", "0748"]
}

test "a tile has its digit's color, and the tiles are read out with their zeros" {
  tab = open_tab("/")
  tiles = ".pets > li:nth-child(3) .tiles"
  expect tab.attribute(css(tiles), "aria-label") == "0748"
  for digit in [0, 7, 4, 8] {
    expect tab.texts(css("{tiles} .digit-{digit}")) == ["{digit}"]
  }
}

test "a resting pet is its usual picture in a hammock, with no bowl" {
  tab = open_tab("/")
  expect tab.texts(css(".free-hammocks")) == ["2 hammocks free"]
  expect tab.count(css(".free-hammocks .hammock")) == 2
  for step in ["Bean, 0748", "Rest"] { tab.click(step) }
  expect tab.texts(css(".free-hammocks")) == ["1 hammock free"]
  expect tab.count(css(".free-hammocks .hammock")) == 1
  expect in_hammocks(tab) == ["Bean"]
    and tab.texts(css(".pet:has(.bowl) strong")) == ["Pip", "Momo"]
  expect drawn_in_each(tab, ".pets > li") == ["1233", "9457", "0748"]
  expect tab.attribute("Bean, 0748", "aria-description") == "Resting in a hammock"
}

test "a third pet is told why it can't rest, resting pets can be parents, and a goodbye makes room" {
  tab = open_tab("/")
  for step in ["Rest", "Momo, 9457", "Rest", "Bean, 0748", "Rest"] { tab.click(step) }
  expect tab.is_visible("Both hammocks are taken. Get a pet up to make room.")
  expect tab.texts(css(".free-hammocks")) == ["No hammocks free"]
  for step in ["Pip, 1233", "Make a baby", "Parent Momo", "Baby 1257"] { tab.click(step) }
  expect in_hammocks(tab) == ["Pip", "Momo"]
  expect tab.count(css("[aria-label='Ziggy, 1257'] .bowl .food-cake")) == 1
  for step in ["Momo, 9457", "Say goodbye", "Wave goodbye", "Bean, 0748", "Rest"] {
    tab.click(step)
  }

  expect in_hammocks(tab) == ["Pip", "Bean"]
}

test "there's one egg a day, and no more pets once the meadow is full" {
  tab = open_tab("/")
  tab.double_click("Hatch an egg")
  expect tab.count(css(".pet")) == 4
  expect tab.is_visible("Today's egg has hatched. There will be another tomorrow.")
  for _ in 0..3 {
    tab.click("Next day")
    tab.click("Hatch an egg")
  }

  expect tab.count(css(".pet")) == 6
  expect tab.has_text(css(".toasts"), "The meadow is full.")
  for step in ["Make a baby", "Parent Bean"] { tab.click(step) }
  expect tab.texts(css(".cradle")) == ["The meadow is full. Say goodbye to a pet to make room."]
}

test "an egg that's refused for lack of room can still hatch that day, after a goodbye" {
  tab = open_tab("/")
  for baby in ["1257", "9433", "1437"] {
    for step in ["Pip, 1233", "Make a baby", "Parent Momo", "Baby {baby}"] { tab.click(step) }
  }

  tab.click("Hatch an egg")
  expect tab.is_visible("The meadow is full. Say goodbye to a pet to make room.")
  expect tab.texts(css(".pet .tiles")) == ["1233", "9457", "0748", "1257", "9433", "1437"]
  for step in ["Bean, 0748", "Say goodbye", "Wave goodbye", "Hatch an egg"] { tab.click(step) }
  expect tab.texts(css(".sun")) == ["Day 1"]
  expect tab.texts(css(".pet strong")) == ["Pip", "Momo", "Ziggy", "Tofu", "Nori", "Fig"]
  expect tab.texts(css(".pet[aria-pressed=true] strong, .care h2")) == ["Fig", "Fig"]
  tab.click("Life story")
  expect tab.texts(css(".story strong, .story small, dialog p"))
    == ["Hatched", "From a wild egg", "That's all so far. Press Next day to see what happens."]
}

test "wild eggs aren't all alike" {
  tab = open_tab("/")
  var hatched = Set<Text>()
  for _ in 0..3 {
    tab.click("Hatch an egg")
    hatched.add(tab.texts(css(".care .number"))[0])
    tab.click("Next day")
  }

  expect hatched.size == 3
  expect hatched.any(form => not form.starts_with("0"))
}

test "the welcome is only there on the first day" {
  tab = open_tab("/")
  expect tab.count(css(".welcome")) == 1
  tab.click("Next day")
  expect tab.count(css(".welcome")) == 0
}
