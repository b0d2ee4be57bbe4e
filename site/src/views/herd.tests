import test_tabs { css, open_tab }
import ./helpers { drawn_in_each }

with test_tabs

test "the sum under each pet is the one that it did last night, whatever is in its bowl now" {
  tab = open_tab("/")
  expect tab.texts(css(".last-night")) == ["Just hatched", "Just hatched", "Just hatched"]
  for step in ["Plus-one berry", "Momo, 9457", "Mirror melon", "Next day", "Double cherry"] {
    tab.click(step)
  }

  expect tab.texts(css(".last-night"))
    == ["1233 + 0001 = 1234", "9457 backward is 7549", "8740 − 0478 = 8262"]
  tab.click("Next day")
  expect tab.texts(css(".last-night span"))
    == ["4321 − 1234 = 3087", "7549 × 2 = 15098", "15098 − 10000 = 5098", "8622 − 2268 = 6354"]
}

test "each pet is drawn from its own digits, and redrawn when they change" {
  tab = open_tab("/")
  expect drawn_in_each(tab, ".pets > li") == ["1233", "9457", "0748"]
  for step in ["Momo, 9457", "Mirror melon"] { tab.click(step) }
  expect drawn_in_each(tab, ".pets > li") == ["1233", "9457", "0748"]
  tab.click("Next day")
  expect drawn_in_each(tab, ".pets > li") == ["2088", "7549", "8262"]
  tab.click("Undo")
  expect drawn_in_each(tab, ".pets > li") == ["1233", "9457", "0748"]
}

test "a tile has its digit's color, and the tiles are read out with their zeros" {
  tab = open_tab("/")
  tiles = ".pets > li:nth-child(3) .tiles"
  expect tab.attribute(css(tiles), "aria-label") == "0748"
  for digit in [0, 7, 4, 8] {
    expect tab.texts(css("{tiles} .digit-{digit}")) == ["{digit}"]
  }
}
