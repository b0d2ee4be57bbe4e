import test_tabs { css, open_tab }
import ./helpers { drawn_in, grant_first_wish, open_with_pets, take_first_gift }

with test_tabs

test "a new album is empty, and has clues" {
  tab = open_tab("/")
  tab.click("Album")
  expect tab.texts(css(".tally dd")) == ["0 of 30", "3 of 10,000", "0"]
  expect tab.count(css(".earned")) == 0
  expect tab.texts(css("#sticker-mirror small")) == ["90 in 10,000"]
  expect tab.attribute(css("#sticker-taxi svg"), "aria-label") == "The shadow of 1729"
  expect drawn_in(tab, "#sticker-taxi") == "1729"
}

test "a rare form earns its sticker, which stays when the pet changes or leaves" {
  tab = open_tab("/")
  grant_first_wish(tab)

  // Pip is 1234, Momo is 5175 and Bean is 8262.
  expect tab.is_visible("New stickers: Upstairs, Odd squad, Even Stevens!")
  take_first_gift(tab)
  for step in ["Mirror melon", "Next day"] { tab.click(step) }
  expect tab.is_visible("New sticker: Downstairs!")
  for step in ["Say goodbye", "Wave goodbye", "Album"] { tab.click(step) }
  expect tab.texts(css(".earned h3")) == ["Upstairs", "Downstairs", "Odd squad", "Even Stevens"]
  expect tab.texts(css(".earned .tiles")) == ["1234", "4321", "5175", "8262"]
  expect drawn_in(tab, "#sticker-upstairs") == "1234"
  expect drawn_in(tab, "#sticker-all_odd") == "5175"
  expect tab.texts(css(".tally dd")) == ["4 of 30", "9 of 10,000", "1"]
  expect tab.texts(css(".leaf header strong")) == ["4 of 10", "0 of 10", "0 of 10"]
}

test "breeding four of a kind escapes 6174" {
  tab = open_tab("/")

  // Doubled, 9433 is 8866, and Pip's birthday makes 2088.
  for step in ["Make a baby", "Parent Momo", "Baby 9433", "Double cherry", "Next day"] {
    tab.click(step)
  }

  for step in ["Make a baby", "Parent Pip", "Baby 8888"] { tab.click(step) }
  expect tab.is_visible("New sticker: All eights!")
  for _ in 0..8 { tab.click("Next day") }
  expect tab.texts(css(".pet .tiles")) == ["6174", "6174", "6174", "6174", "0000"]
  expect tab.is_visible("8 days old, and fast asleep")
  tab.click("Album")
  expect tab.texts(css(".leaf-escapes .earned h3")) == ["Fast asleep", "All eights"]
}

test "the album is only finished with its last sticker" {
  met: List<Text> = [
    "2552", "3388", "1717", "3456", "8765", "0001", "1000", "6174", "4716", "1089", "1729", "0000",
    "1111", "2222", "3333", "4444", "5555", "6666", "7777", "8888", "9999",
  ]
  tab = open_with_pets(["3140"], also_met: met)
  tab.click("Album")
  expect tab.texts(css(".tally dd"))[0] == "29 of 30" and tab.count(css(".finished")) == 0
  for step in ["Meadow", "Plus-one berry", "Next day", "Album"] { tab.click(step) }
  expect tab.texts(css(".tally dd"))[0] == "30 of 30" and tab.count(css(".finished")) == 1
}
