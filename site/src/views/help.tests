import test_tabs { css, open_tab }
import ./helpers { grant_first_wish, open_with_pets, press_start_again }

with test_tabs

test "starting again is asked about first, and clears everything" {
  tab = open_tab("/")
  grant_first_wish(tab)
  for step in ["How to play", "Start again", "Cancel", "Let's play"] { tab.click(step) }
  expect tab.texts(css(".sun")) == ["Day 2"]
  press_start_again(tab)
  expect tab.count(css("dialog")) == 0
  tab.reload()
  expect tab.texts(css(".pet .tiles")) == ["1233", "9457", "0748"]
  tab.click("Album")
  expect tab.texts(css(".tally dd")) == ["0 of 30", "3 of 10,000", "0"]
}

test "How to play explains hammocks, with an example that works" {
  tab = open_with_pets(["7712", "3576"])
  tab.click("How to play")
  expect tab.has_text(
    css("dialog"),
    "stays as it is until you press Get up. There are two hammocks.",
  )
  expect tab.has_text(
    css("dialog"),
    "Rest a 7712 until an egg brings a 3577, and they can have the baby 7777!",
  )

  // A berry stands in for the lucky egg.
  for step in [
    "Let's play", "Rest", "Momo, 3576", "Plus-one berry", "Next day", "Make a baby", "Parent Pip",
    "Baby 7777",
  ] {
    tab.click(step)
  }

  expect tab.texts(css(".pet .tiles")) == ["7712", "3577", "7777"]
}

test "How to play mentions the album's buttons" {
  tab = open_tab("/")
  tab.click("How to play")
  expect tab.has_text(css("dialog"), "Press Ask a visitor under an empty space in the album.")
}
