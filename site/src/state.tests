// Making moves and undoing them, in one tab. See also saving.tests and two_tabs.tests.
import test_tabs { css, open_tab }

with test_tabs

test "each kind of move is saved where a crash can't take it, and undo takes back one at a time" {
  tab = open_tab("/")
  moves: List<List<Text>> = [
    ["Plus-one berry"],
    ["Next day"],
    ["Take 3 Roly-polies"],
    ["Rest"],
    ["Get up"],
    ["Another wish"],
    ["Album", "Ask a visitor for Taxicab"],
    ["Hatch an egg"],
    ["Pip, 1234", "Make a baby", "Parent Momo", "Baby 1275"],
    ["Say goodbye", "Wave goodbye"],
    ["How to play", "Start again", "Clear it all"],
  ]

  // This gets the new game saved.
  for step in ["Next day", "Undo"] { tab.click(step) }
  var saves = List<Text?>()
  for steps in moves {
    saves.push(tab.stored(:unsent, "menagerie"))
    for step in steps { tab.click(step) }
    expect tab.stored(:unsent, "menagerie") != saves[saves.size - 1]
  }

  for save in saves.reversed() {
    tab.click("Undo")
    expect tab.stored(:unsent, "menagerie") == save
  }

  expect tab.is_disabled("Undo")
}

test "Undo goes back 100 moves, and no further" {
  set_time_limit(120s)
  tab = open_tab("/")
  for _ in 0..101 { tab.click("Next day") }
  for _ in 0..99 { tab.click("Undo") }
  expect tab.texts(css(".sun")) == ["Day 3"] and tab.is_enabled("Undo")
  tab.click("Undo")
  expect tab.texts(css(".sun")) == ["Day 2"] and tab.is_disabled("Undo")
  expect tab.texts(css(".pet .tiles")) == ["2088", "5175", "8262"]
}

test "a move that's refused, or that changes nothing, isn't a step to undo" {
  tab = open_tab("/")
  for step in ["Birthday cake", "Hatch an egg", "Hatch an egg", "Undo"] { tab.click(step) }
  expect tab.count(css(".pet")) == 3 and tab.is_disabled("Undo")
}

test "pressing a button that's refused again and again doesn't bury the meadow in notices" {
  tab = open_tab("/")
  for _ in 0..12 { tab.click("Hatch an egg") }
  expect 1 <= tab.count(css(".toast")) <= 3
}
