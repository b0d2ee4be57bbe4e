import test_tabs { css, open_tab }

with test_tabs

test "the first visitor says how to grant their wish, and pays with a new food" {
  tab = open_tab("/")
  expect tab.texts(css(".gate h2")) == ["Ada would love to meet 1234"]
  expect tab.is_visible("Give Pip a Plus-one berry, and then press Next day.")
  tab.click("Plus-one berry")
  expect tab.is_visible("Pip has the right dinner. Now press Next day.")
  tab.click("Next day")
  expect tab.texts(css(".gate h2")) == ["You made 1234!"]
  expect tab.count(css(".dish")) == 4
  tab.click("Take 3 Roly-polies")
  expect tab.attribute("Roly-poly", "aria-description") == "first digit goes last, 3 left"
  expect tab.has_text(css(".gate h2"), "Srinivasa would love to meet")
}

test "later hints have to be asked for" {
  tab = open_tab("/")
  for step in ["Plus-one berry", "Next day", "Take 3 Roly-polies"] { tab.click(step) }
  expect tab.texts(css(".advice")) == ["It can be done in 1 step."]
  tab.click("Hint")
  expect tab.has_text(css(".advice"), "and then press Next day.")
  tab.click("Another wish")
  expect tab.has_text(css(".advice"), "It can be done in 1 step")
}

test "a visitor says so when the player has wandered too far" {
  tab = open_tab("/")
  for _ in 0..7 { tab.click("Next day") }
  expect tab.has_text(css(".advice"), "I can't see a short way there any more.")
  tab.click("Another wish")

  // Every pet is 6174 by now, so these are what a berry, a melon and a cherry can make.
  expect tab.texts(css(".gate .tiles"))[0] is "6175" | "4716" | "2348"
  expect tab.has_text(css(".advice"), "Give Pip a")
}
