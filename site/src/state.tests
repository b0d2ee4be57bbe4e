import test_tabs { BrowserTab, css, open_tab }

with test_tabs

// A tab that made one move, and was then frozen while another tab played on to day 6.
fn tab_left_behind() -> BrowserTab {
  other = open_tab("/", browser: "other")
  for _ in 0..5 { other.click("Next day") }
  tab = open_tab("/")
  tab.click("Next day")
  tab.store(:local, "menagerie", other.stored(:local, "menagerie"), is_heard: false)
  expect tab.texts(css(".sun")) == ["Day 2"]
  tab
}

test "undo doesn't erase moves that this tab never heard about" {
  tab = tab_left_behind()
  tab.click("Undo")
  expect tab.texts(css(".sun")) == ["Day 6"] and tab.is_disabled("Undo")
  tab.reload()
  expect tab.texts(css(".sun")) == ["Day 6"]
}

test "a move in a tab that was left behind carries on from the latest game" {
  tab = tab_left_behind()
  tab.click("Next day")
  expect tab.texts(css(".sun")) == ["Day 7"]
  tab.click("Undo")
  expect tab.texts(css(".sun")) == ["Day 6"] and tab.is_disabled("Undo")
}

test "undoing Start again brings back the latest game, even in a tab that was left behind" {
  tab = tab_left_behind()
  for step in ["How to play", "Start again", "Clear it all"] { tab.click(step) }
  expect tab.texts(css(".sun")) == ["Day 1"]
  tab.click("Undo")
  expect tab.texts(css(".sun")) == ["Day 6"] and tab.is_disabled("Undo")
}
