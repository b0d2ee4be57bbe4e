// Several tabs share one game, and none of them may undo or overwrite another's play.
import json
import test_tabs { BrowserTab, css, open_tab, wait }
import ./rules/game { Game, Move }
import ./rules/meadow { forms }
import ./views/helpers { ask_for, in_hammocks, pet_named, press_start_again }

with test_tabs

test "two tabs play one game, and neither can undo the other's move" {
  (first, second) = (open_tab("/"), open_tab("/"))
  first.click("Next day")
  second.click("Next day")
  expect first.texts(css(".sun")) == ["Day 3"]
  expect first.is_disabled("Undo") and not second.is_disabled("Undo")
}

test "two tabs can't both take the last hammock" {
  (first, second) = (open_tab("/"), open_tab("/"))
  for step in ["Rest", "Momo, 9457"] { first.click(step) }
  second.click("Bean, 0748")
  for tab in [first, second] { tab.click("Rest") }
  expect in_hammocks(first) == ["Pip", "Momo"] and in_hammocks(second) == ["Pip", "Momo"]
}

test "a goodbye to a pet that left in another tab takes nobody else" {
  (first, second) = (open_tab("/"), open_tab("/"))
  for tab in [first, second] { tab.click("Say goodbye") }
  for tab in [first, second] { tab.click("Wave goodbye") }
  expect second.is_visible("The game has changed in another tab. Take a look, and try again.")
  expect second.texts(css(".pet strong")) == ["Momo", "Bean"]
}

test "a goodbye doesn't take a new pet that was given the same name while the question was open" {
  (asking, other) = (open_tab("/"), open_tab("/"))
  other.click("Hatch an egg")
  for step in [pet_named("Ziggy"), "Say goodbye"] { asking.click(step) }
  for step in ["Undo", "Pip, 1233", "Make a baby", "Parent Bean", "Baby 0238"] { other.click(step) }
  asking.click("Wave goodbye")
  expect asking.texts(css(".pet .tiles")) == ["1233", "9457", "0748", "0238"]
}

// A tab that made one move, and was then frozen while another tab played on to day 6.
fn tab_left_behind() -> BrowserTab {
  other = open_tab("/", browser: "other")
  for _ in 0..5 { other.click("Next day") }
  tab = open_tab("/")
  tab.click("Next day")
  tab.store(:unsent, "menagerie", other.stored(:unsent, "menagerie"), is_heard: false)
  expect tab.texts(css(".sun")) == ["Day 2"]
  tab
}

test "undo doesn't erase moves that this tab never heard about" {
  tab = tab_left_behind()
  tab.click("Undo")
  expect tab.texts(css(".sun")) == ["Day 6"] and tab.is_disabled("Undo")
  tab.reload()
  expect tab.texts(css(".sun")) == ["Day 6"]
}

test "a tab that was left behind shows the latest game, and then carries on from it" {
  tab = tab_left_behind()
  tab.click("Next day")
  expect tab.texts(css(".sun")) == ["Day 6"]
  tab.click("Next day")
  expect tab.texts(css(".sun")) == ["Day 7"]
  tab.click("Undo")
  expect tab.texts(css(".sun")) == ["Day 6"] and tab.is_disabled("Undo")
}

test "a tab that was left behind catches up as soon as it's looked at" {
  tab = tab_left_behind()
  tab.hide()
  tab.show()
  expect tab.texts(css(".sun")) == ["Day 6"] and tab.is_disabled("Undo")
  tab.click("Next day")
  expect tab.texts(css(".sun")) == ["Day 7"]
}

test "looking away and back loses no move and no Undo, even while nothing can be saved" {
  tab = open_tab("/")
  tab.click("Next day")
  tab.set_storage_full(each(false, true))
  tab.click("Next day")
  tab.hide()
  tab.show()
  expect tab.texts(css(".sun")) == ["Day 3"]
  for _ in 0..2 { tab.click("Undo") }
  expect tab.texts(css(".sun")) == ["Day 1"]
}

test "undoing Start again brings back the latest game, even in a tab that was left behind" {
  tab = tab_left_behind()
  press_start_again(tab)
  expect tab.texts(css(".sun")) == ["Day 1"]
  tab.click("Undo")
  expect tab.texts(css(".sun")) == ["Day 6"] and tab.is_disabled("Undo")
}

test "a tab that was left behind doesn't make a different baby from the one on the card" {
  tab = tab_left_behind()
  for step in ["Make a baby", "Parent Bean", "Baby 2062"] { tab.click(step) }
  expect tab.texts(css(".pet .tiles")) == ["6174", "8082", "6174"]
}

test "a tab that was left behind doesn't ask for a sticker, and stays in the album" {
  tab = tab_left_behind()
  latest = tab.stored(:unsent, "menagerie")
  ask_for(tab, "Contented")
  expect tab.is_visible("The game has changed in another tab. Take a look, and try again.")
  expect tab.stored(:unsent, "menagerie") == latest and tab.count(css(".album")) == 1
}

// The clicks for each kind of move. The last one makes it.
const clicks_for_moves: List<List<Text>> = [
  ["Mirror melon"],
  ["Rest"],
  ["Momo, 9457", "Rest", "Get up"],
  ["Next day"],
  ["Hatch an egg"],
  ["Make a baby", "Parent Bean", "Baby 0238"],
  ["Say goodbye", "Wave goodbye"],
  ["Another wish"],
  ["Plus-one berry", "Next day", "Take 3 Roly-polies"],
]

test "a move is only made on the game that was showing when it was chosen" {
  set_time_limit(120s)
  mine = clicks_for_moves[each(0..clicks_for_moves.size)]

  // A tab that hears of a change shows it, unless a question is in the way.
  is_heard = mine.has("Say goodbye") and each(false, true)
  tab = open_tab("/")
  for theirs in [
    some(Move.serve(0, :cherry)), :rest(2), :next_day, :hatch_egg, :say_goodbye(0), none,
  ] {
    tab.store(:unsent, "menagerie", json.encode(Game()))
    tab.press("escape")
    for step in mine[..mine.size - 1] { tab.click(step) }

    // The other tab makes a move, or else starts again and plays a day.
    var latest = json.decode<Game>(tab.stored(:unsent, "menagerie") else "")
    if theirs is none { latest = Game() }
    latest.play(theirs else :next_day, 0)

    tab.store(:unsent, "menagerie", json.encode(latest), is_heard: is_heard)
    tab.click(mine[mine.size - 1])
    expect tab.stored(:unsent, "menagerie") == json.encode(latest)
    expect tab.texts(css(".pet .tiles")) == forms(latest.meadow)
    expect tab.is_visible("The game has changed in another tab. Take a look, and try again.")
    wait(10s)
  }
}
