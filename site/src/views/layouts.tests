// What fits in a window. A check belongs here if it can compare boxes, at the usual font size. If
// it has to ask what's on top at a point, or change the font size, it belongs in test/in_view.py.
// The map's size goes with its zooming and swiping, in map.tests.
import test_tabs { BrowserTab, css, open_tab, wait }
import ../rules/game { first_meadow }
import ../rules/meal { Meal }
import ./helpers { ask_for, open_with_pets, open_with_wish, pet_named }

with test_tabs

const sheet: Str = embed "../../layouts.css"

test "the code and the stylesheets agree on when the dinners are below the meadow" {
  expect sheet.contains("@custom-variant stacked (@media {stacked});")
}

test "every screen fits across a phone and a tablet, with Next day in reach" {
  set_time_limit(120s)
  tab = open_tab("/")
  tab.resize(each(320, 360, 900), 700)
  for step in ["Hatch an egg", "Next day", "Hatch an egg", "Double cherry", "Next day"] {
    tab.click(step)
  }

  button = tab.bounding_box("Next day")
  expect button.y + button.height <= 700.0
    and not tab.overflows_horizontally(css(".pasture footer"))
  (left, right) =
    (tab.bounding_box(css("li:nth-child(1) .spot")), tab.bounding_box(css("li:nth-child(2) .spot")))
  expect left.x + left.width <= right.x + 1.0
  wait(10s)
  for title in ["Album", "Map", "Guide", "Meadow"] {
    tab.click(title)
    expect not tab.overflows_horizontally(css("html, [role=tablist]"))
  }
}

test "no digit of any food's working is covered or cut off, however wide the window is" {
  set_time_limit(120s)

  // This form has a fifth digit when it's doubled or grown, and a remainder when it's halved.
  tab = open_with_pets(List.filled(5, "9457"))
  names = tab.texts(css(".pet strong"))

  // These are the narrowest that each layout gets.
  tab.resize(each(320, 360, 601, 701, 861, 1101), 700)
  for at, meal in Meal.all {
    tab.click(pet_named(names[at % 5]))
    tab.click(meal.title)
    wait(1s)
    (board, card) = (tab.bounding_box(css(".blackboard")), tab.bounding_box(css(".tomorrow")))
    for chalk in tab.bounding_boxes(css(".shuffle > *, .column, .note")) {
      expect not chalk.overlaps(card)
      expect board.x <= chalk.x and chalk.x + chalk.width <= board.x + board.width
      expect board.y <= chalk.y and chalk.y + chalk.height <= board.y + board.height
    }
  }

  tab.click("Next day")
  wait(10s)
  expect not tab.overflows_horizontally(css(".pets > li, .last-night span"))
  tab.click("Life story")
  expect not tab.overflows_horizontally(css("dialog, .story .sum"))
  for step in ["Close", "Make a baby", "Parent Pip"] { tab.click(step) }
  wait(1s)
  expect not tab.overflows_horizontally(css("dialog, .cards button"))
}

test "a birthday's shuffles are large, and tomorrow's card keeps clear of the frame" {
  set_time_limit(120s)
  tab = open_tab("/")
  tab.resize(each(390, 1280), 800)
  tab.click("Next day")
  wait(1s)
  expect tab.bounding_boxes(css(".shuffle .tiles")).count(tiles => tiles.height >= 26.0) == 4
  for step in ["Birthday cake", "Mirror melon", "Double cherry", "Rest"] {
    tab.click(step)
    (board, card) = (tab.bounding_box(css(".blackboard")), tab.bounding_box(css(".tomorrow")))

    // The frame is 5 pixels of these 15.
    expect card.x + card.width + 15.0 <= board.x + board.width
    expect board.y + 15.0 <= card.y and card.y + card.height + 15.0 <= board.y + board.height
  }
}

test "the seven stickers that 0001 earns all fit in the bubble, clear of the sun" {
  set_time_limit(120s)
  tab = open_with_wish(first_meadow(), "0001")
  expect tab.texts(css(".earns"))
    == ["Earns 7 stickers: Triplets, Teeny tiny, Square, Cube, Triangle, Doubler, Fibonacci"]
  for width in [320, 601, 861, 1101] {
    tab.resize(width, 700)
    wait(1s)
    expect not tab.overflows_horizontally(css("html, .words, .earns"))
    expect not tab.bounding_box(css(".bubble")).overlaps(tab.bounding_box(css(".sun")))
  }
}

test "on a phone, tapping any of six pets brings its dinners and Rest into view" {
  set_time_limit(120s)
  tab = open_with_pets(List.filled(6, "9457"))
  tab.resize(390, 800)
  if each(false, true) { tab.click("Next day") }
  for name in ["Pip", "Momo", "Bean", "Ziggy", "Tofu", "Nori"] {
    // This is at the top of the page.
    tab.click("Meadow")
    expect tab.bounding_box("Rest").y > 800.0
    tab.click(pet_named(name))
    wait(1s)
    toolbar = tab.bounding_box(css(".pasture footer"))
    boxes = tab.bounding_boxes(css(".care h2, .dish")) + [tab.bounding_box("Rest")]
    expect boxes.count(box => box.y >= 0.0 and box.y + box.height <= toolbar.y) == 10
  }
}

fn open_with_six_pets() -> BrowserTab {
  tab = open_tab("/")
  for step in [
    "Hatch an egg", "Pip, 1233", "Make a baby", "Parent Momo", "Baby 1257", "Pip, 1233",
    "Make a baby", "Parent Bean", "Baby 0238",
  ] {
    tab.click(step)
  }

  tab
}

test "a small window with six pets keeps its top row, its sun and its buttons tidy" {
  set_time_limit(120s)
  tab = open_with_six_pets()
  if each(false, true) { tab.click("Next day") }
  for width in [860, 861, 870, 940, 1024, 1025, 1100] {
    tab.resize(width, 700)
    wait(1s)
    (title, help) = (tab.bounding_box(css("h1")), tab.bounding_box("How to play"))
    expect help.y < title.y + title.height
    bubble = tab.bounding_box(css(".bubble"))
    expect not bubble.overlaps(tab.bounding_box(css(".sun"))) and bubble.width > 2.0 * bubble.height
    buttons = tab.bounding_boxes(css(".pasture footer button"))
    expect buttons.size == 4 and buttons.all(button => button.y == buttons[0].y)
    expect not tab.overflows_horizontally(css("html, .pasture footer"))

    // At 860 the dinners are below the meadow, and the pets scroll behind a bar of buttons.
    if width > 860 {
      toolbar = tab.bounding_box(css(".pasture footer"))
      expect tab.bounding_boxes(css(".pet")).count(pet => pet.y + pet.height <= toolbar.y) == 6
    }
  }
}

// How many of these elements are wholly in the window, and above the meadow's buttons.
fn count_above_buttons(tab: BrowserTab, selector: Str) -> Int {
  toolbar = tab.bounding_box(css(".pasture footer"))
  tab.bounding_boxes(css(selector)).count(box => box.y >= 0.0 and box.y + box.height <= toolbar.y)
}

test "a laptop shows six pets with their numbers and sums, and the buttons, with no scrolling" {
  set_time_limit(120s)
  tab = open_with_six_pets()
  ask_for(tab, "Magic trick")
  tab.click("Next day")
  expect tab.texts(css(".last-night span"))[0] == "3321 − 1233 = 2088"
  for (across, down) in [(1366, 650), (1280, 700)] {
    tab.resize(across, down)
    wait(1s)
    expect tab.bounding_box(css("html")).y == 0.0
    expect count_above_buttons(tab, ".pet .creature, .pet .tiles, .last-night span") == 18
    buttons = tab.bounding_boxes(css(".pasture footer button"))
    expect buttons.count(button => button.y + button.height <= F64(down)) == 4
  }
}

test "in a smaller window the buttons are in one row, and the last sums scroll clear of them" {
  set_time_limit(120s)
  tab = open_with_six_pets()
  ask_for(tab, "Magic trick")
  tab.click("Next day")
  (across, down) = each((1110, 800), (870, 700))
  tab.resize(across, down)
  wait(1s)
  buttons = tab.bounding_boxes(css(".pasture footer button"))
  expect buttons.count(button => button.y == buttons[0].y) == 4
  tab.scroll_by(css(".sun"), 0.0, 1000.0)
  wait(1s)
  expect count_above_buttons(tab, ".pet .tiles, .last-night span") == 12
}
