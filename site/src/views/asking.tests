// Ask a visitor, from the button in the album to the wish at the gate.
import test_tabs { BrowserTab, css, open_tab, wait }
import ../rules/game { game_with }
import ../rules/meadow { meadow_with }
import ../rules/meal { Meal }
import ../rules/stickers { Sticker }
import ./helpers {
  ask_for, grant_first_wish, grant_in, open_game, open_with_pets, take_first_gift, take_step,
}

with test_tabs

fn wish_in(tab: BrowserTab) -> Text { tab.texts(css(".gate .tiles"))[0] }

test "just the empty spaces have a button, and each says which sticker it's for" {
  tab = open_tab("/")
  tab.click("Album")
  expect tab.texts(css(".leaf button")) == List<Text>.filled(30, "Ask a visitor")
  for sticker in Sticker.all {
    expect tab.attribute(css("#sticker-{sticker.name} button"), "aria-label")
      == "Ask a visitor for {sticker.title}"
  }

  tab.click("Meadow")
  grant_first_wish(tab)
  tab.click("Album")
  expect tab.texts(css(".leaf li:not(:has(button)) h3"))
    == ["Upstairs", "Odd squad", "Even Stevens"]
}

test "a child asks for Downstairs, and the hints earn it in two steps" {
  tab = open_tab("/")
  ask_for(tab, "Downstairs")
  expect tab.texts(css(".gate h2")) == ["Ada would love to meet 4321"]
  expect tab.texts(css(".earns")) == ["Earns a sticker: Downstairs"]
  expect tab.attribute(css(".gift"), "aria-label") == "Gift: 3 Roly-polies"
  for _ in 0..2 { _ = take_step(tab) }
  expect tab.texts(css(".gate h2")) == ["You made 4321!"]
  tab.click("Album")
  expect tab.texts(css("#sticker-downstairs.earned .tiles")) == ["4321"]
  expect tab.count(css("#sticker-downstairs button")) == 0
}

test "a later visitor can be asked too, and the hint waits for Hint" {
  tab = open_tab("/")
  grant_first_wish(tab)
  take_first_gift(tab)
  expect tab.texts(css(".pet .tiles")) == ["1234", "5175", "8262"]
  ask_for(tab, "Triangle")
  expect tab.texts(css(".gate h2")) == ["Srinivasa would love to meet 1275"]
  tab.click("Hint")
  ask_for(tab, "Taxicab")
  expect tab.texts(css(".gate h2")) == ["Srinivasa would love to meet 1729"]
  _ = grant_in(tab, 3)
  expect tab.has_text(css(".toasts"), "Taxicab")
}

test "the sixth visitor is Ada again, and once every food is known she brings the scarcest" {
  var meadow = meadow_with([1233])
  for food in Meal.all[1..] {
    meadow.stock(food, if food == :cookie { 1 } else { 3 })
  }

  tab = open_game(game_with(meadow, helped: 5))
  expect tab.has_text(css(".gate"), "No visitor just now.")
  ask_for(tab, "Upstairs")
  expect tab.texts(css(".gate h2")) == ["Ada would love to meet 1234"]
  expect tab.attribute(css(".gift"), "aria-label") == "Gift: 3 Half cookies"
}

test "of equally near forms the smallest is wished for, Undo takes it back, and nobody gets up" {
  tab = open_tab("/")
  ask_for(tab, "Even Stevens")
  expect wish_in(tab) == "2088"
  tab.click("Undo")
  expect wish_in(tab) == "1234"
  tab.click("Rest")
  ask_for(tab, "Even Stevens")
  expect wish_in(tab) == "8262"
  expect tab.texts(css(".pet:has(.hammock) strong")) == ["Pip"]
}

test "asking leaves the day and the bowls alone, after a reload and in a second tab too" {
  (tab, second) = (open_tab("/"), open_tab("/"))
  tab.click("Double cherry")
  ask_for(tab, "Mirror")
  if each(false, true) { tab.reload() }
  for shown in [tab, second, open_tab("/")] {
    expect wish_in(shown) == "9449" and shown.texts(css(".sun")) == ["Day 1"]
    expect shown.texts(css(".pet:has(.bowl .food-cherry) strong")) == ["Pip"]
  }
}

test "asking for the wish that's there already isn't a step to undo, and it can still be turned down" {
  tab = open_tab("/")
  ask_for(tab, "Upstairs")
  expect wish_in(tab) == "1234" and tab.is_disabled("Undo")
  tab.click("Another wish")
  expect wish_in(tab) != "1234"
}

test "a child is told when a sticker is too far away, and stays in the album" {
  tab = open_tab("/")
  ask_for(tab, "All sevens")
  expect tab.texts(css(".toast")).size == 1
  expect tab.is_visible(
    "That sticker is too far away just now. Ask again when you have new pets or food."
  )
  expect tab.is_focused("Ask a visitor for All sevens")
  tab.click("Meadow")
  expect wish_in(tab) == "1234" and tab.is_disabled("Undo")
}

test "while a pet is resting, that refusal says that getting one up might help" {
  tab = open_tab("/")
  tab.click("Rest")
  for sticker in ["Magic trick", "All sevens"] {
    ask_for(tab, sticker)
    expect tab.texts(css(".toast")).size == 1
    expect tab.is_visible(
      "That sticker is too far away just now. Getting a pet up might help, or ask again when you have new pets or food."
    )
    wait(1m)
  }

  tab.click("Meadow")
  expect wish_in(tab) == "1234" and tab.texts(css(".pet:has(.hammock) strong")) == ["Pip"]
  tab.click("Get up")
  ask_for(tab, "All sevens")
  expect tab.is_visible(
    "That sticker is too far away just now. Ask again when you have new pets or food."
  )
  ask_for(tab, "Magic trick")
  expect wish_in(tab) == "1089"
}

test "a child is told to take a waiting gift before asking" {
  tab = open_tab("/")
  grant_first_wish(tab)
  ask_for(tab, "Triangle")
  expect tab.is_visible(
    "Your visitor has a gift for you in the meadow. Take it, and then ask again."
  )
  tab.click("Meadow")
  take_first_gift(tab)
  ask_for(tab, "Triangle")
  expect wish_in(tab) == "1275"
}

test "the keyboard can ask from far down the album, and is then at the visitor, who's in view" {
  set_time_limit(120s)
  tab = open_with_pets(["9998", "1233", "9457", "0748", "6174", "6174"])
  (width, key) = each((390, "enter"), (1280, "space"))
  tab.resize(width, 700)
  tab.click("Album")
  tab.focus("Ask a visitor for All eights")
  for pressed in ["tab", key] { tab.press(pressed) }
  wait(1s)
  expect wish_in(tab) == "9999" and tab.is_focused(css(".gate"))
  bubble = tab.bounding_box(css(".bubble"))
  expect 0.0 <= tab.bounding_box("Album").y and bubble.y + bubble.height <= 700.0
}
