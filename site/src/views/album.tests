import test_tabs { BrowserTab, css, open_tab, wait }
import ./helpers { ask_for, drawn_in, grant_first_wish, open_with_pets, take_first_gift }

with test_tabs

test "a new album is empty, and has clues" {
  tab = open_tab("/")
  tab.click("Album")
  expect tab.texts(css(".tally dd")) == ["0 of 30", "3 of 10,000", "0"]
  expect tab.count(css(".earned")) == 0
  expect tab.texts(css("#sticker-mirror small")) == ["90 in 10,000"]
  expect tab.attribute(css("#sticker-taxi svg"), "aria-label") == "The shadow of 1729"
  expect drawn_in(tab, "#sticker-taxi") == "1729"
}

test "a rare form earns its sticker, which stays when the pet changes or leaves" {
  tab = open_tab("/")
  grant_first_wish(tab)

  // Pip is 1234, Momo is 5175 and Bean is 8262.
  expect tab.is_visible("New stickers: Upstairs, Odd squad, Even Stevens!")
  take_first_gift(tab)
  for step in ["Mirror melon", "Next day"] { tab.click(step) }
  expect tab.is_visible("New sticker: Downstairs!")
  for step in ["Say goodbye", "Wave goodbye", "Album"] { tab.click(step) }
  expect tab.texts(css(".earned h3")) == ["Upstairs", "Downstairs", "Odd squad", "Even Stevens"]
  expect tab.texts(css(".earned .tiles")) == ["1234", "4321", "5175", "8262"]
  expect drawn_in(tab, "#sticker-upstairs") == "1234"
  expect drawn_in(tab, "#sticker-all_odd") == "5175"
  expect tab.texts(css(".tally dd")) == ["4 of 30", "9 of 10,000", "1"]
  expect tab.texts(css(".leaf header strong")) == ["4 of 10", "0 of 10", "0 of 10"]
}

test "breeding four of a kind escapes 6174" {
  tab = open_tab("/")

  // Doubled, 9433 is 8866, and Pip's birthday makes 2088.
  for step in ["Make a baby", "Parent Momo", "Baby 9433", "Double cherry", "Next day"] {
    tab.click(step)
  }

  for step in ["Make a baby", "Parent Pip", "Baby 8888"] { tab.click(step) }
  expect tab.is_visible("New sticker: All eights!")
  for _ in 0..8 { tab.click("Next day") }
  expect tab.texts(css(".pet .tiles")) == ["6174", "6174", "6174", "6174", "0000"]
  expect tab.is_visible("8 days old, and fast asleep")
  tab.click("Album")
  expect tab.texts(css(".leaf-escapes .earned h3")) == ["Fast asleep", "All eights"]
}

test "the album is only finished with its last sticker" {
  met: List<Text> = [
    "2552", "3388", "1717", "3456", "8765", "0001", "1000", "6174", "4716", "1089", "1729", "0000",
    "1111", "2222", "3333", "4444", "5555", "6666", "7777", "8888", "9999",
  ]
  tab = open_with_pets(["3140"], also_met: met)
  tab.click("Album")
  expect tab.texts(css(".tally dd"))[0] == "29 of 30" and tab.count(css(".finished")) == 0
  for step in ["Meadow", "Plus-one berry", "Next day", "Album"] { tab.click(step) }
  expect tab.texts(css(".tally dd"))[0] == "30 of 30" and tab.count(css(".finished")) == 1
}

fn wish_in(tab: BrowserTab) -> Text { tab.texts(css(".gate .tiles"))[0] }

test "just the empty spaces have a button, and each says which sticker it's for" {
  tab = open_tab("/")
  tab.click("Album")
  expect tab.texts(css(".leaf button")) == List<Text>.filled(30, "Ask a visitor")
  for sticker in Sticker.all {
    expect tab.attribute(css("#sticker-{sticker.name} button"), "aria-label")
      == "Ask a visitor for {sticker.title}"
  }

  tab.click("Meadow")
  grant_first_wish(tab)
  tab.click("Album")
  expect tab.texts(css(".leaf li:not(:has(button)) h3"))
    == ["Upstairs", "Odd squad", "Even Stevens"]
}

test "of equally near forms the smallest is wished for, Undo takes it back, and nobody gets up" {
  tab = open_tab("/")
  ask_for(tab, "Even Stevens")
  expect wish_in(tab) == "2088"
  tab.click("Undo")
  expect wish_in(tab) == "1234"
  tab.click("Rest")
  ask_for(tab, "Even Stevens")
  expect wish_in(tab) == "8262"
  expect tab.texts(css(".pet:has(.hammock) strong")) == ["Pip"]
}

test "asking leaves the day and the bowls alone, after a reload and in a second tab too" {
  (tab, second) = (open_tab("/"), open_tab("/"))
  tab.click("Double cherry")
  ask_for(tab, "Mirror")
  if each(false, true) { tab.reload() }
  for shown in [tab, second, open_tab("/")] {
    expect wish_in(shown) == "9449" and shown.texts(css(".sun")) == ["Day 1"]
    expect shown.texts(css(".pet:has(.bowl .food-cherry) strong")) == ["Pip"]
  }
}

test "asking for the wish that's there already isn't a step to undo, and it can still be turned down" {
  tab = open_tab("/")
  ask_for(tab, "Upstairs")
  expect wish_in(tab) == "1234" and tab.is_disabled("Undo")
  tab.click("Another wish")
  expect wish_in(tab) != "1234"
}

test "a child is told when a sticker is too far away, and stays in the album" {
  tab = open_tab("/")
  ask_for(tab, "All sevens")
  expect tab.texts(css(".toast")).size == 1
  expect tab.is_visible(
    "That sticker is too far away just now. Ask again when you have new pets or food."
  )
  expect tab.is_focused("Ask a visitor for All sevens")
  tab.click("Meadow")
  expect wish_in(tab) == "1234" and tab.is_disabled("Undo")
}

test "while a pet is resting, that refusal says that getting one up might help" {
  tab = open_tab("/")
  tab.click("Rest")
  for sticker in ["Magic trick", "All sevens"] {
    ask_for(tab, sticker)
    expect tab.texts(css(".toast")).size == 1
    expect tab.is_visible(
      "That sticker is too far away just now. Getting a pet up might help, or ask again when you have new pets or food."
    )
    wait(1m)
  }

  tab.click("Meadow")
  expect wish_in(tab) == "1234" and tab.texts(css(".pet:has(.hammock) strong")) == ["Pip"]
  tab.click("Get up")
  ask_for(tab, "All sevens")
  expect tab.is_visible(
    "That sticker is too far away just now. Ask again when you have new pets or food."
  )
  ask_for(tab, "Magic trick")
  expect wish_in(tab) == "1089"
}

test "a child is told to take a waiting gift before asking" {
  tab = open_tab("/")
  grant_first_wish(tab)
  ask_for(tab, "Triangle")
  expect tab.is_visible(
    "Your visitor has a gift for you in the meadow. Take it, and then ask again."
  )
  tab.click("Meadow")
  take_first_gift(tab)
  ask_for(tab, "Triangle")
  expect wish_in(tab) == "1275"
}

test "the keyboard can ask from far down the album, and is then at the visitor, who's in view" {
  set_time_limit(120s)
  tab = open_with_pets(["9998", "1233", "9457", "0748", "6174", "6174"])
  (width, key) = each((390, "enter"), (1280, "space"))
  tab.resize(width, 700)
  tab.click("Album")
  tab.focus("Ask a visitor for All eights")
  for pressed in ["tab", key] { tab.press(pressed) }
  wait(1s)
  expect wish_in(tab) == "9999" and tab.is_focused(css(".gate"))
  bubble = tab.bounding_box(css(".bubble"))
  expect 0.0 <= tab.bounding_box("Album").y and bubble.y + bubble.height <= 700.0
}
