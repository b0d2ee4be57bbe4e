// Undo is tested in ../state.tests, and Make a baby in nursery.tests.
import test_tabs { css, open_tab }

with test_tabs

test "there's one egg a day, and no more pets once the meadow is full" {
  tab = open_tab("/")
  tab.double_click("Hatch an egg")
  expect tab.count(css(".pet")) == 4
  expect tab.is_visible("Today's egg has hatched. There will be another tomorrow.")
  for _ in 0..3 {
    tab.click("Next day")
    tab.click("Hatch an egg")
  }

  expect tab.count(css(".pet")) == 6
  expect tab.has_text(css(".toasts"), "The meadow is full.")
  for step in ["Make a baby", "Parent Bean"] { tab.click(step) }
  expect tab.texts(css(".cradle")) == ["The meadow is full. Say goodbye to a pet to make room."]
}

test "an egg that's refused for lack of room can still hatch that day, after a goodbye" {
  tab = open_tab("/")
  for baby in ["1257", "9433", "1437"] {
    for step in ["Pip, 1233", "Make a baby", "Parent Momo", "Baby {baby}"] { tab.click(step) }
  }

  tab.click("Hatch an egg")
  expect tab.is_visible("The meadow is full. Say goodbye to a pet to make room.")
  expect tab.texts(css(".pet .tiles")) == ["1233", "9457", "0748", "1257", "9433", "1437"]
  for step in ["Bean, 0748", "Say goodbye", "Wave goodbye", "Hatch an egg"] { tab.click(step) }
  expect tab.texts(css(".sun")) == ["Day 1"]
  expect tab.texts(css(".pet strong")) == ["Pip", "Momo", "Ziggy", "Tofu", "Nori", "Fig"]
  expect tab.texts(css(".pet[aria-pressed=true] strong, .care h2")) == ["Fig", "Fig"]
  tab.click("Life story")
  expect tab.texts(css(".story strong, .story small, dialog p"))
    == ["Hatched", "From a wild egg", "That's all so far. Press Next day to see what happens."]
}

test "wild eggs aren't all alike" {
  tab = open_tab("/")
  var hatched = Set<Text>()
  for _ in 0..3 {
    tab.click("Hatch an egg")
    hatched.add(tab.texts(css(".care .number"))[0])
    tab.click("Next day")
  }

  expect hatched.size == 3
  expect hatched.any(form => not form.starts_with("0"))
}
