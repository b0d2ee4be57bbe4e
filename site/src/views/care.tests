import test_tabs { css, open_tab }
import ../rules/meal { Meal }
import ./helpers { drawn_in, open_with_pets }

with test_tabs

test "the blackboard shows tonight's birthday in full" {
  tab = open_tab("/")
  tab.click("Bean, 0748")
  expect tab.texts(css(".shuffle .tiles")) == ["0748", "8740", "0748", "0478"]
  expect tab.texts(css(".column > div")) == ["8740", "− 0478", "8262"]
  expect tab.texts(css(".tomorrow .tiles")) == ["8262"]
  expect drawn_in(tab, ".tomorrow") == "8262"
}

test "a food changes just the chosen pet, for just one day" {
  tab = open_tab("/")
  tab.click("Momo, 9457")
  tab.click("Mirror melon")
  expect tab.texts(css(".shuffle .tiles")) == ["9457", "7549"]
  expect tab.count(css("[aria-label^=Momo] .bowl .food-melon")) == 1
  expect tab.count(css(".bowl .food-cake")) == 2
  tab.click("Next day")
  expect tab.texts(css(".pet .tiles")) == ["2088", "7549", "8262"]
  expect tab.attribute("Birthday cake", "aria-pressed") == "true"
  expect tab.is_visible("1 day old")
}

test "a fifth digit is taken away in plain sight" {
  tab = open_tab("/")
  tab.click("Momo, 9457")
  tab.click("Double cherry")
  expect tab.texts(css(".column > div")) == ["9457", "× 2", "18914", "18914", "− 10000", "8914"]
  expect tab.is_visible("Five digits won't fit, so 10000 floats away.")
}

test "halving an odd number shows its remainder" {
  tab = open_with_pets(["5175"])
  tab.click("Half cookie")
  expect tab.texts(css(".column > *")) == ["5175", "÷ 2", "2587", "remainder 1"]
}

test "food is counted as it's served, taken back, eaten and grown" {
  tab = open_tab("/")
  expect tab.texts(css(".left")) == ["3", "2", "1"]
  tab.double_click("Double cherry")
  expect tab.texts(css(".left")) == ["3", "2", "0"]
  tab.click("Momo, 9457")
  expect tab.is_disabled("Double cherry")
  tab.click("Pip, 1233")
  tab.click("Mirror melon")
  expect tab.texts(css(".left")) == ["3", "1", "1"]
  tab.click("Next day")
  expect tab.texts(css(".left")) == ["3", "2", "1"]
  expect tab.is_visible("The garden grew a Mirror melon last night.")
  expect tab.count(css(".harvest .food-melon")) == 1
}

test "the garden grows the scarcest food each night, until there are three of each" {
  tab = open_tab("/")
  for food in ["Double cherry", "Mirror melon", "Double cherry"] {
    tab.click("Next day")
    expect tab.texts(css(".harvest")) == ["The garden grew a {food} last night."]
  }

  tab.click("Next day")
  expect tab.count(css(".harvest")) == 0 and tab.texts(css(".left")) == ["3", "3", "3"]
}

test "tomorrow's creature is only a shadow until it has been met" {
  tab = open_tab("/")
  tab.click("Mirror melon")
  expect tab.is_visible("Someone new!") and tab.count(css(".tomorrow .shadow")) == 1
  tab.click("Next day")
  tab.click("Mirror melon")
  expect tab.is_visible("Tomorrow") and tab.count(css(".tomorrow .shadow")) == 0
}

test "each dish has its own food's picture" {
  tab = open_with_pets(["6174"])
  for meal in Meal.all {
    expect tab.texts(css(".dish:has(.food-{meal.name}) strong")) == [meal.title]
  }
}

test "only 6174 is contented, and only 0000 is asleep" {
  (form, words) = each(
    ("6174", "New today, and contented"),
    ("0000", "New today, and fast asleep"),
    ("1111", "New today"),
  )
  expect open_with_pets([form]).texts(css(".care hgroup p")) == [words]
}

test "a resting pet gives back its cherry, can't be served, and stays as it is until it gets up" {
  tab = open_tab("/")
  for step in ["Double cherry", "Rest"] { tab.click(step) }
  expect tab.texts(css(".left")) == ["3", "2", "1"]
  expect tab.count(css(".dish:disabled")) == 4 and tab.count(css(".dish[aria-pressed=true]")) == 0
  expect tab.texts(css(".chalk > *")) == ["No sum tonight. It will stay as it is."]
  expect drawn_in(tab, ".tomorrow") == "1233"
  for _ in 0..3 { tab.click("Next day") }
  expect tab.texts(css(".pet .tiles")) == ["1233", "5355", "3087"] and tab.is_visible("3 days old")
  expect tab.texts(css(".last-night"))[0] == "Rested, and stayed 1233"
  tab.reload()
  tab.click("Get up")
  expect tab.attribute("Birthday cake", "aria-pressed") == "true"
  tab.click("Next day")
  expect tab.texts(css(".pet .tiles"))[0] == "2088"
  tab.click("Life story")
  expect tab.texts(css(".story strong")) == ["Hatched", "3 nights' rest", "Birthday cake"]
  expect tab.texts(css(".story .sum")) == ["3321 − 1233 = 2088"]
}

test "a goodbye is asked about first, returns the pet's dinner, and can be undone" {
  tab = open_tab("/")
  for step in ["Momo, 9457", "Double cherry", "Say goodbye", "Stay here"] { tab.click(step) }
  expect tab.texts(css(".pet strong")) == ["Pip", "Momo", "Bean"]
  for step in ["Say goodbye", "Wave goodbye"] { tab.click(step) }
  expect tab.texts(css(".pet strong")) == ["Pip", "Bean"]
  expect tab.texts(css(".left")) == ["3", "2", "1"]
  tab.click("Undo")
  expect tab.texts(css(".pet strong")) == ["Pip", "Momo", "Bean"]
}

test "the last pet stays" {
  tab = open_tab("/")
  for step in ["Say goodbye", "Wave goodbye", "Say goodbye", "Wave goodbye"] { tab.click(step) }
  expect tab.is_disabled("Say goodbye")
  tab.click("Make a baby")
  expect tab.is_visible("A baby needs two parents. Hatch an egg to find another.")
}
