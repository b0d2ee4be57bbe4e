import test_tabs { BrowserTab, css, open_tab }
import ../rules/form { Number }
import ../rules/game { first_meadow }
import ../rules/hints { instructions_in }
import ../rules/meadow { meadow_with }
import ../rules/meal { Meal }
import ./helpers {
  ask_for, drawn_in, grant_first_wish, grant_in, open_with_pets, open_with_wish, pet_named,
  take_first_gift, take_step,
}

with test_tabs

test "the first visitor says how to grant their wish, and pays with a new food" {
  tab = open_tab("/")
  expect tab.texts(css(".gate h2")) == ["Ada would love to meet 1234"]
  expect drawn_in(tab, ".gate") == "1234"
  expect tab.attribute(css(".gift:has(.food-roll)"), "aria-label") == "Gift: 3 Roly-polies"
  expect tab.texts(css(".gift")) == ["Gift: 3 ×"]
  expect tab.is_visible("Give Pip a Plus-one berry, and then press Next day.")
  tab.click("Plus-one berry")
  expect tab.is_visible("Pip has the right dinner. Now press Next day.")
  tab.click("Next day")
  expect tab.texts(css(".gate h2")) == ["You made 1234!"]
  expect tab.count(css(".dish")) == 4
  expect tab.has_text(css(".gate"), "It's a new food: first digit goes last.")
  expect tab.count(css(".delighted button .food-roll")) == 1
  tab.click("Take 3 Roly-polies")
  expect tab.attribute("Roly-poly", "aria-description") == "first digit goes last, 3 left"
  expect tab.has_text(css(".gate h2"), "Srinivasa would love to meet")
}

test "later hints have to be asked for" {
  tab = open_tab("/")
  grant_first_wish(tab)
  take_first_gift(tab)
  expect tab.texts(css(".advice")) == ["It can be done in 1 step."]
  tab.click("Hint")
  expect tab.has_text(css(".advice"), "and then press Next day.")
  tab.click("Another wish")
  expect tab.has_text(css(".advice"), "It can be done in 1 step")
}

test "a hint stays when a dinner changes, and is put away when a pet leaves" {
  tab = open_tab("/")
  grant_first_wish(tab)
  take_first_gift(tab)
  ask_for(tab, "Triangle")
  for step in ["Hint", "Mirror melon"] {
    tab.click(step)
    expect tab.texts(css(".advice")) == ["Pip and Momo can have a baby who is 1275."]
    expect tab.is_disabled("Hint")
  }

  expect tab.texts(css(".pet:has(.food-melon) strong")) == ["Pip"]
  for step in ["Bean, 8262", "Say goodbye", "Wave goodbye"] { tab.click(step) }
  expect tab.texts(css(".advice")) == ["It can be done in 1 step, starting with a baby."]
  expect tab.is_enabled("Hint")
  expect tab.texts(css(".pet[aria-pressed=true] strong, .care h2")) == ["Pip", "Pip"]
}

test "a visitor says so when the player has wandered too far" {
  tab = open_tab("/")
  for _ in 0..7 { tab.click("Next day") }
  expect tab.texts(css(".advice"))
    == ["I can't see a short way there any more. You could undo, or ask for another wish."]
  tab.click("Another wish")

  // Every pet is 6174 by now, so these are what a berry, a melon and a cherry can make.
  expect tab.texts(css(".gate .tiles"))[0] is "6175" | "4716" | "2348"
  expect tab.has_text(css(".advice"), "Give Pip a")
}

test "a visitor doesn't suggest Undo when there's nothing to undo" {
  tab = open_tab("/")
  for _ in 0..7 { tab.click("Next day") }
  tab.reload()
  expect tab.is_disabled("Undo")
  expect tab.texts(css(".advice"))
    == ["I can't see a short way there any more. You could ask for another wish."]
}

type Deed = night | undo | reload | another_wish | feed_momo
type Deeds = List<Deed> where it.size <= 8

test "whatever the visitor suggests can be pressed" (deeds: Deeds) {
  set_time_limit(120s)
  tab = open_tab("/")
  for deed in deeds {
    match deed {
      :night => tab.click("Next day")
      :undo => if tab.is_enabled("Undo") { tab.click("Undo") }
      :reload => tab.reload()
      :another_wish => if tab.is_visible("Another wish") { tab.click("Another wish") }
      :feed_momo => {
        tab.click(pet_named("Momo"))
        if tab.is_enabled("Double cherry") { tab.click("Double cherry") }
      }
    }

    advice = tab.texts(css(".advice")).first() else continue
    if advice.contains("short way") {
      expect advice.contains("undo") == tab.is_enabled("Undo") and tab.is_enabled("Another wish")
    } else if advice.starts_with("Give ") {
      [:serve(name, meal), ..] = instructions_in(advice) else panic("no dinner is named")
      tab.click(pet_named(name))
      expect tab.is_enabled(meal.title)
    }
  }
}

test "a child who asks for each hint and obeys it grants wish after wish" {
  set_time_limit(120s)
  tab = open_tab("/")
  grant_first_wish(tab)
  take_first_gift(tab)
  for promised in [1, 1, 2, 2, 2] {
    _ = grant_in(tab, promised)
    expect tab.has_text(css(".gate"), "It's a new food") == (tab.count(css(".mystery")) > 0)
    tab.click(css(".delighted button"))
  }

  expect tab.count(css(".dish")) == 8
}

test "the first wish can still be granted after a night on cake, and the hints show how" {
  tab = open_tab("/")
  tab.click("Next day")
  for _ in 0..3 {
    expect tab.texts(css(".gate h2")) == ["Ada would love to meet 1234"]
    expect not tab.has_text(css(".advice"), "can't see a short way")
    _ = take_step(tab)
  }

  expect tab.texts(css(".gate h2")) == ["You made 1234!"]
}

const no_short_way = "I can't see a short way there any more. You could ask for another wish."

test "a baby that's born after a night on cake takes two steps" {
  wish = each("2075", "2178")
  tab = open_with_wish(first_meadow(), wish)
  expect tab.texts(css(".advice")) == ["It can be done in 2 steps."]
  expect grant_in(tab, 2) == [
    "Pip and Momo have the right dinners. Now press Next day.",
    "Pip and Momo can have a baby who is {wish}.",
  ]
}

test "a way may have two births, but only if there's room for both" {
  tab = open_with_wish(first_meadow(), "0738")
  expect tab.texts(css(".advice")) == ["It can be done in 2 steps, starting with a baby."]
  _ = grant_in(tab, 2)
  expect open_with_wish(first_meadow(pets: [6174, 6174]), "0738").texts(css(".advice"))
    == [no_short_way]
}

test "the hints lead to 8888 in three steps" {
  _ = grant_in(open_with_wish(first_meadow(), "8888"), 3)
}

test "each parent needs a cherry of its own, and the hints take one back from another pet" {
  expect open_with_wish(first_meadow(), "1916").texts(css(".advice")) == [no_short_way]
  tab = open_with_wish(first_meadow(foods: [:cherry]), "1916")
  tab.click("Double cherry")
  expect grant_in(tab, 2) == [
    "You'll need Pip's Double cherry, so give Pip cake instead.",
    "Give Momo a Double cherry, and then I'll tell you the next dinner.",
    "Give Bean a Double cherry, and then press Next day.",
    "Momo and Bean can have a baby who is 1916.",
  ]
}

test "with a hammock, the hints lead to 3333 in three steps, which earns All threes" {
  tab = open_with_wish(first_meadow(), "3333")
  expect grant_in(tab, 3).count(words => words.starts_with("Rest ")) == 1
  expect tab.has_text(css(".toasts"), "All threes")
}

test "the hints say whom to rest before they say to press Next day" {
  tab = open_with_wish(first_meadow(), "7533")
  tab.click("Mirror melon")
  expect grant_in(tab, 2) == [
    "Rest Pip in a hammock, and then I'll tell you what's next.",
    "Give Momo a Mirror melon, and then press Next day.",
    "Pip and Momo can have a baby who is 7533.",
  ]
}

test "when there's no short way and a pet is resting, getting one up might help" {
  var meadow = first_meadow(pets: [6174, 6174])
  for id in [3, 4] { meadow.rest(id) }
  tab = open_with_wish(meadow, "7533")
  expect tab.texts(css(".advice")) == ["{no_short_way} Getting a pet up might help."]
  for step in ["Tofu, 6174", "Get up"] { tab.click(step) }
  expect tab.texts(css(".advice")) == ["It can be done in 2 steps."]
}

test "the hints go the long way round, and leave a resting pet where it is" {
  tab = open_with_wish(first_meadow(), "1234")
  expect tab.texts(css(".advice")) == ["It can be done in 1 step."]
  tab.click("Rest")
  _ = grant_in(tab, 3)
  expect tab.texts(css(".pet:has(.hammock) .tag")) == ["Pip 1233"]
}

test "the hints use a hammock if it saves a step, and not otherwise" {
  (wish, free) = each(("2057", "1 hammock free"), ("1275", "2 hammocks free"))
  tab = open_with_wish(first_meadow(), wish)
  _ = grant_in(tab, 2)
  expect tab.texts(css(".free-hammocks")) == [free]
}

test "the gate stays empty while the only pet rests, and somebody comes when it gets up" {
  tab = open_tab("/")
  for pet in ["Momo, 9457", "Bean, 0748"] {
    for step in [pet, "Say goodbye", "Wave goodbye"] { tab.click(step) }
  }

  tab.click("Rest")
  for step in ["Another wish", "Next day"] {
    tab.click(step)
    expect tab.has_text(css(".gate"), "No visitor just now.")
  }

  tab.click("Get up")
  expect tab.has_text(css(".gate h2"), "would love to meet")
}

test "a wish can be out of reach even with three of every food" {
  pets = List<Number>.filled(each(3, 4, 5, 6), 6174)
  tab = open_with_wish(meadow_with(pets, foods: Meal.all[1..].repeat(3)), "0978")
  expect tab.texts(css(".advice")) == [no_short_way]
}

test "a visitor comes to an empty gate, and each new wish is drawn from its own digits" {
  tab = open_with_pets(["0000"])
  expect tab.has_text(css(".gate"), "No visitor just now.")
  tab.click("Next day")
  var turned_down = ""
  for _ in 0..4 {
    wish = tab.texts(css(".gate .tiles"))[0]

    // These are what a berry, a pepper and a pod make of 0000. The other meals leave it as it is.
    expect wish is "0001" | "9999" | "1111" and wish != turned_down
    expect drawn_in(tab, ".gate") == wish
    turned_down = wish
    tab.click("Another wish")
  }
}

test "the bubble names every missing sticker that the wish would earn, asked for or not" {
  tab = open_tab("/")
  expect tab.texts(css(".bubble .earns")) == ["Earns a sticker: Upstairs"]
  ask_for(tab, "Magic trick")
  expect tab.texts(css(".gate .tiles")) == ["1089"]
  expect tab.texts(css(".earns")) == ["Earns 2 stickers: Square, Magic trick"]
  ask_for(tab, "Square")
  expect tab.texts(css(".gate .tiles")) == ["6084"]
  expect tab.texts(css(".earns")) == ["Earns 2 stickers: Even Stevens, Square"]

  // Pip becomes 2088, which earns Even Stevens first.
  tab.click("Next day")
  expect tab.texts(css(".earns")) == ["Earns a sticker: Square"]
}

test "the bubble names no sticker if the wish earns none, or none that's missing" {
  expect open_with_wish(first_meadow(), "0738").count(css(".earns")) == 0
  tab = open_with_wish(first_meadow(), "2466")
  expect tab.count(css(".earns")) == 1
  tab.click("Next day")
  expect tab.texts(css(".gate h2")) == ["Srinivasa would love to meet 2466"]
  expect tab.count(css(".earns")) == 0
}
