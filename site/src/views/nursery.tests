import json
import test_tabs { css, open_tab }
import ../rules/game { Game }
import ./helpers { drawn_in_each, open_with_pets }

with test_tabs

test "a baby takes two digits from each parent, as its card says" {
  tab = open_tab("/")
  tab.click("Make a baby")
  expect tab.count(css(".babies button")) == 0
  expect tab.texts(css(".reminder")) == ["The visitor's wish is 1234"]
  tab.click("Parent Bean")
  expect tab.texts(css(".babies .tiles")) == ["1248", "1738", "1743", "0238", "0243", "0733"]
  expect tab.has_text("Baby 0238", "Body and legs from Pip, head and tail from Bean")
  expect drawn_in_each(tab, ".babies > button") == tab.texts(css(".babies .tiles"))
  expect tab.texts(css(".parents .tiles")) == ["1233", "9457", "0748"]
  expect drawn_in_each(tab, ".parents > button") == ["1233", "9457", "0748"]
  tab.click("Baby 0238")
  expect tab.count(css("dialog")) == 0
  expect tab.texts(css(".pet .tiles")) == ["1233", "9457", "0748", "0238"]
  expect tab.texts(css(".last-night")).last() == "Baby of 1233 and 0748"
  expect tab.texts(css(".care h2")) == ["Ziggy"]
}

test "picking a third parent lets go of the first, and closing makes no baby" {
  tab = open_tab("/")
  for step in ["Make a baby", "Parent Bean", "Parent Momo"] { tab.click(step) }
  expect tab.texts(css(".parents [aria-pressed=true] strong")) == ["Momo", "Bean"]
  tab.click("Parent Momo")
  expect tab.count(css(".babies button")) == 0
  tab.press("escape")
  expect tab.count(css("dialog")) == 0 and tab.count(css(".pet")) == 3
}

test "two contented parents are told how to get a different baby" {
  tab = open_tab("/")
  for _ in 0..7 { tab.click("Next day") }
  for step in ["Make a baby", "Parent Bean"] { tab.click(step) }
  expect tab.texts(css(".babies .tiles")) == ["6174"]
  expect tab.has_text(css(".cradle"), "Feed one of them something different first!")
}

test "a parent who left in another tab doesn't take up one of the two places" {
  (tab, other) = (open_tab("/"), open_tab("/"))
  for step in ["Make a baby", "Parent Momo"] { tab.click(step) }
  for step in ["Momo, 9457", "Say goodbye", "Wave goodbye"] { other.click(step) }
  tab.click("Parent Bean")
  expect tab.texts(css(".parents [aria-pressed=true] strong")) == ["Pip", "Bean"]
}

// Each says which of the pets that are left it happens to.
type Happening = press(u8) | leave(u8)
type Visit = List<Happening> where it.size <= 12

test "the parents are the last two picked, of the pets that are still there" (visit: Visit) {
  set_time_limit(120s)
  tab = open_with_pets(["1111", "2222", "3333", "4444", "5555"])
  var game = json.decode<Game>(tab.stored(:unsent, "menagerie") else "")
  tab.click("Make a baby")
  var parents: List<Text> = ["Pip"]
  for happening in visit {
    pets = copy game.meadow.pets
    match happening {
      :press(choice) => {
        name = pets[Int(choice) % pets.size].name
        tab.click("Parent {name}")
        parents = if parents.has(name) {
          parents.filter(other => other != name)
        } else {
          parents[max(parents.size - 1, 0)..] + [name]
        }
      }
      :leave(choice) => if pets.size > 1 {
        leaver = pets[Int(choice) % pets.size]
        game.play(:say_goodbye(leaver.id), 0)
        tab.store(:unsent, "menagerie", json.encode(game))
        parents.retain(name => name != leaver.name)
      }
    }

    in_order = game.meadow.pets.map(pet => pet.name).filter(name => parents.has(name))
    expect tab.texts(css(".parents [aria-pressed=true] strong")) == in_order
    expect tab.count(css(".babies button")) == if parents.size == 2 { 6 } else { 0 }
  }
}
