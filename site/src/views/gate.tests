import test_tabs { BrowserTab, css, open_tab }
import ./helpers { drawn_in, open_with_pets }

with test_tabs

test "the first visitor says how to grant their wish, and pays with a new food" {
  tab = open_tab("/")
  expect tab.texts(css(".gate h2")) == ["Ada would love to meet 1234"]
  expect drawn_in(tab, ".gate") == "1234"
  expect tab.attribute(css(".gift:has(.food-roll)"), "aria-label") == "Gift: 3 Roly-polies"
  expect tab.texts(css(".gift")) == ["Gift: 3 ×"]
  expect tab.is_visible("Give Pip a Plus-one berry, and then press Next day.")
  tab.click("Plus-one berry")
  expect tab.is_visible("Pip has the right dinner. Now press Next day.")
  tab.click("Next day")
  expect tab.texts(css(".gate h2")) == ["You made 1234!"]
  expect tab.count(css(".dish")) == 4
  expect tab.has_text(css(".gate"), "It's a new food: first digit goes last.")
  expect tab.count(css(".delighted button .food-roll")) == 1
  tab.click("Take 3 Roly-polies")
  expect tab.attribute("Roly-poly", "aria-description") == "first digit goes last, 3 left"
  expect tab.has_text(css(".gate h2"), "Srinivasa would love to meet")
}

test "later hints have to be asked for" {
  tab = open_tab("/")
  for step in ["Plus-one berry", "Next day", "Take 3 Roly-polies"] { tab.click(step) }
  expect tab.texts(css(".advice")) == ["It can be done in 1 step."]
  tab.click("Hint")
  expect tab.has_text(css(".advice"), "and then press Next day.")
  tab.click("Another wish")
  expect tab.has_text(css(".advice"), "It can be done in 1 step")
}

test "a visitor says so when the player has wandered too far" {
  tab = open_tab("/")
  for _ in 0..7 { tab.click("Next day") }
  expect tab.texts(css(".advice"))
    == ["I can't see a short way there any more. You could undo, or ask for another wish."]
  tab.click("Another wish")

  // Every pet is 6174 by now, so these are what a berry, a melon and a cherry can make.
  expect tab.texts(css(".gate .tiles"))[0] is "6175" | "4716" | "2348"
  expect tab.has_text(css(".advice"), "Give Pip a")
}

test "a visitor doesn't suggest Undo when there's nothing to undo" {
  tab = open_tab("/")
  for _ in 0..7 { tab.click("Next day") }
  tab.reload()
  expect tab.is_disabled("Undo")
  expect tab.texts(css(".advice"))
    == ["I can't see a short way there any more. You could ask for another wish."]
}

type Deed = night | undo | reload | another_wish | feed_momo
type Deeds = List<Deed> where it.size <= 8

test "whatever the visitor suggests can be pressed" (deeds: Deeds) {
  set_time_limit(120s)
  tab = open_tab("/")
  for deed in deeds {
    match deed {
      :night => tab.click("Next day")
      :undo => if tab.is_enabled("Undo") { tab.click("Undo") }
      :reload => tab.reload()
      :another_wish => if tab.is_visible("Another wish") { tab.click("Another wish") }
      :feed_momo => {
        tab.click(css(".pet strong", text: "Momo"))
        if tab.is_enabled("Double cherry") { tab.click("Double cherry") }
      }
    }

    advice = tab.texts(css(".advice")).first() else continue
    if advice.contains("short way") {
      expect advice.contains("undo") == tab.is_enabled("Undo") and tab.is_enabled("Another wish")
    } else if advice.split(' ').list() is ["Give", name, "a", ..] {
      tab.click(css(".pet strong", text: name))
      expect tab.is_enabled(advice.cut_text(" a ").1?.cut(',').0 else panic("no food is named"))
    }
  }
}

// Does what a hint's words say, and nothing else.
fn obey(tab: BrowserTab, words: Str) {
  match words.replace(",", "").replace(".", "").split(' ').list() {
    [first, "and", second, "can", "have", "a", "baby", "who", "is", baby] => {
      tab.click(css(".pet strong", text: first))
      for step in ["Make a baby", "Parent {second}", "Baby {baby}"] { tab.click(step) }
    }
    ["Give", name, "a", ..] => {
      tab.click(css(".pet strong", text: name))
      tab.click(words.cut_text(" a ").1?.cut(',').0 else panic("no food is named"))
      tab.click("Next day")
    }
    [_, "has", "the", "right", "dinner", ..] => tab.click("Next day")
    else => panic("this hint wasn't expected: {words}")
  }
}

test "a child who asks for each hint and obeys it grants wish after wish" {
  set_time_limit(120s)
  tab = open_tab("/")
  for step in ["Plus-one berry", "Next day", "Take 3 Roly-polies"] { tab.click(step) }
  for promised in [1, 1, 2, 2, 2] {
    for steps_left in reverse 1..=promised {
      expect tab.has_text(css(".advice"), "It can be done in {steps_left} step")
      tab.click("Hint")
      obey(tab, tab.texts(css(".advice"))[0])
    }

    expect tab.has_text(css(".gate"), "It's a new food") == (tab.count(css(".mystery")) > 0)
    tab.click(css(".delighted button"))
  }

  expect tab.count(css(".dish")) == 8
}

test "the first wish can still be granted after a night on cake, and the hints show how" {
  tab = open_tab("/")
  tab.click("Next day")
  for _ in 0..3 {
    expect tab.texts(css(".gate h2")) == ["Ada would love to meet 1234"]
    expect not tab.has_text(css(".advice"), "can't see a short way")
    obey(tab, tab.texts(css(".advice"))[0])
  }

  expect tab.texts(css(".gate h2")) == ["You made 1234!"]
}

test "a visitor comes to an empty gate, and each new wish is drawn from its own digits" {
  tab = open_with_pets(["0000"])
  expect tab.has_text(css(".gate"), "No visitor just now.")
  tab.click("Next day")
  var turned_down = ""
  for _ in 0..4 {
    wish = tab.texts(css(".gate .tiles"))[0]

    // These are what a berry, a pepper and a pod make of 0000. The other meals leave it as it is.
    expect wish is "0001" | "9999" | "1111" and wish != turned_down
    expect drawn_in(tab, ".gate") == wish
    turned_down = wish
    tab.click("Another wish")
  }
}
