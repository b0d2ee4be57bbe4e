import json
import test_tabs { BrowserTab, TabStorageArea, css, open_tab }
import ../rules/form { Form, Part }
import ../rules/game { Game, game_with }
import ../rules/hints { instructions_in }
import ../rules/meadow { Meadow, forms, meadow_with }
import ../rules/meal { Meal }

// Reads back the one creature inside an element, by counting the features of each part as a child
// would. Its colors and its name for a screen reader have to agree.
pub fn drawn_in(tab: BrowserTab, selector: Str) -> Text {
  var digits = ""
  for part in Part.all {
    shape = "{selector} .part-{part.name}"
    features = tab.count(css("{shape} .counted"))
    expect tab.attribute(css(shape), "class") == "part part-{part.name} digit-{features}"
    digits.add("{features}")
  }

  name = tab.attribute(css("{selector} .creature"), "aria-label") else ""
  expect name.starts_with("{digits}: ") or name == "The shadow of {digits}"
  digits
}

// The same for each of some elements, which have to be all of their parent's children.
pub fn drawn_in_each(tab: BrowserTab, selector: Str) -> List<Text> {
  List.filled_by(tab.count(css(selector)), at => drawn_in(tab, "{selector}:nth-child({at + 1})"))
}

// Older versions of the page saved the game in `:local`.
pub fn open_saved(saved: Str, area: TabStorageArea = :unsent) -> BrowserTab {
  tab = open_tab("/")
  tab.store(area, "menagerie", saved, is_heard: false)
  tab.reload()
  tab
}

pub fn open_game(game: Game) -> BrowserTab {
  tab = open_saved(json.encode(game))

  // A save that can't be read would start a new game instead.
  expect tab.texts(css(".pet .tiles")) == forms(game.meadow)
  tab
}

// Opens a game on its first day, with these pets, and more of every food than a test can eat.
// They're named as usual: Pip, Momo, Bean, Ziggy, Tofu and Nori.
pub fn open_with_pets(pets: [Text], also_met: [Text] = []) -> BrowserTab {
  var meadow = meadow_with(pets.map(text => form_of(text).number()))
  for food in Meal.all[1..] { meadow.stock(food, 99) }
  open_game(game_with(meadow, met: (pets + also_met).map(text => form_of(text))))
}

// Opens a game in which one wish has been granted, so that hints have to be asked for.
pub fn open_with_wish(meadow: Meadow, form: Str) -> BrowserTab {
  open_game(game_with(meadow, wish: form_of(form), helped: 1))
}

fn form_of(text: Str) -> Form { Form.read(text) else panic("{text} isn't four digits") }

// In a new game, a berry makes Pip the 1234 that Ada wishes for. Her gift is then waiting.
pub fn grant_first_wish(tab: BrowserTab) {
  for step in ["Plus-one berry", "Next day"] { tab.click(step) }
}

pub fn take_first_gift(tab: BrowserTab) { tab.click("Take 3 Roly-polies") }

pub fn press_start_again(tab: BrowserTab) {
  for step in ["How to play", "Start again", "Clear it all"] { tab.click(step) }
}

pub fn ask_for(tab: BrowserTab, sticker: Str) {
  for step in ["Album", "Ask a visitor for {sticker}"] { tab.click(step) }
}

// A pet's button, whatever its form is by now.
pub fn pet_named(name: Str) -> Text { css(".pet strong", text: name) }

pub fn in_hammocks(tab: BrowserTab) -> List<Text> { tab.texts(css(".pet:has(.hammock) strong")) }

// Does what a hint's words say, and nothing else. Returns whether that was a step.
fn obey(tab: BrowserTab, words: Str) -> Bool {
  instructions = instructions_in(words)
  for instruction in instructions {
    clicks: List<Text> = match instruction {
      :breed(first, second, baby) => [
        pet_named(first),
        "Make a baby",
        "Parent {second}",
        "Baby {baby}",
      ]
      :serve(name, meal) => [pet_named(name), meal.title]
      :rest(name) => [pet_named(name), "Rest"]
      :next_day => ["Next day"]
    }

    for target in clicks { tab.click(target) }
  }

  instructions.any(it => it.is_step())
}

// Obeys the hints that are showing until a step has been taken, and returns their words.
pub fn take_step(tab: BrowserTab) -> List<Text> {
  var hints = List<Text>()
  loop {
    words = tab.texts(css(".advice"))[0]
    expect not hints.has(words)
    hints.push(words)
    if obey(tab, words) { return hints }
  }
}

// Asks for the hints at each step, and returns all their words.
pub fn grant_in(tab: BrowserTab, promised: Int) -> List<Text> {
  var hints = List<Text>()
  for steps_left in reverse 1..=promised {
    expect tab.has_text(css(".advice"), "It can be done in {steps_left} step")
    tab.click("Hint")
    hints.append(take_step(tab))
  }

  expect tab.count(css(".delighted")) == 1
  hints
}
