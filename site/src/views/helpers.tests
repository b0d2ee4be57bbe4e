import json
import test_tabs { BrowserTab, TabStorageArea, css, open_tab }
import ../rules/form { Part }

// Reads back the one creature inside an element, by counting the features of each part as a child
// would. Its colors and its name for a screen reader have to agree.
pub fn drawn_in(tab: BrowserTab, selector: Str) -> Text {
  var digits = ""
  for part in Part.all {
    shape = "{selector} .part-{part.name}"
    features = tab.count(css("{shape} .counted"))
    expect tab.attribute(css(shape), "class") == "part part-{part.name} digit-{features}"
    digits.add("{features}")
  }

  name = tab.attribute(css("{selector} .creature"), "aria-label") else ""
  expect name.starts_with("{digits}: ") or name == "The shadow of {digits}"
  digits
}

// The same for each of some elements, which have to be all of their parent's children.
pub fn drawn_in_each(tab: BrowserTab, selector: Str) -> List<Text> {
  List.filled_by(tab.count(css(selector)), at => drawn_in(tab, "{selector}:nth-child({at + 1})"))
}

// Opens a game on its first day, with these pets, and more of every food than a test can eat.
pub fn open_with_pets(forms: [Text], also_met: [Text] = []) -> BrowserTab {
  pets = List.filled_by(forms.size, id => {
    form = forms[id]
    `{"id":ID,"name":"PetID","origin":{"hatched":"FORM"},"past":[],"form":"FORM","dinner":"cake"}`
      .replace("ID", "{id}")
      .replace("FORM", form)
  })

  shelf = ["berry", "melon", "cherry", "roll", "cookie", "pepper", "peas"].map(
    food => `["FOOD",99]`.replace("FOOD", food)
  )
  saved = `{"day":1,"meadow":{"pets":[PETS],"shelf":[SHELF],"next_id":6},"journal":{"met":MET}}`
    .replace("PETS", pets.join(","))
    .replace("SHELF", shelf.join(","))
    .replace("MET", json.encode(Set.of(forms + also_met)))
  tab = open_saved(saved)

  // A save that can't be read would start a new game instead.
  expect tab.texts(css(".pet .tiles")) == forms
  tab
}

pub fn ask_for(tab: BrowserTab, sticker: Str) {
  for step in ["Album", "Ask a visitor for {sticker}"] { tab.click(step) }
}

// Older versions of the page saved the game in `:local`.
pub fn open_saved(saved: Str, area: TabStorageArea = :unsent) -> BrowserTab {
  tab = open_tab("/")
  tab.store(area, "menagerie", saved, is_heard: false)
  tab.reload()
  tab
}
