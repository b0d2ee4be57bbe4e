import test_tabs { BrowserTab, css }
import ../rules/form { Part }

// Reads back the one creature inside an element, by counting the features of each part as a child
// would. Its colors and its name for a screen reader have to agree.
pub fn drawn_in(tab: BrowserTab, selector: Str) -> Text {
  var digits = ""
  for part in Part.all {
    shape = "{selector} .part-{part.name}"
    features = tab.count(css("{shape} .counted"))
    expect tab.attribute(css(shape), "class") == "part part-{part.name} digit-{features}"
    digits.add("{features}")
  }

  name = tab.attribute(css("{selector} .creature"), "aria-label") else ""
  expect name.starts_with("{digits}: ") or name == "The shadow of {digits}"
  digits
}

// The same for each of some elements, which have to be all of their parent's children.
pub fn drawn_in_each(tab: BrowserTab, selector: Str) -> List<Text> {
  List.filled_by(tab.count(css(selector)), at => drawn_in(tab, "{selector}:nth-child({at + 1})"))
}
