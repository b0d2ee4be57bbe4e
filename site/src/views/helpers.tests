import test_tabs { BrowserTab, css }
import ../rules/form { Part }

// Reads a creature's four digits back from the parts that are drawn inside an element.
pub fn drawn_in(tab: BrowserTab, selector: Str) -> Text {
  var digits = ""
  for part in Part.all {
    for digit in 0..10 {
      if tab.count(css("{selector} .part-{part.name}.digit-{digit}")) > 0 { digits.add("{digit}") }
    }
  }

  digits
}
