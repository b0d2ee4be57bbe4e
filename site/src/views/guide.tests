import test_tabs { css, open_tab }
import ./helpers { drawn_in, drawn_in_each }

with test_tabs

test "the guide draws any four digits, and shows their birthdays" {
  tab = open_tab("/")
  tab.click("Guide")
  tab.click("0: a seal with no ears")
  tab.click("3: three stripes")
  tab.click("7: seven socks")
  tab.click("8: eight beads")
  expect tab.is_visible("It's a seal with no ears, three stripes, seven socks and eight beads.")
  expect tab.is_visible("On cake alone, it's 6174 after 2 birthdays")
  expect tab.texts(css(".story .sum")) == ["8730 − 0378 = 8352", "8532 − 2358 = 6174"]
  expect tab.texts(css(".story .tiles")) == ["0378", "8352", "6174"]
  expect drawn_in(tab, ".specimen") == "0378"
  expect drawn_in_each(tab, ".story > li") == ["0378", "8352", "6174"]
}

test "the guide opens on 2026, remembers what was tried, and changes nothing in the game" {
  tab = open_tab("/")
  tab.click("Guide")
  expect tab.texts(css(".specimen .tiles, .future h2"))
    == ["2026", "On cake alone, it's 6174 after 6 birthdays"]
  for part in Part.all {
    tab.click(css(".choices[aria-label={part.name}] button.digit-{contented.digit(part)}"))
  }

  expect tab.texts(css(".future h2")) == ["No birthday will ever change 6174"]
  expect tab.texts(css(".earns li")) == ["Contented"]
  tab.click("Album")
  expect tab.texts(css(".tally dd")) == ["0 of 30", "3 of 10,000", "0"]
  tab.click("Meadow")
  expect tab.is_disabled("Undo")
  tab.click("Guide")
  expect tab.texts(css(".specimen .tiles")) == ["6174"]
}

test "each part has as many things to count as its digit" {
  tab = open_tab("/")
  tab.click("Guide")
  for digit in 0..10 {
    for part in Part.all {
      tab.click("{digit}: {part_name(part, digit)}")
      expect tab.count(css(".specimen .part-{part.name} .counted")) == digit
      choice = ".choices[aria-label={part.name}] [aria-pressed=true]"
      expect tab.count(css("{choice} .part-{part.name}.digit-{digit}")) == 1
      expect tab.count(css("{choice} .counted")) == digit
    }

    expect tab.texts(css(".specimen .tiles")) == ["{digit}".repeat(4)]
    expect tab.is_visible("No birthday will ever change 0000") == (digit == 0)
  }

  expect tab.is_visible("It escapes 6174, and falls asleep as 0000")
  expect tab.texts(css(".earns li")) == ["Odd squad", "All nines"]
}

test "every head is in front, every tail is behind, and all the legs are underneath" {
  set_time_limit(120s)
  tab = open_tab("/")
  tab.click("Guide")
  for digit in 0..10 {
    for part in Part.all { tab.click("{digit}: {part_name(part, digit)}") }
    [head, body, legs, tail] = Part.all.map(
      part => tab.bounding_box(css(".specimen .part-{part.name}"))
    ) else panic("there are four parts")
    expect head.x < body.x and head.y < body.y
    expect tail.x + tail.width > body.x + body.width
    expect legs.y > body.y and legs.y + legs.height > body.y + body.height
  }
}
