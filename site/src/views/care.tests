import test_tabs { css, open_tab }

with test_tabs

test "the blackboard shows tonight's birthday in full" {
  tab = open_tab("/")
  tab.click("Bean, 0768")
  expect tab.texts(css(".shuffle .tiles")) == ["0768", "8760", "0768", "0678"]
  expect tab.texts(css(".column > div")) == ["8760", "− 0678", "8082"]
  expect tab.texts(css(".tomorrow .tiles")) == ["8082"]
}

test "a food changes just the chosen pet, for just one day" {
  tab = open_tab("/")
  tab.click("Momo, 9450")
  tab.click("Mirror melon")
  expect tab.texts(css(".shuffle .tiles")) == ["9450", "0549"]
  tab.click("Next day")
  expect tab.texts(css(".pet .tiles")) == ["2088", "0549", "8082"]
  expect tab.attribute("Birthday cake", "aria-pressed") == "true"
  expect tab.is_visible("1 day old")
}

test "a fifth digit is taken away in plain sight" {
  tab = open_tab("/")
  tab.click("Momo, 9450")
  tab.click("Double cherry")
  expect tab.texts(css(".column > div")) == ["9450", "× 2", "18900", "18900", "− 10000", "8900"]
  expect tab.is_visible("Five digits won't fit, so 10000 floats away.")
}

test "food is counted as it's served, taken back, eaten and grown" {
  tab = open_tab("/")
  expect tab.texts(css(".left")) == ["3", "2", "1"]
  tab.double_click("Double cherry")
  expect tab.texts(css(".left")) == ["3", "2", "0"]
  tab.click("Momo, 9450")
  expect tab.is_disabled("Double cherry")
  tab.click("Pip, 1233")
  tab.click("Mirror melon")
  expect tab.texts(css(".left")) == ["3", "1", "1"]
  tab.click("Next day")
  expect tab.texts(css(".left")) == ["3", "2", "1"]
  expect tab.is_visible("The garden grew a Mirror melon last night.")
}

test "tomorrow's creature is only a shadow until it has been met" {
  tab = open_tab("/")
  tab.click("Mirror melon")
  expect tab.is_visible("Someone new!") and tab.count(css(".tomorrow .shadow")) == 1
  tab.click("Next day")
  tab.click("Mirror melon")
  expect tab.is_visible("Tomorrow") and tab.count(css(".tomorrow .shadow")) == 0
}
