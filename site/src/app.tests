import test_tabs { css, open_tab }

test "each part has as many things to count as its digit" with test_tabs {
  tab = open_tab("/")
  for digit in 0..10 {
    for part in ["head", "body", "legs", "tail"] {
      expect tab.count(css("[aria-label^='{digit}{digit}{digit}{digit}'] .part-{part} .counted"))
        == digit
    }
  }
}
