import test_tabs { css, open_tab, wait }
import ./views/helpers { drawn_in }

with test_tabs

test "every screen fits across a phone and a tablet, with Next day in reach" {
  set_time_limit(120s)
  tab = open_tab("/")
  tab.resize(each(360, 900), 700)
  for step in ["Hatch an egg", "Next day", "Hatch an egg", "Double cherry", "Next day"] {
    tab.click(step)
  }

  button = tab.bounding_box("Next day")
  expect button.y + button.height <= 700.0
    and not tab.overflows_horizontally(css(".pasture footer"))
  (left, right) =
    (tab.bounding_box(css("li:nth-child(1) .spot")), tab.bounding_box(css("li:nth-child(2) .spot")))
  expect left.x + left.width <= right.x + 1.0
  wait(10s)
  for title in ["Album", "Map", "Guide", "Meadow"] {
    tab.click(title)
    expect not tab.overflows_horizontally(css("html"))
  }
}

test "no run of clicks breaks the page" {
  set_time_limit(120s)
  open_tab("/").run_random_steps(80)
}

test "the mascot is 6174" { expect drawn_in(open_tab("/"), "h1") == "6174" }
