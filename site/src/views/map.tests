import test_tabs { BoundingBox, BrowserTab, css, open_blank_tab, open_tab, wait }
import ../rules/atlas
import ./helpers { drawn_in, open_with_pets }

with test_tabs

test "a new map has nothing on it yet" {
  tab = open_tab("/")
  tab.click("Map")
  expect tab.is_visible("0 of 55 stones found")
  expect tab.texts(css(".hillside text")) == ["6", "5", "4", "3", "2", "1", "0"]
  expect tab.count(css(".unknown")) == 55 and tab.count(css(".trail")) == 0
}

test "the map has the stones that pets have stood on, and the paths that they took" {
  tab = open_tab("/")
  for step in ["Next day", "Next day", "Next day", "Map"] { tab.click(step) }

  // Pip went 2088, 8532, 6174. Momo went 5175, 5994, 5355. Bean went 8262, 6354, 3087.
  expect tab.is_visible("9 of 55 stones found")
  expect tab.texts(css(".stone b"))
    == ["6174", "8532", "3087", "2088", "6354", "8262", "5355", "5994", "5175"]
  expect drawn_in(tab, "[aria-label='Stone 3087']") == "3087"
  expect tab.count(css(".trail")) == 6
  expect tab.texts(css(".place:has([aria-label='Stone 5355']) .flag")) == ["Momo"]
  tab.click("Stone 8262")
  expect tab.is_visible("4 birthdays from 6174")
  expect tab.texts(css(".onward .sum")) == ["8622 − 2268 = 6354"]
  expect tab.texts(css(".arrivals li")) == ["0748 8740 − 0478 = 8262"]
  expect tab.texts(css(".chosen .tiles, .onward .tiles")) == ["8262", "6354"]
  expect [".chosen", ".onward", ".arrivals"].map(place => drawn_in(tab, place))
    == ["8262", "6354", "0748"]
  expect tab.count(css(".lit")) == 2 and tab.count(css("#trail-8262.lit, #trail-6354.lit")) == 2
  tab.click("Stone 3087")
  expect drawn_in(tab, ".chosen") == "3087"
  expect tab.is_visible("No pet has had a birthday here yet.")
}

test "the map opens on the chosen pet's stone, or else on the farthest that's been found" {
  tab = open_tab("/")
  for step in ["Next day", "Plus-one berry", "Next day"] { tab.click(step) }
  expect tab.texts(css(".pet[aria-pressed=true] .tiles")) == ["2089"]
  tab.click("Map")
  chosen = css(".stone[aria-pressed=true] b, .chosen .tiles, .chosen p")
  expect tab.texts(chosen) == ["5175", "5175", "6 birthdays from 6174"]
  for step in ["Meadow", "Bean, 6354", "Map"] { tab.click(step) }
  expect tab.texts(chosen) == ["6354", "6354", "3 birthdays from 6174"]
}

test "a night with another food draws no path" {
  tab = open_tab("/")
  for step in ["Next day", "Plus-one berry", "Next day", "Map"] { tab.click(step) }
  expect tab.count(css("#trail-2088")) == 0 and tab.count(css("#trail-5175")) == 1
}

test "a night's rest draws no path, and is undone like any other" {
  tab = open_tab("/")
  for step in ["Next day", "Rest", "Next day", "Next day", "Map"] { tab.click(step) }
  expect tab.is_visible("Stone 2088") and not tab.is_visible("Stone 8532")
  expect tab.count(css("#trail-2088")) == 0 and tab.count(css("#trail-5175")) == 1
  for step in ["Meadow", "Undo", "Undo", "Undo"] { tab.click(step) }
  expect tab.texts(css(".sun, .free-hammocks")) == ["Day 2", "2 hammocks free"]
}

test "a path is drawn from its stone down to the next one" {
  tab = open_tab("/")
  for step in ["Next day", "Next day", "Map"] { tab.click(step) }
  tab.click("Stone 8262")
  (from, to, trail) = (
    tab.bounding_box("Stone 2088"),
    tab.bounding_box("Stone 8532"),
    tab.bounding_box(css("#trail-2088")),
  )
  expect from.y < trail.y < from.y + from.height
  expect to.y < trail.y + trail.height < to.y + to.height
  expect ((from.x + to.x + from.width) - (2.0 * trail.x + trail.width)).abs() < 4.0
  expect tab.is_visible("4 birthdays from 6174")
}

test "0000 is on the map by itself, and its path from four of a kind keeps its zeros" {
  tab = open_with_pets(["0000", "0000"])
  tab.click("Map")
  expect tab.is_visible("Asleep on a cloud, far from 6174")
  expect tab.texts(css(".arrivals li")) == ["No pet has come here by a birthday yet."]
  expect tab.texts(css(".flag")) == ["2 pets"]
  for step in ["Meadow", "Growing pod", "Next day", "Next day", "Map"] { tab.click(step) }
  expect tab.texts(css(".stone b, .chosen .tiles")) == ["0000", "0000"]
  expect tab.texts(css(".onward .sum, .arrivals .sum"))
    == ["0000 − 0000 = 0000", "1111 − 1111 = 0000"]
  expect tab.count(css(".trail")) == 0
}

fn is_in_frame(tab: BrowserTab, target: Str) -> Bool {
  (frame, stone) = (tab.bounding_box(css(".frame")), tab.bounding_box(target))
  frame.x <= stone.x
    and stone.x + stone.width <= frame.x + frame.width
    and frame.y <= stone.y
    and stone.y + stone.height <= frame.y + frame.height
}

// The map after three nights, zoomed in twice.
fn open_zoomed_map() -> BrowserTab {
  tab = open_tab("/")
  for step in ["Next day", "Next day", "Next day", "Map", "Zoom in", "Zoom in"] { tab.click(step) }
  wait(1s)
  tab
}

test "each stone that the keyboard reaches comes into the frame, at the same zoom" {
  set_time_limit(120s)
  tab = open_zoomed_map()
  width = tab.bounding_box(css(".hillside")).width
  stones = tab.texts(css(".stone b"))
  expect stones.size == 9 and width > 3.9 * tab.bounding_box(css(".frame")).width
  tab.focus(css(".frame [tabindex='0']"))
  for (key, order) in [("tab", stones), ("shift+tab", stones[..8].reversed())] {
    for stone in order {
      tab.press(key)
      wait(1s)
      expect tab.is_focused("Stone {stone}") and is_in_frame(tab, "Stone {stone}")
      expect (tab.bounding_box(css(".hillside")).width - width).abs() < 0.5
    }
  }
}

test "the keyboard can be seen on every stone, at every zoom, in a window of any shape" {
  set_time_limit(120s)
  tab = open_with_pets(["6174"], also_met: atlas.stones.map(stone => "{stone}"))
  (across, down) = each((320, 700), (1280, 500))
  tab.resize(across, down)
  tab.click("Map")

  // The map opens zoomed in on a phone.
  if across == 320 { tab.click("Zoom out") }
  for _ in 0..each(0, 1, 2) { tab.click("Zoom in") }
  wait(1s)
  width = tab.bounding_box(css(".hillside")).width
  tab.focus(css(".frame [tabindex='0']"))
  for stone in atlas.stones {
    tab.press("tab")
    expect tab.is_focused("Stone {stone}") and is_in_frame(tab, "Stone {stone}")

    // A page only scrolls by whole pixels.
    box = tab.bounding_box("Stone {stone}")
    expect box.y > -1.0 and box.y + box.height < F64(down) + 1.0
  }

  expect (tab.bounding_box(css(".hillside")).width - width).abs() < 0.5
}

test "clicking a stone doesn't move a zoomed map, and dragging from one still does" {
  tab = open_tab("/")
  tab.resize(1280, 1000)
  for step in ["Next day", "Next day", "Next day", "Map", "Zoom in"] { tab.click(step) }
  wait(1s)
  before = tab.bounding_box(css(".hillside"))
  tab.click("Stone 6354")
  wait(1s)
  expect tab.texts(css(".chosen .tiles")) == ["6354"]
  expect tab.bounding_box(css(".hillside")) == before

  (frame, stone) = (tab.bounding_box(css(".frame")), tab.bounding_box("Stone 2088"))
  (x, y) = (stone.x - frame.x + 40.0, stone.y - frame.y + 40.0)
  tab.point_at(css(".frame"), x, y)
  tab.pointer_down()
  wait(1s)
  expect tab.is_focused("Stone 2088") and tab.bounding_box(css(".hillside")) == before
  tab.point_at(css(".frame"), x + 80.0, y)
  wait(1s)
  tab.pointer_up()
  after = tab.bounding_box(css(".hillside"))
  expect (after.x - before.x - 80.0).abs() < 1.0 and (after.y - before.y).abs() < 1.0
}

test "the whole map fits in a laptop's window, with 6174 and the zoom buttons" {
  tab = open_with_pets(["6174"], also_met: atlas.stones.map(stone => "{stone}"))
  tab.resize(1280, 800)
  tab.click("Map")
  wait(1s)
  for target in [css(".frame"), css(".hillside"), "Stone 6174", "Zoom in"] {
    box = tab.bounding_box(target)
    expect box.y >= 0.0 and box.y + box.height <= 800.0
  }

  expect tab.bounding_boxes(css(".stone b")).count(number => number.height >= 15.0) == 55
}

test "on a phone, the map opens on the chosen pet's stone, with numbers that can be read" {
  set_time_limit(120s)

  // These are at the foot, in three corners, and at the far right.
  form = each("6174", "0000", "4086", "8442", "9711")
  tab = open_with_pets([form], also_met: atlas.stones.map(stone => "{stone}"))
  tab.resize(390, 800)
  tab.click("Map")
  wait(1s)
  expect is_in_frame(tab, "Stone {form}")
  expect not tab.bounding_box("Stone {form}").overlaps(tab.bounding_box("Zoom in"))
  expect tab.bounding_boxes(css(".stone b")).count(number => number.height >= 15.0) == 55
  tab.click("Zoom out")
  wait(1s)
  expect ["4086", "9711", "6174"].all(stone => is_in_frame(tab, "Stone {stone}"))
}

fn open_map_by_touch(across: Int, down: Int) -> BrowserTab {
  tab = open_blank_tab()
  tab.add_touch_screen()
  tab.resize(across, down)
  tab.visit("/")
  for step in ["Next day", "Map"] { tab.tap(step) }
  wait(1s)
  tab
}

// Both points are measured from the window's top left corner. The finger stops before it lifts.
fn swipe(tab: BrowserTab, from: (F64, F64), to: (F64, F64)) {
  page = tab.bounding_box(css("html"))
  tab.finger_down(css("html"), from.0 - page.x, from.1 - page.y)
  tab.finger_move(css("html"), to.0 - page.x, to.1 - page.y)
  wait(1s)
  tab.finger_up()
  wait(1s)
}

// Swipes until all of the target is in the window, keeping well inside its edges. The finger starts
// beside the map, or above or below it, if there's any such place.
fn swipe_to(tab: BrowserTab, target: Str, across: F64, down: F64) {
  starts = [0.5, 0.25, 0.75].flat_map(y => [0.5, 0.25, 0.75].map(x => (x * across, y * down)))
  for _ in 0..12 {
    box = tab.bounding_box(target)
    if box.y >= 0.0 and box.y + box.height <= down { return }
    map = tab.bounding_box(css(".frame"))
    (x, y) = starts.first_where(((x, y)) => not map.overlaps(BoundingBox {
      x: x - 20.0,
      y: y - 20.0,
      width: 40.0,
      height: 40.0,
    })) else starts[0]

    swipe(tab, (x, y), (x, if box.y < 0.0 { y + 0.24 * down } else { y - 0.24 * down }))
  }

  panic("no swipe reaches {target}")
}

test "on a phone that's held sideways, one finger gets to the stone's sums and back to the tabs" {
  set_time_limit(120s)
  (across, down) = each((667, 375), (640, 360), (568, 320))
  tab = open_map_by_touch(across, down)
  for target in [css(".arrivals .sum"), "Meadow"] { swipe_to(tab, target, F64(across), F64(down)) }
  expect tab.texts(css(".arrivals .sum")) == ["3321 − 1233 = 2088"]
}

test "one finger drags the map to 6174, whichever way up the phone is" {
  set_time_limit(120s)
  (across, down) = each((667, 375), (640, 360), (568, 320), (390, 800))
  tab = open_map_by_touch(across, down)
  pond = css(".pond")
  expect not is_in_frame(tab, pond)
  frame = tab.bounding_box(css(".frame"))
  (x, y) = (frame.x + frame.width / 2.0, frame.y + 150.0)
  for _ in 0..4 { swipe(tab, (x, y), (x, y - 130.0)) }
  expect tab.bounding_box(css(".frame")) == frame

  // 6174 hasn't been found yet, so its stone is the question mark in the pond.
  home = tab.bounding_boxes(css(".unknown")).filter(stone => stone.overlaps(tab.bounding_box(pond)))
  expect home.size == 1 and home[0].y + home[0].height <= frame.y + frame.height
  expect frame.x <= home[0].x and home[0].x + home[0].width <= frame.x + frame.width
}

// A zoomed map takes every swipe that starts on it, and the page may be scrolled to anywhere.
test "in a window of any shape, the map leaves a wide band for a finger to scroll the page by" {
  set_time_limit(120s)
  tab = open_map_by_touch(390, 800)
  down = each(280, 320, 390, 500, 600, 800, 1100)
  for across in [320, 400, 479, 480, 568, 699, 700, 799, 844, 860, 861, 932, 1100, 1400] {
    tab.resize(across, down)
    map = tab.bounding_box(css(".frame"))
    beside = max(map.x, F64(across) - map.x - map.width)
    expect beside >= 150.0 or map.height <= 0.75 * F64(down)
    expect map.width >= 220.0 and not tab.overflows_horizontally(css("html, .map .sheet"))
  }
}
