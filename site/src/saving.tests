// A game outlasts a reload, and one that's old, damaged or can't be saved isn't lost. What's left
// after the browser is killed is checked by test/killed_browser.py.
import json
import test_tabs { TabStorageArea, css, open_blank_tab, open_tab }
import ./rules/form { Digit }
import ./rules/game { Game }
import ./rules/meadow { forms }
import ./views/helpers { open_saved, press_start_again }

with test_tabs

test "undo takes back a day, and the game outlasts a reload" {
  tab = open_tab("/")
  expect tab.is_disabled("Undo")
  tab.click("Next day")
  tab.click("Next day")
  tab.click("Undo")
  tab.reload()
  expect tab.texts(css(".sun")) == ["Day 2"]
  expect tab.texts(css(".pet .tiles")) == ["2088", "5175", "8262"]
}

// As the first version of the page saved it. A life is checked as it's read, so a change to any
// food's arithmetic would also make a game like this unreadable, and a child would lose it.
const old_save = `{"day":9,"meadow":{"pets":[{"id":0,"name":"Pip","origin":{"hatched":"1233"},"past":[{"form":"1233","meal":"berry"},{"form":"1234","meal":"melon"},{"form":"4321","meal":"cherry"},{"form":"8642","meal":"peas"},{"form":"9753","meal":"pepper"},{"form":"0246","meal":"roll"},{"form":"2460","meal":"cookie"},{"form":"1230","meal":"cake"}],"form":"3087","dinner":"cake"},{"id":4,"name":"Tofu","origin":{"born":[{"name":"Pip","form":"3087"},{"name":"Momo","form":"6174"},"head_and_tail"]},"past":[],"form":"3177","dinner":"melon"}],"shelf":[["berry",2],["melon",0],["cherry",1]],"next_id":5},"journal":{"met":["1233","1234","3087","3177"],"birthdays":["1230"]},"visitor":{"wish":{"form":"7713","route":{"start":{"pet":4},"meals":["melon"]}},"gift":"roll","is_delighted":false},"helped":1,"harvest":"berry","has_egg":false}`

test "a game that an earlier version saved is read in full, and can be played on" {
  tab = open_saved(old_save, area: :local)
  expect tab.texts(css(".sun")) == ["Day 9"]
  expect tab.texts(css(".pet .tiles")) == ["3087", "3177"]
  expect tab.texts(css(".last-night")) == ["3210 − 0123 = 3087", "Baby of 3087 and 6174"]
  expect tab.texts(css(".left")) == ["2", "0", "1"]
  tab.click("Hatch an egg")
  expect tab.is_visible("Today's egg has hatched. There will be another tomorrow.")
  tab.click("Next day")
  expect tab.texts(css(".gate h2")) == ["You made 7713!"]
  tab.click("Album")
  expect tab.texts(css(".tally dd")) == ["2 of 30", "6 of 10,000", "1"]
}

// As the last version that used `:local` saved it.
const day_21: Str = embed "../../test/saves/day-21.json"

test "a game from before the move to a safer area opens as it was, and gives way to newer play" {
  tab = open_saved(day_21, area: :local)
  expect tab.texts(css(".sun")) == ["Day 21"]
  expect tab.texts(css(".pet .tiles")) == ["6174", "6174", "6174", "6084", "5085"]
  expect tab.texts(css(".left")) == ["3", "2", "3", "3"]
  expect tab.texts(css(".gate h2")) == ["Srinivasa would love to meet 2628"]
  tab.click("Life story")
  expect tab.has_text(css("dialog"), "4321 − 1234 = 3087")
  for step in ["Close", "Album"] { tab.click(step) }
  expect tab.texts(css(".tally dd"))[1..] == ["26 of 10,000", "1"]
  tab.click("Map")
  expect tab.is_visible("18 of 55 stones found") and tab.count(css(".trail")) == 15

  // Nothing is left out when it's saved again.
  for step in ["Meadow", "Next day", "Undo"] { tab.click(step) }
  expect tab.stored(:unsent, "menagerie") == day_21
  tab.click("Next day")
  tab.reload()
  expect tab.texts(css(".sun")) == ["Day 22"]
  press_start_again(tab)
  tab.reload()
  expect tab.texts(css(".sun")) == ["Day 1"]
}

test "a game from before there were hammocks opens whole, with both free, and a pet can rest in it" {
  tab = open_saved(day_21, area: each(:local, :unsent))
  expect tab.texts(css(".sun, .free-hammocks")) == ["Day 21", "2 hammocks free"]
  for step in ["Tofu, 5085", "Rest", "Undo"] { tab.click(step) }
  expect tab.stored(:unsent, "menagerie") == day_21
  for step in ["Rest", "Next day"] { tab.click(step) }
  tab.reload()
  expect tab.texts(css(".sun, .pet:has(.hammock) .tag")) == ["Day 22", "Tofu 5085"]
}

// What can happen to a saved game. An older version of the page may still be open in another tab.
type Happening = night | undo | start_again | reload | older_page_plays
type Happenings = List<Happening> where it.size <= 6

test "the latest play is kept where a crash can't take it, and an older game never replaces it" (
  had_old_save: Bool,
  happenings: Happenings,
) {
  set_time_limit(120s)
  tab = open_blank_tab()
  var older_game = if had_old_save { json.decode<Game>(old_save) } else { Game() }
  var older_text: Text? = if had_old_save { old_save } else { none }
  tab.store(:local, "menagerie", older_text)
  tab.visit("/")
  var latest: Game? = none
  var undos = List<Game>()
  for happening in happenings {
    var playing = latest else older_game
    match happening {
      :night => {
        tab.click("Next day")
        undos.push(playing)
        playing.play(:next_day, 0)
        latest = playing
      }
      :undo => if undos.pop() is some(before) {
        tab.click("Undo")
        latest = before
      }
      :start_again => {
        press_start_again(tab)
        undos.push(playing)
        latest = Game()
      }
      :reload => {
        tab.reload()
        undos.clear()
      }
      :older_page_plays => {
        older_game.play(:next_day, 0)
        older_text = json.encode(older_game)
        tab.store(:local, "menagerie", older_text)
      }
    }

    shown = latest else older_game
    expect tab.stored(:unsent, "menagerie") == latest.map(it => json.encode(it))
    expect tab.stored(:local, "menagerie") == older_text
    expect tab.texts(css(".sun")) == ["Day {shown.day}"]
    expect tab.texts(css(".pet .tiles")) == forms(shown.meadow)
    expect tab.is_disabled("Undo") == undos.is_empty()
  }
}

test "the player is told before a game that can't be read is replaced" {
  tab = open_saved(
    old_save.replace(`"gift":"roll"`, `"gift":"waffle"`),
    area: each(:local, :unsent),
  )
  expect tab.texts(css(".unreadable")) == [
    "The game that's saved in this browser can't be read. Reloading the page may help. If you play on, the game that you see here will take its place.",
  ]
}

test "a damaged save starts a new game" {
  tab = open_tab("/")
  tab.store(:unsent, "menagerie", `{"day":4,"meadow":{"pets":[]}}`)
  tab.reload()
  tab.click("Next day")
  expect tab.texts(css(".sun")) == ["Day 2"]
}

// A slip in a saved game: it's cut short, or one of its characters has become a digit.
type Damage = cut(at: u16) | digit(at: u16, Digit)

fn damaged(save: Str, damage: Damage) -> Text {
  match damage {
    :cut(at) => save[..Int(at) % save.size]
    :digit(at, digit) => {
      place = Int(at) % save.size
      "{save[..place]}{digit}{save[place + 1..]}"
    }
  }
}

test "a damaged save is either played on, or else the player is told and its text is kept" (
  damage: Damage,
  was_open: Bool,
  is_older: Bool,
) {
  set_time_limit(120s)
  save = damaged(old_save, damage)
  area = if is_older { TabStorageArea.local } else { :unsent }
  tab = open_saved(if was_open { old_save } else { save }, area: area)
  if was_open { tab.store(area, "menagerie", save) }
  decoded = json.try_decode<Game>(save)
  expect tab.count(css(".unreadable")) == if decoded is none { 1 } else { 0 }
  tab.click("Next day")
  expect tab.count(css(".unreadable")) == 0
  if decoded is some(found) {
    expect tab.texts(css(".sun")) == ["Day {found.day + 1}"]
  } else {
    expect tab.stored(area, if is_older { "menagerie" } else { "menagerie.unread" }) == save
  }
}

test "an older game doesn't come back when the latest can't be read" {
  tab = open_saved(old_save, area: :local)
  tab.click("Next day")
  tab.store(:unsent, "menagerie", "\{")
  expect tab.count(css(".unreadable")) == 1 and tab.texts(css(".sun")) == ["Day 10"]
  tab.reload()
  expect tab.count(css(".unreadable")) == 1 and tab.texts(css(".sun")) == ["Day 1"]
  tab.click("Next day")
  expect tab.texts(css(".sun")) == ["Day 2"] and tab.stored(:local, "menagerie") == old_save
}

test "a tab that still shows an older game doesn't play on from it, once it has changed" {
  tab = open_saved(old_save, area: :local)
  tab.store(each(:local, :unsent), "menagerie", json.encode(Game()), is_heard: false)
  tab.click("Next day")
  expect tab.texts(css(".sun")) == ["Day 1"]
  expect tab.is_visible("The game has changed in another tab. Take a look, and try again.")
}

test "an older game can be played on while nothing can be saved, and isn't lost" {
  tab = open_saved(old_save, area: :local)
  tab.set_storage_full(true)
  for step in ["Next day", "Next day", "Next day", "Undo"] { tab.click(step) }
  expect tab.texts(css(".sun")) == ["Day 11"]
  expect tab.is_visible("Your changes couldn't be saved on this device.")
  tab.reload()
  expect tab.texts(css(".sun")) == ["Day 9"]
}

test "the game goes on when it can't be saved, and the player is told" {
  tab = open_tab("/")
  tab.click("Next day")
  tab.set_storage_full(true)
  for step in ["Next day", "Next day", "Next day", "Undo"] { tab.click(step) }
  expect tab.texts(css(".sun")) == ["Day 4"]
  expect tab.is_visible("Your changes couldn't be saved on this device.")
  tab.set_storage_full(false)
  tab.click("Next day")
  tab.reload()
  expect tab.texts(css(".sun")) == ["Day 5"]
}
