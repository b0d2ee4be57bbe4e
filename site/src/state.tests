import json
import test_tabs { BrowserTab, TabStorageArea, css, open_blank_tab, open_tab, wait }
import ./rules/form { Digit }
import ./rules/meadow { forms }
import ./views/helpers { ask_for, open_saved, pet_named, press_start_again }

with test_tabs

// A tab that made one move, and was then frozen while another tab played on to day 6.
fn tab_left_behind() -> BrowserTab {
  other = open_tab("/", browser: "other")
  for _ in 0..5 { other.click("Next day") }
  tab = open_tab("/")
  tab.click("Next day")
  tab.store(:unsent, "menagerie", other.stored(:unsent, "menagerie"), is_heard: false)
  expect tab.texts(css(".sun")) == ["Day 2"]
  tab
}

test "undo doesn't erase moves that this tab never heard about" {
  tab = tab_left_behind()
  tab.click("Undo")
  expect tab.texts(css(".sun")) == ["Day 6"] and tab.is_disabled("Undo")
  tab.reload()
  expect tab.texts(css(".sun")) == ["Day 6"]
}

test "a tab that was left behind shows the latest game, and then carries on from it" {
  tab = tab_left_behind()
  tab.click("Next day")
  expect tab.texts(css(".sun")) == ["Day 6"]
  tab.click("Next day")
  expect tab.texts(css(".sun")) == ["Day 7"]
  tab.click("Undo")
  expect tab.texts(css(".sun")) == ["Day 6"] and tab.is_disabled("Undo")
}

test "a tab that was left behind catches up as soon as it's looked at" {
  tab = tab_left_behind()
  tab.hide()
  tab.show()
  expect tab.texts(css(".sun")) == ["Day 6"] and tab.is_disabled("Undo")
  tab.click("Next day")
  expect tab.texts(css(".sun")) == ["Day 7"]
}

test "looking away and back loses no move and no Undo, even while nothing can be saved" {
  tab = open_tab("/")
  tab.click("Next day")
  tab.set_storage_full(each(false, true))
  tab.click("Next day")
  tab.hide()
  tab.show()
  expect tab.texts(css(".sun")) == ["Day 3"]
  for _ in 0..2 { tab.click("Undo") }
  expect tab.texts(css(".sun")) == ["Day 1"]
}

test "undoing Start again brings back the latest game, even in a tab that was left behind" {
  tab = tab_left_behind()
  press_start_again(tab)
  expect tab.texts(css(".sun")) == ["Day 1"]
  tab.click("Undo")
  expect tab.texts(css(".sun")) == ["Day 6"] and tab.is_disabled("Undo")
}

test "a tab that was left behind doesn't make a different baby from the one on the card" {
  tab = tab_left_behind()
  for step in ["Make a baby", "Parent Bean", "Baby 2062"] { tab.click(step) }
  expect tab.texts(css(".pet .tiles")) == ["6174", "8082", "6174"]
}

test "a tab that was left behind doesn't ask for a sticker, and stays in the album" {
  tab = tab_left_behind()
  latest = tab.stored(:unsent, "menagerie")
  ask_for(tab, "Contented")
  expect tab.is_visible("The game has changed in another tab. Take a look, and try again.")
  expect tab.stored(:unsent, "menagerie") == latest and tab.count(css(".album")) == 1
}

test "a goodbye doesn't take a new pet that was given the same name while the question was open" {
  (asking, other) = (open_tab("/"), open_tab("/"))
  other.click("Hatch an egg")
  for step in [pet_named("Ziggy"), "Say goodbye"] { asking.click(step) }
  for step in ["Undo", "Pip, 1233", "Make a baby", "Parent Bean", "Baby 0238"] { other.click(step) }
  asking.click("Wave goodbye")
  expect asking.texts(css(".pet .tiles")) == ["1233", "9457", "0748", "0238"]
}

// The clicks for each kind of move. The last one makes it.
const ways_to_move: List<List<Text>> = [
  ["Mirror melon"],
  ["Rest"],
  ["Momo, 9457", "Rest", "Get up"],
  ["Next day"],
  ["Hatch an egg"],
  ["Make a baby", "Parent Bean", "Baby 0238"],
  ["Say goodbye", "Wave goodbye"],
  ["Another wish"],
  ["Plus-one berry", "Next day", "Take 3 Roly-polies"],
]

test "a move is only made on the game that was showing when it was chosen" {
  set_time_limit(120s)
  mine = ways_to_move[each(0..ways_to_move.size)]

  // A tab that hears of a change shows it, unless a question is in the way.
  is_heard = mine.has("Say goodbye") and each(false, true)
  tab = open_tab("/")
  for theirs in [
    some(Move.serve(0, :cherry)), :rest(2), :next_day, :hatch_egg, :say_goodbye(0), none,
  ] {
    tab.store(:unsent, "menagerie", json.encode(Game()))
    tab.press("escape")
    for step in mine[..mine.size - 1] { tab.click(step) }

    // The other tab makes a move, or else starts again and plays a day.
    var latest = json.decode<Game>(tab.stored(:unsent, "menagerie") else "")
    if theirs is none { latest = Game() }
    latest.play(theirs else :next_day, 0)

    tab.store(:unsent, "menagerie", json.encode(latest), is_heard: is_heard)
    tab.click(mine[mine.size - 1])
    expect tab.stored(:unsent, "menagerie") == json.encode(latest)
    expect tab.texts(css(".pet .tiles")) == forms(latest.meadow)
    expect tab.is_visible("The game has changed in another tab. Take a look, and try again.")
    wait(10s)
  }
}

// As the first version of the page saved it. A life is checked as it's read, so a change to any
// food's arithmetic would also make a game like this unreadable, and a child would lose it.
const old_save = `{"day":9,"meadow":{"pets":[{"id":0,"name":"Pip","origin":{"hatched":"1233"},"past":[{"form":"1233","meal":"berry"},{"form":"1234","meal":"melon"},{"form":"4321","meal":"cherry"},{"form":"8642","meal":"peas"},{"form":"9753","meal":"pepper"},{"form":"0246","meal":"roll"},{"form":"2460","meal":"cookie"},{"form":"1230","meal":"cake"}],"form":"3087","dinner":"cake"},{"id":4,"name":"Tofu","origin":{"born":[{"name":"Pip","form":"3087"},{"name":"Momo","form":"6174"},"head_and_tail"]},"past":[],"form":"3177","dinner":"melon"}],"shelf":[["berry",2],["melon",0],["cherry",1]],"next_id":5},"journal":{"met":["1233","1234","3087","3177"],"birthdays":["1230"]},"visitor":{"wish":{"form":"7713","route":{"start":{"pet":4},"meals":["melon"]}},"gift":"roll","is_delighted":false},"helped":1,"harvest":"berry","has_egg":false}`

test "a game that an earlier version saved is read in full, and can be played on" {
  tab = open_saved(old_save, area: :local)
  expect tab.texts(css(".sun")) == ["Day 9"]
  expect tab.texts(css(".pet .tiles")) == ["3087", "3177"]
  expect tab.texts(css(".last-night")) == ["3210 − 0123 = 3087", "Baby of 3087 and 6174"]
  expect tab.texts(css(".left")) == ["2", "0", "1"]
  tab.click("Hatch an egg")
  expect tab.is_visible("Today's egg has hatched. There will be another tomorrow.")
  tab.click("Next day")
  expect tab.texts(css(".gate h2")) == ["You made 7713!"]
  tab.click("Album")
  expect tab.texts(css(".tally dd")) == ["2 of 30", "6 of 10,000", "1"]
}

// As the last version that used `:local` saved it.
const day_21: Str = embed "../../test/saves/day-21.json"

test "a game from before the move to a safer area opens as it was, and gives way to newer play" {
  tab = open_saved(day_21, area: :local)
  expect tab.texts(css(".sun")) == ["Day 21"]
  expect tab.texts(css(".pet .tiles")) == ["6174", "6174", "6174", "6084", "5085"]
  expect tab.texts(css(".left")) == ["3", "2", "3", "3"]
  expect tab.texts(css(".gate h2")) == ["Srinivasa would love to meet 2628"]
  tab.click("Life story")
  expect tab.has_text(css("dialog"), "4321 − 1234 = 3087")
  for step in ["Close", "Album"] { tab.click(step) }
  expect tab.texts(css(".tally dd"))[1..] == ["26 of 10,000", "1"]
  tab.click("Map")
  expect tab.is_visible("18 of 55 stones found") and tab.count(css(".trail")) == 15

  // Nothing is left out when it's saved again.
  for step in ["Meadow", "Next day", "Undo"] { tab.click(step) }
  expect tab.stored(:unsent, "menagerie") == day_21
  tab.click("Next day")
  tab.reload()
  expect tab.texts(css(".sun")) == ["Day 22"]
  press_start_again(tab)
  tab.reload()
  expect tab.texts(css(".sun")) == ["Day 1"]
}

test "a game from before there were hammocks opens whole, with both free, and a pet can rest in it" {
  tab = open_saved(day_21, area: each(:local, :unsent))
  expect tab.texts(css(".sun, .free-hammocks")) == ["Day 21", "2 hammocks free"]
  for step in ["Tofu, 5085", "Rest", "Undo"] { tab.click(step) }
  expect tab.stored(:unsent, "menagerie") == day_21
  for step in ["Rest", "Next day"] { tab.click(step) }
  tab.reload()
  expect tab.texts(css(".sun, .pet:has(.hammock) .tag")) == ["Day 22", "Tofu 5085"]
}

// What can happen to a saved game. An older version of the page may still be open in another tab.
type Happening = night | undo | start_again | reload | older_page_plays
type Happenings = List<Happening> where it.size <= 6

test "the latest play is kept where a crash can't take it, and an older game never replaces it" (
  had_old_save: Bool,
  happenings: Happenings,
) {
  set_time_limit(120s)
  tab = open_blank_tab()
  var older_game = if had_old_save { json.decode<Game>(old_save) } else { Game() }
  var older_text: Text? = if had_old_save { old_save } else { none }
  tab.store(:local, "menagerie", older_text)
  tab.visit("/")
  var latest: Game? = none
  var undos = List<Game>()
  for happening in happenings {
    var playing = latest else older_game
    match happening {
      :night => {
        tab.click("Next day")
        undos.push(playing)
        playing.play(:next_day, 0)
        latest = playing
      }
      :undo => if undos.pop() is some(before) {
        tab.click("Undo")
        latest = before
      }
      :start_again => {
        press_start_again(tab)
        undos.push(playing)
        latest = Game()
      }
      :reload => {
        tab.reload()
        undos.clear()
      }
      :older_page_plays => {
        older_game.play(:next_day, 0)
        older_text = json.encode(older_game)
        tab.store(:local, "menagerie", older_text)
      }
    }

    shown = latest else older_game
    expect tab.stored(:unsent, "menagerie") == latest.map(it => json.encode(it))
    expect tab.stored(:local, "menagerie") == older_text
    expect tab.texts(css(".sun")) == ["Day {shown.day}"]
    expect tab.texts(css(".pet .tiles")) == forms(shown.meadow)
    expect tab.is_disabled("Undo") == undos.is_empty()
  }
}

test "the player is told before a game that can't be read is replaced" {
  tab = open_saved(
    old_save.replace(`"gift":"roll"`, `"gift":"waffle"`),
    area: each(:local, :unsent),
  )
  expect tab.texts(css(".unreadable")) == [
    "The game that's saved in this browser can't be read. Reloading the page may help. If you play on, the game that you see here will take its place.",
  ]
}

// A slip in a saved game: it's cut short, or one of its characters has become a digit.
type Damage = cut(at: u16) | digit(at: u16, Digit)

fn damaged(save: Str, damage: Damage) -> Text {
  match damage {
    :cut(at) => save[..Int(at) % save.size]
    :digit(at, digit) => {
      place = Int(at) % save.size
      "{save[..place]}{digit}{save[place + 1..]}"
    }
  }
}

test "a damaged save is either played on, or else the player is told and its text is kept" (
  damage: Damage,
  was_open: Bool,
  is_older: Bool,
) {
  set_time_limit(120s)
  save = damaged(old_save, damage)
  area = if is_older { TabStorageArea.local } else { :unsent }
  tab = open_saved(if was_open { old_save } else { save }, area: area)
  if was_open { tab.store(area, "menagerie", save) }
  decoded = json.try_decode<Game>(save)
  expect tab.count(css(".unreadable")) == if decoded is none { 1 } else { 0 }
  tab.click("Next day")
  expect tab.count(css(".unreadable")) == 0
  if decoded is some(found) {
    expect tab.texts(css(".sun")) == ["Day {found.day + 1}"]
  } else {
    expect tab.stored(area, if is_older { "menagerie" } else { "menagerie.unread" }) == save
  }
}

test "an older game doesn't come back when the latest can't be read" {
  tab = open_saved(old_save, area: :local)
  tab.click("Next day")
  tab.store(:unsent, "menagerie", "\{")
  expect tab.count(css(".unreadable")) == 1 and tab.texts(css(".sun")) == ["Day 10"]
  tab.reload()
  expect tab.count(css(".unreadable")) == 1 and tab.texts(css(".sun")) == ["Day 1"]
  tab.click("Next day")
  expect tab.texts(css(".sun")) == ["Day 2"] and tab.stored(:local, "menagerie") == old_save
}

test "a tab that still shows an older game doesn't play on from it, once it has changed" {
  tab = open_saved(old_save, area: :local)
  tab.store(each(:local, :unsent), "menagerie", json.encode(Game()), is_heard: false)
  tab.click("Next day")
  expect tab.texts(css(".sun")) == ["Day 1"]
  expect tab.is_visible("The game has changed in another tab. Take a look, and try again.")
}

test "an older game can be played on while nothing can be saved, and isn't lost" {
  tab = open_saved(old_save, area: :local)
  tab.set_storage_full(true)
  for step in ["Next day", "Next day", "Next day", "Undo"] { tab.click(step) }
  expect tab.texts(css(".sun")) == ["Day 11"]
  expect tab.is_visible("Your changes couldn't be saved on this device.")
  tab.reload()
  expect tab.texts(css(".sun")) == ["Day 9"]
}

test "the game goes on when it can't be saved, and the player is told" {
  tab = open_tab("/")
  tab.click("Next day")
  tab.set_storage_full(true)
  for step in ["Next day", "Next day", "Next day", "Undo"] { tab.click(step) }
  expect tab.texts(css(".sun")) == ["Day 4"]
  expect tab.is_visible("Your changes couldn't be saved on this device.")
  tab.set_storage_full(false)
  tab.click("Next day")
  tab.reload()
  expect tab.texts(css(".sun")) == ["Day 5"]
}

test "each kind of move is saved where a crash can't take it, and undo takes back one at a time" {
  tab = open_tab("/")
  moves: List<List<Text>> = [
    ["Plus-one berry"],
    ["Next day"],
    ["Take 3 Roly-polies"],
    ["Rest"],
    ["Get up"],
    ["Another wish"],
    ["Album", "Ask a visitor for Taxicab"],
    ["Hatch an egg"],
    ["Pip, 1234", "Make a baby", "Parent Momo", "Baby 1275"],
    ["Say goodbye", "Wave goodbye"],
    ["How to play", "Start again", "Clear it all"],
  ]

  // This gets the new game saved.
  for step in ["Next day", "Undo"] { tab.click(step) }
  var saves = List<Text?>()
  for steps in moves {
    saves.push(tab.stored(:unsent, "menagerie"))
    for step in steps { tab.click(step) }
    expect tab.stored(:unsent, "menagerie") != saves[saves.size - 1]
  }

  for save in saves.reversed() {
    tab.click("Undo")
    expect tab.stored(:unsent, "menagerie") == save
  }

  expect tab.is_disabled("Undo")
}

test "a move that's refused, or that changes nothing, isn't a step to undo" {
  tab = open_tab("/")
  for step in ["Birthday cake", "Hatch an egg", "Hatch an egg", "Undo"] { tab.click(step) }
  expect tab.count(css(".pet")) == 3 and tab.is_disabled("Undo")
}

test "pressing a button that's refused again and again doesn't bury the meadow in notices" {
  tab = open_tab("/")
  for _ in 0..12 { tab.click("Hatch an egg") }
  expect 1 <= tab.count(css(".toast")) <= 3
}

test "wild eggs aren't all alike" {
  tab = open_tab("/")
  var hatched = Set<Text>()
  for _ in 0..3 {
    tab.click("Hatch an egg")
    hatched.add(tab.texts(css(".care .number"))[0])
    tab.click("Next day")
  }

  expect hatched.size == 3
  expect hatched.any(form => not form.starts_with("0"))
}
