import test_tabs { css, open_tab }
import ../rules/game { Game, Move }
import ./helpers { drawn_in_each, open_game }

with test_tabs

test "a life story has every change, and folds up the days that were alike" {
  tab = open_tab("/")
  for step in ["Make a baby", "Parent Bean", "Baby 0238", "Double cherry"] { tab.click(step) }
  for _ in 0..12 { tab.click("Next day") }
  tab.click("Life story")
  expect tab.is_visible("Body and legs from Pip (1233), head and tail from Bean (0748)")
  expect tab.texts(css(".story .tiles"))
    == ["0238", "0476", "7173", "6354", "3087", "8352", "6174", "6174"]
  expect tab.texts(css(".story .sum")) == [
    "0238 × 2 = 0476",
    "7640 − 0467 = 7173",
    "7731 − 1377 = 6354",
    "6543 − 3456 = 3087",
    "8730 − 0378 = 8352",
    "8532 − 2358 = 6174",
    "7641 − 1467 = 6174",
  ]
  expect drawn_in_each(tab, ".story > li") == tab.texts(css(".story .tiles"))
  expect tab.texts(css(".story strong")).last() == "6 Birthday cakes"
  expect tab.texts(css(".story strong")).first() == "Born"
  expect tab.texts(css(".story strong:has(.food-cherry)")) == ["Double cherry"]
}

test "each run of rests is one entry, and isn't mixed up with birthdays that change nothing" {
  var game = Game()
  nights: List<Move> = [:next_day, :next_day]
  for move in nights
      + [Move.next_day, :rest(0)]
      + nights
      + [Move.get_up(0)]
      + nights
      + [Move.rest(0), :next_day] {
    game.play(move, 0)
  }

  tab = open_game(game)
  tab.click("Life story")
  expect tab.texts(css(".story strong"))[4..]
    == ["2 nights' rest", "2 Birthday cakes", "1 night's rest"]
  expect tab.texts(css(".story small"))[4..] == ["Stayed 6174", "7641 − 1467 = 6174", "Stayed 6174"]
  expect drawn_in_each(tab, ".story > li")[2..] == ["8532", "6174", "6174", "6174", "6174"]
}
