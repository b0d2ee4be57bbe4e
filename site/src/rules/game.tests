import ./form { Number }
import ./journal { journal_with }
import ./meadow { forms, meadow_with }
import ./routes { Route, short_routes }
import ./visitor { Wish }

// A game on its first day. Like a save, it's taken on trust: the journal has only `met`, and the
// wish needn't be in reach. With no wish, the gate is empty.
pub fn game_with(meadow: Meadow, met: [Form] = [], wish: Form? = none, helped: Size = 0) -> Game {
  route = Route { start: :pet(0), meals: [] }
  visitor = wish.map(form => Visitor { wish: Wish { form, route }, gift: :roll })
  Game { day: 1, meadow, journal: journal_with(met), visitor, helped }
}

// A new game's pets and food, with any others that are given.
pub fn first_meadow(pets: [Number] = [], foods: [Meal] = []) -> Meadow {
  var meadow = Game().meadow
  for number in pets { meadow.hatch(Form.of(number)) }
  for food in foods { meadow.stock(food, 1) }
  meadow
}

fn grant_first_wish(edit game: Game) {
  game.play(:serve(0, :berry), 0)
  game.play(:next_day, 0)
}

test "the first wish takes one berry, and its gift is a new food" {
  var game = Game()
  expect game.visitor?.wish.form == Form.of(1234)
  expect game.play(:take_gift, 0) fails Refusal.no_gift
  grant_first_wish(edit game)
  expect forms(game.meadow) == ["1234", "5175", "8262"]
  game.play(:take_gift, 0)
  expect game.meadow.owned(:roll) == 3 and game.helped == 1
  expect game.play(:take_gift, 0) fails Refusal.no_gift
}

test "a gift that has been earned waits, whatever happens next" {
  var game = Game()
  grant_first_wish(edit game)
  for move in [Move.next_day, :ask_for_another, :say_goodbye(0), :take_gift] { game.play(move, 0) }
  expect game.helped == 1
}

test "left alone, the pets settle down and the garden fills the shelf" {
  var game = Game()
  game.play(:next_day, 0)
  expect game.harvest == Meal.cherry
  for _ in 0..6 { game.play(:next_day, 0) }
  expect forms(game.meadow) == ["6174", "6174", "6174"]
  expect game.meadow.shelf.values() == [3, 3, 3] and game.harvest is none
}

test "days pass as usual when every pet rests, but nobody has a birthday" {
  var game = Game()
  for move in [Move.hatch_egg, :say_goodbye(3), :say_goodbye(2), :rest(0), :rest(1), :next_day] {
    game.play(move, 0)
  }

  expect game.day == 2 and game.has_egg and game.harvest == Meal.cherry
  expect forms(game.meadow) == ["1233", "9457"] and game.meadow.pets.all(pet => pet.age() == 1)
  expect game.journal.birthdays.is_empty()
}

test "there's one wild egg a day" {
  var game = Game()
  game.play(:hatch_egg, 120_042)
  expect forms(game.meadow).last() == "0042"
  expect game.play(:hatch_egg, 0) fails Refusal.no_egg
  game.play(:next_day, 0)
  game.play(:hatch_egg, 0)
}

// Takes the first step of a short route, and gives how long that route was.
fn follow_route(edit game: Game, wanted: Form) -> Int {
  route = short_routes(game.meadow).get(wanted) else panic("the route has gone")
  match route.start {
    :baby(first, second, share) => game.play(:breed(first, second, share), 0)
    :pet(id) => {
      game.play(:serve(id, route.meals[0]), 0)
      game.play(:next_day, 0)
    }
  }

  route.steps()
}

test "following short routes grants every wish in a long game" {
  set_time_limit(120s)
  var game = Game()
  for round in 0..40 {
    wish = game.visitor?.wish else panic("nobody came")
    var steps_left = wish.route.steps()
    while game.visitor?.is_delighted == false {
      expect 1 <= follow_route(edit game, wish.form) <= steps_left
      steps_left -= 1
    }

    if not game.meadow.has_room() { game.play(:say_goodbye(game.meadow.pets[0].id), 0) }
    game.play(:take_gift, round * 7919)
  }

  expect game.helped == 40 and game.meadow.shelf.size == 7
}

test "each new wish is granted by its own route, whatever is in the bowls" {
  var game = Game()
  for round in 0..12 {
    for pet in copy game.meadow.pets {
      if game.meadow.on_shelf(:berry) > 0 { game.play(:serve(pet.id, :berry), 0) }
    }

    grant_wish(edit game, copy game.visitor else panic("nobody came"), 0)
    game.play(:take_gift, round * 7919)
  }

  expect game.helped == 12
}

test "any moves leave a game that can be saved, and a refused move changes nothing" (
  moves: List<(Move, Size)>,
) {
  var game = Game()
  for (move, luck) in moves {
    before = copy game
    game.play(move, luck) catch _ { expect game == before }
  }

  expect json.try_decode<Game>(json.encode(game)) == game
}

// The only pet is 6174, which cake can't change, and this is the only food.
fn contented_game(food: Meal, portions: Size) -> Game {
  var meadow = meadow_with([6174])
  meadow.stock(food, portions)
  game_with(meadow, met: [Form.of(6174)])
}

test "nobody comes while nothing new can be made, and somebody does once the garden has grown" {
  var game = contented_game(:berry, 0)
  game.play(:ask_for_another, 0)
  expect game.visitor is none
  game.play(:next_day, 0)
  expect game.visitor?.wish.form == Form.of(6175)
}

test "nobody comes while the only pet rests, and somebody does once it's up" {
  var game = Game()
  for move in [Move.say_goodbye(1), :say_goodbye(2), :rest(0)] { game.play(move, 0) }
  for move in [Move.ask_for_another, :next_day] {
    game.play(move, 0)
    expect game.visitor is none
  }

  game.play(:get_up(0), 0)
  expect game.visitor is not none
}

test "when both pets rest, every new wish starts with their baby, and they stay as they are" {
  var game = Game()
  for move in [Move.say_goodbye(2), :rest(0), :rest(1), :ask_for_another] { game.play(move, 0) }
  for round in 0..12 {
    visitor = copy game.visitor else panic("nobody came")
    expect visitor.wish.route.start is :baby(0, 1, _)
    grant_wish(edit game, visitor, 0)
    expect forms(game.meadow)[..2] == ["1233", "9457"] and game.meadow.free_hammocks() == 0
    game.play(:say_goodbye(game.meadow.pets[2].id), 0)
    game.play(:take_gift, round * 7919)
  }
}

fn ask(edit game: Game, sticker: Sticker) -> Text {
  game.play(:ask_for_sticker(sticker), 0)
  "{game.visitor?.wish.form else panic("nobody came")}"
}

test "asking for a sticker brings the nearest form that earns it, and of those the smallest" {
  var game = Game()
  expect ask(edit game, :downstairs) == "4321" and game.visitor?.gift == Meal.roll
  expect ask(edit game, :all_even) == "2088"
  expect ask(edit game, :magic) == "1089" and game.visitor?.wish.route.steps() == 3
  expect ask(edit game, :square) == "6084" and game.visitor?.wish.route.steps() == 2
  game.play(:rest(0), 0)
  expect ask(edit game, :all_even) == "8262"
}

test "asking for any sticker changes only the visitor, or is refused and changes nothing" {
  sticker = Sticker.all[each(0..30)]
  var game = Game()
  for move in [Move.serve(0, :cherry), :rest(2)] { game.play(move, 0) }
  before = copy game
  game.play(:ask_for_sticker(sticker), 0) catch refusal {
    expect refusal == Refusal.too_far_resting and game == before
    expect not short_routes(game.meadow).any((form, _) => sticker.fits(form))
    return
  }

  expect game == Game { ..before, visitor: game.visitor }
  grant_wish(edit game, copy game.visitor else panic("nobody came"), 0)
  expect game.journal.stickers().has(sticker)
}

test "asking leaves alone a journal that a save left incomplete, though other moves fill it in" {
  var game = game_with(first_meadow())
  expect ask(edit game, :upstairs) == "1234" and game.journal == Journal()
  game.play(:ask_for_another, 0)
  expect game.journal == Game().journal
}

test "a sticker with no short route is refused, even if the advice would know a way" {
  var game = Game()
  expect game.play(:ask_for_sticker(each(Sticker.sevens, :eights)), 0) fails Refusal.too_far
  expect game == Game()
}

test "a wish that earns the sticker stays if it's the nearest, or if they're all too far" {
  var game = Game()
  if each(false, true) {
    game.play(:next_day, 0)
    expect nearest_wish(game.meadow, :upstairs) is none
  }

  before = copy game
  expect ask(edit game, :upstairs) == "1234" and game == before
}

test "asking can't lose a gift that has been earned" {
  var game = Game()
  grant_first_wish(edit game)
  expect game.play(:ask_for_sticker(:triangle), 0) fails Refusal.gift_waiting
  game.play(:take_gift, 0)
  expect ask(edit game, :triangle) == "1275" and game.visitor?.gift == Meal.cookie
}

test "asking brings a visitor to an empty gate, even for the wish that was just turned down" {
  // A melon makes 4716, and cake then leads straight back to 6174.
  var game = contented_game(:melon, 1)
  for _ in 0..2 { game.play(:ask_for_another, 0) }
  expect game.visitor is none
  expect ask(edit game, :disguise) == "4716"
}
