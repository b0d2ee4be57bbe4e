// The whole game. Everything that a player does is a move, and goes through `Game.play`.
import json { Json }
import ./breeding { Share }
import ./form { Form }
import ./journal { Journal, had_birthday_as }
import ./meadow { Meadow, has_one_new_dinner }
import ./meal { Meal }
import ./pet { Origin, Parent, Pet, has_grown }
import ./refusal { Refusal }
import ./routes { Start, after_meals, begins_as }
import ./stickers { Sticker }
import ./visitor {
  Visitor, choose_wish, has_nothing_to_wish, is_fair, is_nearest, is_too_far, nearest_wish,
}

part proofs/wishes

pub const gift_portions = 3

// The garden only grows a food that the player has less of than this.
const plenty = 3

pub type Move =
  | serve(id: Int, meal: Meal)
  | rest(id: Int)
  | get_up(id: Int)
  | next_day
  | breed(first: Int, second: Int, share: Share)
  | hatch_egg
  | say_goodbye(id: Int)
  | take_gift
  | ask_for_another
  | ask_for_sticker(Sticker)

// `harvest` is what the garden grew last night, and `helped` counts the gifts that were taken.
pub type Game {
  pub readonly day: Size,
  pub readonly meadow: Meadow,
  pub readonly journal: Journal,
  pub readonly visitor: Visitor? = none,
  pub readonly helped: Size = 0,
  pub readonly harvest: Meal? = none,
  pub readonly has_egg: Bool = true,
}

pub Game is Json

// Everyone starts alike, with a first wish that one berry will grant.
pub fn Game.new() -> Game {
  claim if result.visitor is some(visitor) {
    is_fair(result.meadow, visitor.wish) and not visitor.is_delighted
  }

  var meadow = Meadow(Form.of(1233))
  for number in [9457, 748] {
    meadow.hatch(Form.of(number)) catch _ { panic("a new meadow has room") }
  }

  meadow.stock(:berry, 3)
  meadow.stock(:melon, 2)
  meadow.stock(:cherry, 1)
  var game = Game { day: 1, meadow, journal: Journal() }
  game.note_pets()
  game.welcome_visitor(none, 0)
  game
}

// `luck` is a random number, which decides what hatches and what's wished for.
pub fn Game.play(edit self, move: Move, luck: Size) {
  // Refusals. A move is refused just when the rules forbid it, and then nothing changes.
  claim succeeds == is_allowed(old self, move)
  claim if fails { identical(self, old self) }

  // The pets. They do what the move says. Whatever that is, those who rest are left in peace, and
  // there are never more than two of them.
  claim if succeeds { pets_follow(old @meadow, @meadow.pets, move, luck) }
  claim resters_stay(old @meadow.pets, @meadow.pets, move)
  claim @meadow.pets.count(pet => pet.is_resting()) <= 2

  // The day. Only a night moves it on, and each day has one egg.
  claim @day == old @day + if move == :next_day { 1 } else { 0 }
  claim if succeeds {
    @has_egg == (move == :next_day or (old @has_egg and move != :hatch_egg))
  }

  // The food. All of it is accounted for, none is forgotten, and the garden doesn't grow a food
  // that the player has never had.
  claim if succeeds { food_adds_up(old self, self, move) }
  claim if move == :next_day {
    is_right_harvest(@meadow, @harvest)
  } else {
    @harvest == old @harvest
  }

  claim every food, _ in old @meadow.shelf { @meadow.shelf.has(food) }
  claim if move == :next_day and not old @meadow.shelf.is_empty() {
    @meadow.shelf.size == old @meadow.shelf.size
  }

  // The journal. Nothing that has been discovered is lost. Asking for a sticker changes nothing but
  // the visitor, and any other move notes just what the pets have done.
  claim every form in old @journal.met { @journal.met.has(form) }
  claim if move is :ask_for_sticker(_) {
    identical(self, Game { ..old self, visitor: @visitor })
  } else if succeeds {
    has_noted(old @journal, @journal, @meadow.pets)
  }

  // The visitor. Somebody is there whenever there's a fair wish to make. Whatever the move, a gift
  // that has been earned is never lost, and each that's taken is counted.
  claim if succeeds { visitor_follows(old @visitor, self, move) }
  claim if succeeds { is_rightly_delighted(old @visitor, self) }
  claim if succeeds and @visitor is none {
    has_nothing_to_wish(@meadow, turned_down(old @visitor, move))
  }

  claim if old @visitor?.is_delighted == true and move != :take_gift { @visitor == old @visitor }
  claim @helped == old @helped + if succeeds and move == :take_gift { 1 } else { 0 }

  // Asking for a sticker. Unless a gift is waiting, a refusal says that it's too far away, and
  // suggests getting a pet up just if one is resting.
  claim if succeeds and move is :ask_for_sticker(sticker) {
    wishes_for(old @visitor, self, sticker)
  }

  claim if fails and move is :ask_for_sticker(_) and @visitor?.is_delighted != true {
    fails Refusal.too_far or fails Refusal.too_far_resting
  }

  claim if fails Refusal.too_far { not @meadow.pets.any(pet => pet.is_resting()) }
  claim if fails Refusal.too_far_resting { @meadow.pets.any(pet => pet.is_resting()) }

  declined = if move == :ask_for_another { @visitor?.wish.form } else { none }
  match move {
    :serve(id, meal) => @meadow.serve(id, meal)
    :rest(id) => @meadow.rest(id)
    :get_up(id) => @meadow.get_up(id)
    :next_day => @pass_night()
    :breed(first, second, share) => @meadow.breed(first, second, share)
    :hatch_egg => @hatch_egg(luck)
    :say_goodbye(id) => @meadow.say_goodbye(id)
    :take_gift => @take_gift()
    :ask_for_another => if @visitor?.is_delighted == false { @visitor = none }
    :ask_for_sticker(sticker) => @ask_for_sticker(sticker)
  }

  // Asking must leave the album and the map alone. A saved journal is taken on trust and may lack
  // some pet's form, so even noting pets that haven't changed could add to them.
  if move is not :ask_for_sticker(_) { @note_pets() }

  if edit @visitor is some(visitor) {
    if @meadow.has_form(visitor.wish.form) { visitor.is_delighted = true }
  } else {
    @welcome_visitor(declined, luck)
  }
}

fn Game.pass_night(edit self) {
  claim @meadow.pets.size == old @meadow.pets.size
  claim every at, pet in old @meadow.pets { has_grown(pet, @meadow.pets[at]) }
  claim every food: Meal {
    @meadow.on_shelf(food) == old @meadow.on_shelf(food) + grown(@harvest, food)
  }

  claim is_right_harvest(@meadow, @harvest)
  claim every food, _ in old @meadow.shelf { @meadow.shelf.has(food) }
  claim old @meadow.shelf.is_empty() or @meadow.shelf.size == old @meadow.shelf.size

  @meadow.pass_night()
  @day += 1
  @has_egg = true
  food = @scarcest_food()
  @harvest = if @meadow.owned(food) < plenty { food } else { none }
  if @harvest is not none { @meadow.stock(food, 1) }
}

fn Game.hatch_egg(edit self, luck: Size) {
  if not @has_egg { fail Refusal.no_egg }
  @meadow.hatch(Form.of(luck % 10_000))
  @has_egg = false
}

fn Game.take_gift(edit self) {
  some(Visitor { gift, is_delighted: true, .. }) = @visitor else fail Refusal.no_gift
  @meadow.stock(gift, gift_portions)
  @helped += 1
  @visitor = none
}

fn Game.ask_for_sticker(edit self, sticker: Sticker) {
  if @visitor?.is_delighted == true { fail Refusal.gift_waiting }
  if nearest_wish(@meadow, sticker) is some(wish) {
    if wish.form != @visitor?.wish.form { @visitor = Visitor { wish, gift: @next_gift() } }
  } else {
    // A wish that earns the sticker can stay, since the advice may still know a way to it.
    if @visitor is some(visitor) and sticker.fits(visitor.wish.form) { return }
    if @meadow.pets.any(pet => pet.is_resting()) { fail Refusal.too_far_resting }
    fail Refusal.too_far
  }
}

fn Game.note_pets(edit self) {
  claim has_noted(old @journal, @journal, @meadow.pets)

  for pet in @meadow.pets { @journal.note(pet) }
}

fn Game.welcome_visitor(edit self, declined: Form?, luck: Size) {
  proved require @visitor is none
  claim identical(self, Game { ..old self, visitor: @visitor })
  claim if @visitor is some(newcomer) {
    is_fair(@meadow, newcomer.wish)
      and not newcomer.is_delighted
      and brings_new_food(@meadow, newcomer)
      and newcomer.wish.form != declined
  } else {
    has_nothing_to_wish(@meadow, declined)
  }

  wish = choose_wish(@meadow, @journal, @helped, declined, luck) else return
  @visitor = Visitor { wish, gift: @next_gift() }
}

fn Game.next_gift(self) -> Meal {
  Meal.all.first_where(meal => meal != :cake and not @meadow.shelf.has(meal)) else @scarcest_food()
}

fn Game.scarcest_food(self) -> Meal {
  @meadow.shelf.keys().min_by(food => @meadow.owned(food)) else Meal.berry
}

// The rest of this file says what each move has to do, in the order of the claims on `Game.play`.
// Its numbers are written out, so that they don't follow a slip in the code's constants.
spec fn is_allowed(game: Game, move: Move) -> Bool {
  meadow = game.meadow
  match move {
    :serve(id, meal) => meadow.pet(id) is some(pet)
      and pet.dinner is not none
      and (meal == :cake or meal == pet.dinner or meadow.on_shelf(meal) > 0)
    :rest(id) => meadow.pet(id) is some(pet)
      and pet.dinner is not none
      and meadow.pets.count(other => other.dinner is none) < 2
    :get_up(id) => meadow.pet(id) is some(pet) and pet.dinner is none
    :breed(first, second, _) => first != second
      and meadow.pet(first) is not none
      and meadow.pet(second) is not none
      and meadow.pets.size < 6
    :hatch_egg => game.has_egg and meadow.pets.size < 6
    :say_goodbye(id) => meadow.pet(id) is not none and meadow.pets.size > 1
    :take_gift => game.visitor?.is_delighted == true
    :ask_for_sticker(sticker) => game.visitor?.is_delighted != true
      and (not is_too_far(meadow, sticker) or wish_earns(game, sticker))
    :next_day | :ask_for_another => true
  }
}

spec fn pets_follow(meadow: Meadow, pets: [Pet], move: Move, luck: Size) -> Bool {
  before = meadow.pets
  match move {
    :serve(id, meal) => has_one_new_dinner(before, pets, id, meal)
    :rest(id) => has_one_new_dinner(before, pets, id, none)
    :get_up(id) => has_one_new_dinner(before, pets, id, :cake)
    :next_day => pets.size == before.size and every at, pet in before { has_grown(pet, pets[at]) }
    :breed(first_id, second_id, share) => meadow.pet(first_id) is some(first)
      and meadow.pet(second_id) is some(second)
      and has_one_more(
        before,
        pets,
        :born(
          Parent { name: first.name, form: first.form },
          Parent { name: second.name, form: second.form },
          share,
        ),
      )
    :hatch_egg => has_one_more(before, pets, :hatched(Form.of(luck % 10_000)))
    :say_goodbye(id) => pets == before.filter(pet => pet.id != id)
    :take_gift | :ask_for_another | :ask_for_sticker(_) => pets == before
  }
}

spec fn has_one_more(before: [Pet], after: [Pet], origin: Origin) -> Bool {
  after.last() is some(newcomer)
    and after[..after.size - 1] == before
    and newcomer.origin == origin
    and newcomer.form == origin.first_form()
    and newcomer.past.is_empty()
    and newcomer.dinner == :cake
}

// A resting pet stays in its hammock with the same form, unless it's got up or said goodbye to.
spec fn resters_stay(before: [Pet], after: [Pet], move: Move) -> Bool {
  every pet in before {
    if pet.is_resting() and move != :get_up(pet.id) and move != :say_goodbye(pet.id) {
      any later in after {
        later.id == pet.id and later.form == pet.form and later.is_resting()
      }
    }
  }
}

// Food only comes from the garden or a gift, and only goes by being eaten.
spec fn food_adds_up(before: Game, after: Game, move: Move) -> Bool {
  every food: Meal {
    food == :cake
      or after.meadow.owned(food)
        == before.meadow.owned(food) + food_gained(before, after, move, food)
  }
}

spec fn food_gained(before: Game, after: Game, move: Move, food: Meal) -> Int {
  match move {
    :next_day => grown(after.harvest, food) - before.meadow.pets.count(pet => pet.dinner == food)
    :take_gift => if before.visitor?.gift == food { 3 } else { 0 }
    else => 0
  }
}

spec fn grown(harvest: Meal?, food: Meal) -> Int {
  if harvest == food { 1 } else { 0 }
}

// The garden grew the food that was scarcest after dinner, unless there were three of each.
spec fn is_right_harvest(morning: Meadow, harvest: Meal?) -> Bool {
  food = harvest else return every other, _ in morning.shelf { morning.owned(other) >= 3 }
  had = morning.owned(food) - 1
  had < 3 and every other, _ in morning.shelf { had <= morning.owned(other) }
}

// The journal has each pet's form and last night's birthdays, what it had before, and nothing else.
spec fn has_noted(before: Journal, after: Journal, pets: [Pet]) -> Bool {
  every form: Form {
    after.met.has(form) == (before.met.has(form) or any pet in pets { pet.form == form })
      and after.birthdays.has(form)
        == (before.birthdays.has(form) or any pet in pets { had_birthday_as(pet, form) })
  }
}

// A visitor stays, with the same wish and gift, until they're sent away. Whoever is there after
// that is new, so their route starts from the meadow as it is now.
spec fn visitor_follows(earlier: Visitor?, game: Game, move: Move) -> Bool {
  if earlier is some(waiting) and not sends_away(move, waiting, game.visitor) {
    return game.visitor == Visitor {
      ..waiting,
      is_delighted: waiting.is_delighted or game.meadow.has_form(waiting.wish.form),
    }
  }

  newcomer = game.visitor else return true
  is_fair(game.meadow, newcomer.wish)
    and not newcomer.is_delighted
    and brings_new_food(game.meadow, newcomer)
    and newcomer.wish.form != turned_down(earlier, move)
}

// A gift that has been earned can't be lost by asking for another wish. Asking for a sticker only
// makes a new wish if that's for a different form.
spec fn sends_away(move: Move, visitor: Visitor, next: Visitor?) -> Bool {
  if visitor.is_delighted { return move == :take_gift }
  move == :ask_for_another or (move is :ask_for_sticker(_) and next?.wish.form != visitor.wish.form)
}

// The gift is a food that the player has never had, for as long as there is one.
spec fn brings_new_food(meadow: Meadow, visitor: Visitor) -> Bool {
  if any food: Meal { food != :cake and not meadow.shelf.has(food) } {
    visitor.gift != :cake and not meadow.shelf.has(visitor.gift)
  } else {
    meadow.shelf.has(visitor.gift)
  }
}

spec fn turned_down(earlier: Visitor?, move: Move) -> Form? {
  if move == :ask_for_another { earlier?.wish.form } else { none }
}

// A wish that has come true is never missed, and a visitor isn't delighted for nothing.
spec fn is_rightly_delighted(earlier: Visitor?, game: Game) -> Bool {
  visitor = game.visitor else return true
  if game.meadow.has_form(visitor.wish.form) { return visitor.is_delighted }
  not visitor.is_delighted or earlier == visitor
}

// The wish earns the sticker. It's for the nearest form that does, or if they're all too far, it's
// the wish that was there already.
spec fn wishes_for(earlier: Visitor?, game: Game, sticker: Sticker) -> Bool {
  wish_earns(game, sticker)
    and if is_too_far(game.meadow, sticker) {
      game.visitor?.wish == earlier?.wish
    } else {
      game.visitor is some(visitor) and is_nearest(game.meadow, sticker, visitor.wish.form)
    }
}

spec fn wish_earns(game: Game, sticker: Sticker) -> Bool {
  game.visitor is some(visitor) and sticker.fits(visitor.wish.form)
}
