// Why a fair wish can really be granted. This plays its route with the moves that a player has, so
// it doesn't take the search's word for what the player owns. The page never calls it.
part of game

pub fn grant_wish(edit game: Game, visitor: Visitor, luck: Size) {
  proved require game.visitor == visitor and is_fair(game.meadow, visitor.wish)

  // No move is refused, and the visitor is delighted within three days.
  claim succeeds and game.visitor == Visitor { ..visitor, is_delighted: true }
  claim game.day <= old game.day + 3

  // No pet has to get up or lie down for it.
  claim has_same_resters(old game.meadow, game.meadow)

  route = visitor.wish.route
  spec first = begins_as(game.meadow, route.start) else visitor.wish.form
  empty_bowls(edit game, visitor, luck)
  at = begin_route(edit game, visitor, route.start, luck)
  for nights, meal in route.meals {
    invariant game.meadow.pets.get(at)?.form == after_meals(first, route.meals[..nights])
    invariant game.meadow.pets.get(at)?.is_resting() == false
    invariant has_same_resters(old game.meadow, game.meadow)
    invariant every food: Meal {
      food == :cake or route.meals[nights..].count(it => it == food) <= game.meadow.owned(food)
    }

    feed_overnight(edit game, visitor, at, meal, luck)
  }
}

// The same visitor is at the gate, and is delighted if a pet has the form that they wished for.
spec fn is_waiting(game: Game, visitor: Visitor) -> Bool {
  game.visitor is some(there)
    and there.wish == visitor.wish
    and there.gift == visitor.gift
    and (there.is_delighted or not game.meadow.has_form(visitor.wish.form))
}

spec fn has_only_cake(meadow: Meadow) -> Bool {
  every pet in meadow.pets { pet.is_resting() or pet.dinner == :cake }
}

// The pets who were there are resting just if they were before, and any new one is up.
spec fn has_same_resters(before: Meadow, after: Meadow) -> Bool {
  after.pets.size >= before.pets.size and every at, pet in after.pets {
    pet.is_resting() == (at < before.pets.size and before.pets[at].is_resting())
  }
}

spec fn has_kept_food(before: Meadow, after: Meadow) -> Bool {
  every food: Meal { food == :cake or after.owned(food) == before.owned(food) }
}

spec fn has_kept_pets(before: Meadow, after: Meadow) -> Bool {
  after.pets.size == before.pets.size and every at, pet in before.pets {
    after.pets[at].id == pet.id
      and after.pets[at].form == pet.form
      and after.pets[at].is_resting() == pet.is_resting()
  }
}

fn empty_bowls(edit game: Game, visitor: Visitor, luck: Size) {
  proved require is_waiting(game, visitor)
  claim succeeds and is_waiting(game, visitor) and game.day == old game.day
  claim has_only_cake(game.meadow)
  claim has_kept_food(old game.meadow, game.meadow) and has_kept_pets(old game.meadow, game.meadow)

  for at in 0..game.meadow.pets.size {
    invariant is_waiting(game, visitor) and game.day == old game.day
    invariant has_kept_pets(old game.meadow, game.meadow)
    invariant every done in 0..at {
      game.meadow.pets[done].is_resting() or game.meadow.pets[done].dinner == :cake
    }

    if game.meadow.pets[at].is_resting() { continue }
    game.play(:serve(game.meadow.pets[at].id, :cake), luck)
  }
}

// Returns the position of the pet that the route follows.
fn begin_route(edit game: Game, visitor: Visitor, start: Start, luck: Size) -> Size {
  proved require is_waiting(game, visitor) and has_only_cake(game.meadow)
  proved require begins_as(game.meadow, start) is not none
  claim succeeds and is_waiting(game, visitor) and game.day == old game.day
  claim has_only_cake(game.meadow) and has_kept_food(old game.meadow, game.meadow)
  claim succeeds and game.meadow.pets.get(result)?.form == begins_as(old game.meadow, start)
  claim succeeds and game.meadow.pets.get(result)?.is_resting() == false
  claim has_same_resters(old game.meadow, game.meadow)

  match start {
    :pet(id) => game.meadow.pets.find_where(pet => pet.id == id) else fail Refusal.no_such_pet
    :baby(first, second, share) => {
      game.play(:breed(first, second, share), luck)
      game.meadow.pets.size - 1
    }
  }
}

fn feed_overnight(edit game: Game, visitor: Visitor, at: Size, meal: Meal, luck: Size) {
  proved require is_waiting(game, visitor) and has_only_cake(game.meadow)
  proved require at < game.meadow.pets.size and (meal == :cake or game.meadow.owned(meal) > 0)
  proved require not game.meadow.pets[at].is_resting()
  claim has_same_resters(old game.meadow, game.meadow)
  claim succeeds and is_waiting(game, visitor) and game.day == old game.day + 1
  claim has_only_cake(game.meadow)
  claim game.meadow.pets.get(at)?.form == meal.change(old game.meadow.pets[at].form)
  claim every food: Meal {
    food == :cake
      or game.meadow.owned(food) >= old game.meadow.owned(food) - if food == meal { 1 } else { 0 }
  }

  game.play(:serve(game.meadow.pets[at].id, meal), luck)
  prove every other, pet in game.meadow.pets {
    if other == at { pet.dinner == meal } else { pet.is_resting() or pet.dinner == :cake }
  }

  prove every food: Meal {
    food == :cake
      or game.meadow.pets.count(pet => pet.dinner == food) == if food == meal { 1 } else { 0 }
  }

  game.play(:next_day, luck)
}
