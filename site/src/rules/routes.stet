// The search for short routes, which new wishes are chosen from: what a player could make of one
// creature in a few steps, with the pets and the food that they have now. The visitor's advice has
// a freer search of its own, in ways.stet.
import json { Json }
import ./breeding { Share, baby_of, the_rest }
import ./form { Form }
import ./meadow { Meadow }
import ./meal { Meal }
import ./pet { Pet }

part proofs/routes

// A step is a birth or a night.
pub const max_steps = 3

// A route follows one creature, who is either a pet that's up or a baby to be born first. So a
// resting pet can only be a parent.
pub type Start = pet(id: Int) | baby(first: Int, second: Int, share: Share)

pub data Route { start: Start, meals: List<Meal> }
pub Route is Json

pub fn Route.has_baby(self) -> Bool { @start is :baby(..) }

pub fn Route.steps(self) -> Int {
  @meals.size + if @has_baby() { 1 } else { 0 }
}

// What it means for a route to lead to a form. It begins with the player's own pets, it needs no
// food that the player doesn't have, and its sums come out at that form.
pub spec fn leads_to(meadow: Meadow, route: Route, form: Form) -> Bool {
  begins_as(meadow, route.start) is some(first)
    and after_meals(first, route.meals) == form
    and every food: Meal {
      food == :cake or route.meals.count(meal => meal == food) <= meadow.owned(food)
    }
}

pub spec fn begins_as(meadow: Meadow, start: Start) -> Form? {
  match start {
    :pet(id) => {
      pet = try meadow.pet(id)
      if pet.is_resting() { none } else { pet.form }
    }
    :baby(first, second, share) => {
      if first == second or meadow.pets.size >= 6 { return none }
      baby_of(try meadow.pet(first)?.form, try meadow.pet(second)?.form, share)
    }
  }
}

pub spec fn after_meals(form: Form, meals: [Meal]) -> Form {
  last = meals.last() else return form
  last.change(after_meals(form, meals[..meals.size - 1]))
}

// A route, and the form that it ends with.
data Outcome { route: Route, form: Form }

spec fn are_sound(meadow: Meadow, outcomes: [Outcome], steps: Int) -> Bool {
  every outcome in outcomes {
    leads_to(meadow, outcome.route, outcome.form) and outcome.route.steps() == steps
  }
}

// Whatever a route of up to this many steps leads to has been found, by a route that's no longer.
pub spec fn misses_nothing(meadow: Meadow, routes: Map<Form, Route>, steps: Int) -> Bool {
  every route: Route {
    every form: Form {
      if leads_to(meadow, route, form) and route.steps() <= steps {
        routes.get(form) is some(found) and found.steps() <= route.steps()
      }
    }
  }
}

spec fn are_short_routes(meadow: Meadow, routes: Map<Form, Route>) -> Bool {
  every form, route in routes { leads_to(meadow, route, form) and route.steps() <= max_steps }
}

// Each form that can be made within `max_steps`, with one of the shortest routes to it. A form that
// a pet has now is there too, with a route of no steps, if that pet is up.
pub fn short_routes(meadow: Meadow) -> Map<Form, Route> {
  claim are_short_routes(meadow, result)
  claim misses_nothing(meadow, result, 3)

  var found = Map<Form, Route>()
  var outcomes = pet_outcomes(meadow)
  keep_new(edit found, outcomes)
  for steps in 0..max_steps {
    // The search goes a step at a time, so the first route to a form is one of its shortest.
    invariant are_sound(meadow, outcomes, steps) and are_short_routes(meadow, found)
    invariant are_complete(meadow, outcomes, steps) and misses_nothing(meadow, found, steps)
    invariant every _, route in found { route.steps() <= steps }

    // An outcome is followed even if its form has been found, since it may have spared some food.
    spec shorter = outcomes
    outcomes = one_night_on(meadow, outcomes, steps)
    if steps == 0 { outcomes.append(baby_outcomes(meadow)) }
    prove every outcome in shorter { has_nights(meadow, outcomes, outcome, Meal.all) }
    prove if steps == 0 and meadow.has_room() {
      every first in meadow.pets { has_babies(outcomes, first, meadow.pets) }
    }

    prove every route: Route {
      every form: Form {
        if leads_to(meadow, route, form) and route.steps() == steps + 1 {
          has_outcome(outcomes, route.meals, form)
        }
      }
    } by {
      next_step_is_covered(meadow, shorter, outcomes, route, form)
    }

    keep_new(edit found, outcomes)
  }

  found
}

fn keep_new(edit found: Map<Form, Route>, outcomes: [Outcome]) {
  claim every form, route in found {
    (old found).get(form) == route or outcomes.has(Outcome { route, form })
  }

  claim every form, route in old found { found.get(form) == route }
  claim every outcome in outcomes { found.has(outcome.form) }

  for outcome in outcomes {
    if not found.has(outcome.form) { found[outcome.form] = outcome.route }
  }
}

fn pet_outcomes(meadow: Meadow) -> List<Outcome> {
  claim are_sound(meadow, result, 0)
  claim are_complete(meadow, result, 0)

  up = meadow.pets.filter(pet => not pet.is_resting())
  up.map(pet => Outcome { route: Route { start: :pet(pet.id), meals: [] }, form: pet.form })
}

fn baby_outcomes(meadow: Meadow) -> List<Outcome> {
  claim are_sound(meadow, result, 1)
  claim if meadow.has_room() {
    every first in meadow.pets { has_babies(result, first, meadow.pets) }
  }

  var outcomes = List<Outcome>()
  if not meadow.has_room() { return outcomes }
  for firsts, first in meadow.pets {
    invariant every pet in meadow.pets[..firsts] { has_babies(outcomes, pet, meadow.pets) }

    for seconds, second in meadow.pets {
      invariant every pet in meadow.pets[..firsts] { has_babies(outcomes, pet, meadow.pets) }
      invariant has_babies(outcomes, first, meadow.pets[..seconds])

      if second.id <= first.id { continue }
      for shares, share in Share.all {
        invariant every pet in meadow.pets[..firsts] { has_babies(outcomes, pet, meadow.pets) }
        invariant has_babies(outcomes, first, meadow.pets[..seconds])
        invariant has_shares(outcomes, first, second, Share.all[..shares])

        route = Route { start: :baby(first.id, second.id, share), meals: [] }
        outcomes.push(Outcome { route, form: baby_of(first.form, second.form, share) })
      }
    }
  }

  outcomes
}

// Each of the outcomes after one more night, with each meal that there's still a portion of.
fn one_night_on(meadow: Meadow, outcomes: [Outcome], steps: Size) -> List<Outcome> {
  proved require are_sound(meadow, outcomes, steps)
  claim are_sound(meadow, result, steps + 1)
  claim every outcome in outcomes { has_nights(meadow, result, outcome, Meal.all) }

  var longer = List<Outcome>()
  for done, outcome in outcomes {
    invariant every other in outcomes[..done] { has_nights(meadow, longer, other, Meal.all) }

    for tried, meal in Meal.all {
      invariant every other in outcomes[..done] { has_nights(meadow, longer, other, Meal.all) }
      invariant has_nights(meadow, longer, outcome, Meal.all[..tried])

      eaten = outcome.route.meals.count(it => it == meal)
      if meal != :cake and eaten >= meadow.owned(meal) { continue }
      route = Route { ..outcome.route, meals: outcome.route.meals + [meal] }
      prove leads_to(meadow, route, meal.change(outcome.form)) and route.steps() == steps + 1
      longer.push(Outcome { route, form: meal.change(outcome.form) })
    }
  }

  longer
}
