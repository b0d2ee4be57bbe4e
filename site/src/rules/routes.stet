// The search for short routes, which new wishes are chosen from: what a player could make of one
// creature in a few steps, with the pets and the food that they have now.
import json { Json }
import ./breeding { Share, baby_of, the_rest }
import ./form { Form }
import ./meadow { Meadow }
import ./meal { Meal }
import ./pet { Pet }

part proofs/routes

// A step is a birth or a night.
pub const max_steps = 3

// A route follows one creature, who is either a pet that's up or a baby to be born first. So a
// resting pet can only be a parent.
pub type Start = pet(id: Int) | baby(first: Int, second: Int, share: Share)

pub data Route { start: Start, meals: List<Meal> }
pub Route is Json

pub fn Route.has_baby(self) -> Bool { @start is :baby(..) }

pub fn Route.steps(self) -> Int {
  @meals.size + if @has_baby() { 1 } else { 0 }
}

// What it means for a route to lead to a form. It begins with the player's own pets, it needs no
// food that the player doesn't have, and its sums come out at that form.
pub spec fn leads_to(meadow: Meadow, route: Route, form: Form) -> Bool {
  begins_as(meadow, route.start) is some(first)
    and after_meals(first, route.meals) == form
    and every food: Meal {
      food == :cake or route.meals.count(meal => meal == food) <= meadow.owned(food)
    }
}

pub spec fn begins_as(meadow: Meadow, start: Start) -> Form? {
  match start {
    :pet(id) => {
      pet = try meadow.pet(id)
      if pet.is_resting() { none } else { pet.form }
    }
    :baby(first, second, share) => {
      if first == second or meadow.pets.size >= 6 { return none }
      baby_of(try meadow.pet(first)?.form, try meadow.pet(second)?.form, share)
    }
  }
}

pub spec fn after_meals(form: Form, meals: [Meal]) -> Form {
  last = meals.last() else return form
  last.change(after_meals(form, meals[..meals.size - 1]))
}

data Lead { route: Route, form: Form }

spec fn are_sound(meadow: Meadow, leads: [Lead], steps: Int) -> Bool {
  every lead in leads {
    leads_to(meadow, lead.route, lead.form) and lead.route.steps() == steps
  }
}

// Whatever a route of up to this many steps leads to has been found, by a route that's no longer.
pub spec fn misses_nothing(meadow: Meadow, routes: Map<Form, Route>, steps: Int) -> Bool {
  every route: Route {
    every form: Form {
      if leads_to(meadow, route, form) and route.steps() <= steps {
        routes.get(form) is some(found) and found.steps() <= route.steps()
      }
    }
  }
}

spec fn are_short_routes(meadow: Meadow, routes: Map<Form, Route>) -> Bool {
  every form, route in routes { leads_to(meadow, route, form) and route.steps() <= max_steps }
}

// Each form that can be made within `max_steps`, with one of the shortest routes to it. A form that
// a pet has now is there too, with a route of no steps, if that pet is up.
pub fn short_routes(meadow: Meadow) -> Map<Form, Route> {
  claim are_short_routes(meadow, result)
  claim misses_nothing(meadow, result, 3)

  var found = Map<Form, Route>()
  var leads = pet_leads(meadow)
  keep_new(edit found, leads)
  for steps in 0..max_steps {
    // The search goes a step at a time, so the first route to a form is one of its shortest.
    invariant are_sound(meadow, leads, steps) and are_short_routes(meadow, found)
    invariant are_complete(meadow, leads, steps) and misses_nothing(meadow, found, steps)
    invariant every _, route in found { route.steps() <= steps }

    // A lead is followed even if its form has been found, since it may have spared some food.
    spec shorter = leads
    leads = one_night_on(meadow, leads, steps)
    if steps == 0 { leads.append(baby_leads(meadow)) }
    prove every lead in shorter { has_nights(meadow, leads, lead, Meal.all) }
    prove if steps == 0 and meadow.has_room() {
      every first in meadow.pets { has_babies(leads, first, meadow.pets) }
    }

    prove every route: Route {
      every form: Form {
        if leads_to(meadow, route, form) and route.steps() == steps + 1 {
          has_lead(leads, route.meals, form)
        }
      }
    } by {
      next_step_is_covered(meadow, shorter, leads, route, form)
    }

    keep_new(edit found, leads)
  }

  found
}

fn keep_new(edit found: Map<Form, Route>, leads: [Lead]) {
  claim every form, route in found {
    (old found).get(form) == route or leads.has(Lead { route, form })
  }

  claim every form, route in old found { found.get(form) == route }
  claim every lead in leads { found.has(lead.form) }

  for lead in leads {
    if not found.has(lead.form) { found[lead.form] = lead.route }
  }
}

fn pet_leads(meadow: Meadow) -> List<Lead> {
  claim are_sound(meadow, result, 0)
  claim are_complete(meadow, result, 0)

  up = meadow.pets.filter(pet => not pet.is_resting())
  up.map(pet => Lead { route: Route { start: :pet(pet.id), meals: [] }, form: pet.form })
}

fn baby_leads(meadow: Meadow) -> List<Lead> {
  claim are_sound(meadow, result, 1)
  claim if meadow.has_room() {
    every first in meadow.pets { has_babies(result, first, meadow.pets) }
  }

  var leads = List<Lead>()
  if not meadow.has_room() { return leads }
  for firsts, first in meadow.pets {
    invariant every pet in meadow.pets[..firsts] { has_babies(leads, pet, meadow.pets) }

    for seconds, second in meadow.pets {
      invariant every pet in meadow.pets[..firsts] { has_babies(leads, pet, meadow.pets) }
      invariant has_babies(leads, first, meadow.pets[..seconds])

      if second.id <= first.id { continue }
      for shares, share in Share.all {
        invariant every pet in meadow.pets[..firsts] { has_babies(leads, pet, meadow.pets) }
        invariant has_babies(leads, first, meadow.pets[..seconds])
        invariant has_shares(leads, first, second, Share.all[..shares])

        route = Route { start: :baby(first.id, second.id, share), meals: [] }
        leads.push(Lead { route, form: baby_of(first.form, second.form, share) })
      }
    }
  }

  leads
}

// Every way to add one more meal to one of the leads.
fn one_night_on(meadow: Meadow, leads: [Lead], steps: Size) -> List<Lead> {
  proved require are_sound(meadow, leads, steps)
  claim are_sound(meadow, result, steps + 1)
  claim every lead in leads { has_nights(meadow, result, lead, Meal.all) }

  var longer = List<Lead>()
  for done, lead in leads {
    invariant every other in leads[..done] { has_nights(meadow, longer, other, Meal.all) }

    for tried, meal in Meal.all {
      invariant every other in leads[..done] { has_nights(meadow, longer, other, Meal.all) }
      invariant has_nights(meadow, longer, lead, Meal.all[..tried])

      eaten = lead.route.meals.count(it => it == meal)
      if meal != :cake and eaten >= meadow.owned(meal) { continue }
      route = Route { ..lead.route, meals: lead.route.meals + [meal] }
      prove leads_to(meadow, route, meal.change(lead.form)) and route.steps() == steps + 1
      longer.push(Lead { route, form: meal.change(lead.form) })
    }
  }

  longer
}
