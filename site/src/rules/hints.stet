// Puts a route into words.
import ./breeding { baby_of }
import ./meadow { Meadow }
import ./pet { Pet }
import ./routes { Route }

// Says how long a route is, without giving it away.
pub fn promise(route: Route) -> Text {
  steps = route.steps().with_noun("step", "steps")
  opening = if route.has_baby() { ", starting with a baby" } else { "" }
  "It can be done in {steps}{opening}."
}

// Gives away the next step. The route has to be one that was found from this meadow.
pub fn hint(meadow: Meadow, route: Route) -> Text {
  match route.start {
    :baby(first_id, second_id, share) => {
      (first, second) = (pet_on_route(meadow, first_id), pet_on_route(meadow, second_id))
      "{first.name} and {second.name} can have a baby who is {baby_of(first.form, second.form, share)}."
    }
    :pet(id) => dinner_hint(meadow, pet_on_route(meadow, id), route)
  }
}

fn dinner_hint(meadow: Meadow, pet: Pet, route: Route) -> Text {
  meal = route.meals.first() else return "{pet.name} is already there."
  if meadow.pets.first_where(other => other.id != pet.id and is_eating_into(meadow, other, route))
      is some(other) {
    return "You'll need {other.name}'s {other.dinner.title}, so give {other.name} cake instead."
  }

  if pet.dinner == meal {
    "{pet.name} has the right dinner. Now press Next day."
  } else {
    "Give {pet.name} a {meal.title}, and then press Next day."
  }
}

// Whether a pet has food in its bowl that the route can't spare.
fn is_eating_into(meadow: Meadow, pet: Pet, route: Route) -> Bool {
  food = pet.dinner
  needed = route.meals.count(meal => meal == food)
  ready = meadow.pets.count(other => route.start == :pet(other.id) and other.dinner == food)
  food != :cake and meadow.on_shelf(food) + ready < needed
}

fn pet_on_route(meadow: Meadow, id: Int) -> Pet {
  meadow.pet(id) else panic("a route only names pets that are in its meadow")
}
