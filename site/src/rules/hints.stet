// Puts a way into words.
import ./breeding { baby_of }
import ./meadow { Meadow }
import ./meal { Meal }
import ./ways { Role, Step, Treat }

// Says how long a way is, without giving it away.
pub fn promise(way: [Step]) -> Text {
  opening = if way.first() is some(:birth(..)) { ", starting with a baby" } else { "" }
  "It can be done in {way.size.with_noun("step", "steps")}{opening}."
}

// Gives away the next thing to do. The way has to be one that was found from this meadow.
pub fn hint(meadow: Meadow, way: [Step]) -> Text {
  step = way.first() else return "One of your pets is already there."
  match step {
    :birth(first_at, second_at, share) => {
      (first, second) = (meadow.pets[first_at], meadow.pets[second_at])
      "{first.name} and {second.name} can have a baby who is {baby_of(first.form, second.form, share)}."
    }
    :night(roles) => night_hint(meadow, way, roles)
  }
}

// A pet that's up, and what's in its bowl.
data Diner { name: Str, dinner: Meal }

// Pets lie down first. That may change the way, so the dinners wait until nobody else has to.
fn night_hint(meadow: Meadow, way: [Step], roles: [Role]) -> Text {
  at = roles.find(:follows(:lie_down)) else return dinner_hint(meadow, way, roles)
  "Rest {meadow.pets[at].name} in a hammock, and then I'll tell you what's next."
}

// Food that the way can't spare is taken back first, and then each dinner is served once.
fn dinner_hint(meadow: Meadow, way: [Step], roles: [Role]) -> Text {
  var bystanders = List<Diner>(), served = List<Diner>(), waiting = List<(Diner, Meal)>()
  for at, pet in meadow.pets {
    dinner = pet.dinner else continue  // A resting pet has no bowl.
    diner = Diner { name: pet.name, dinner }
    match roles[at] {
      :bystander => bystanders.push(diner)
      :follows(plan) if dinner == plan.meal() => served.push(diner)
      :follows(plan) => waiting.push((diner, plan.meal()))
    }
  }

  if bystanders.first_where(pet => is_needed(meadow, way, bystanders, pet.dinner)) is some(pet) {
    return take_back(pet)
  }

  if waiting.is_empty() { return ready_for_night(served.map(pet => Text(pet.name))) }
  if waiting.first_where(((_, meal)) => meal == :cake or meadow.on_shelf(meal) > 0)
      is some((pet, meal)) {
    next = if waiting.size == 1 { "press Next day" } else { "I'll tell you the next dinner" }
    return "Give {pet.name} a {meal.title}, and then {next}."
  }

  // The parents have each other's dinners, so one of them has to let go first.
  take_back(waiting[0].0)
}

// Whether the way would run short of a food, if the bystanders ate what's in their bowls.
fn is_needed(meadow: Meadow, way: [Step], bystanders: [Diner], food: Meal) -> Bool {
  treat = Treat.of(food) else return false
  spare = meadow.owned(food) - way.sum(step => step.uses(:eat(treat)))
  bystanders.count(pet => pet.dinner == food) > spare
}

fn take_back(pet: Diner) -> Text {
  "You'll need {pet.name}'s {pet.dinner.title}, so give {pet.name} cake instead."
}

fn ready_for_night(names: [Text]) -> Text {
  last = names[names.size - 1]
  if names.size == 1 { return "{last} has the right dinner. Now press Next day." }
  "{names[..names.size - 1].join(", ")} and {last} have the right dinners. Now press Next day."
}
