// Puts a way into words.
import ./breeding { baby_of }
import ./meadow { Meadow }
import ./meal { Meal }
import ./pet { Pet }
import ./ways { Step }

// Says how long a way is, without giving it away.
pub fn promise(way: [Step]) -> Text {
  opening = if way.first() is some(:birth(..)) { ", starting with a baby" } else { "" }
  "It can be done in {way.size.with_noun("step", "steps")}{opening}."
}

// Gives away the next thing to do. The way has to be one that was found from this meadow.
pub fn hint(meadow: Meadow, way: [Step]) -> Text {
  step = way.first() else return "One of your pets is already there."
  match step {
    :birth(first_at, second_at, share) => {
      (first, second) = (meadow.pets[first_at], meadow.pets[second_at])
      "{first.name} and {second.name} can have a baby who is {baby_of(first.form, second.form, share)}."
    }
    :night(dinners) => dinner_hint(meadow, way, dinners)
  }
}

// Food that the way can't spare is taken back first, and then each dinner is served once.
fn dinner_hint(meadow: Meadow, way: [Step], dinners: [Meal?]) -> Text {
  var others = List<Pet>(), served = List<Pet>(), waiting = List<(Pet, Meal)>()
  for at, pet in meadow.pets {
    match dinners[at] {
      none => others.push(pet)
      some(meal) => if pet.dinner == meal { served.push(pet) } else { waiting.push((pet, meal)) }
    }
  }

  for other in others {
    if other.dinner is some(food) and is_needed(meadow, way, others, food) {
      return take_back(other)
    }
  }

  if waiting.is_empty() { return ready_for_night(served.map(pet => pet.name)) }
  if waiting.first_where(((_, meal)) => meal == :cake or meadow.on_shelf(meal) > 0)
      is some((pet, meal)) {
    next = if waiting.size == 1 { "press Next day" } else { "I'll tell you the next dinner" }
    return "Give {pet.name} a {meal.title}, and then {next}."
  }

  // The parents have each other's dinners, so one of them has to let go first.
  take_back(waiting[0].0)
}

// Whether the way would run short of a food, if the other pets ate what's in their bowls.
fn is_needed(meadow: Meadow, way: [Step], others: [Pet], food: Meal) -> Bool {
  spare = meadow.owned(food) - way.sum(step => step.portions(food))
  food != :cake and others.count(pet => pet.dinner == food) > spare
}

fn take_back(pet: Pet) -> Text {
  food = pet.dinner else panic("a resting pet has nothing to take back")
  "You'll need {pet.name}'s {food.title}, so give {pet.name} cake instead."
}

fn ready_for_night(names: [Text]) -> Text {
  last = names[names.size - 1]
  if names.size == 1 { return "{last} has the right dinner. Now press Next day." }
  "{names[..names.size - 1].join(", ")} and {last} have the right dinners. Now press Next day."
}
