// The player's pets and food, and the things that can be done with them.
import json { Json }
import ./breeding { Share, baby_of }
import ./form { Form }
import ./meal { Meal }
import ./pet { Origin, Pet, has_grown, has_only_new_dinner }
import ./refusal { Refusal }

pub const max_pets = 6
pub const hammocks = 2

const names: List<Text> = [
  "Pip", "Momo", "Bean", "Ziggy", "Tofu", "Nori", "Fig", "Otto", "Kiki", "Bobo", "Juno", "Mango",
  "Dot", "Wren", "Pickle", "Suki", "Gus", "Lulu", "Taro", "Fizz", "Olive", "Remy", "Bix", "Noodle",
]

// `shelf` has the food that isn't in a bowl. It has a place for each food that the player knows,
// even one that has run out.
pub type Meadow { pub readonly pets: List<Pet>, pub readonly shelf: Map<Meal, Size>, next_id: Size }
  claim 1 <= @pets.size <= max_pets
  claim @pets.count(pet => pet.is_resting()) <= hammocks
  claim every pet in @pets { pet.id < @next_id }
  // allow(slow-guard): There are at most six pets.
  claim every later in 0..@pets.size {
    every earlier in 0..later { @pets[earlier].id < @pets[later].id }
  }

pub Meadow is Json

pub fn Meadow.new(first_pet: Form) -> Meadow {
  Meadow { pets: [Pet(0, names[0], :hatched(first_pet))], shelf: Map(), next_id: 1 }
}

pub fn Meadow.pet(self, id: Int) -> read Pet? {
  claim if result is some(found) {
    found.id == id and @pets.has(found)
  } else {
    every pet in @pets { pet.id != id }
  }

  @pets.first_where(pet => pet.id == id)
}

pub fn Meadow.has_form(self, form: Form) -> Bool { @pets.any(pet => pet.form == form) }

pub fn Meadow.has_room(self) -> Bool { @pets.size < max_pets }

pub fn Meadow.free_hammocks(self) -> Size {
  claim result == 2 - @pets.count(pet => pet.dinner is none)

  hammocks - @pets.count(pet => pet.is_resting())
}

pub fn Meadow.on_shelf(self, food: Meal) -> Size {
  // There's none of a food that the player has never had, so no wish can need it.
  claim result == 0 or @shelf.has(food)

  @shelf.get(food) else 0
}

// All of a food that the player has, on the shelf or in a bowl.
pub fn Meadow.owned(self, food: Meal) -> Int {
  @on_shelf(food) + @pets.count(pet => pet.dinner == food)
}

pub fn Meadow.stock(edit self, food: Meal, portions: Size) {
  claim @pets == old @pets and @shelf.has(food)
  claim every known, _ in old @shelf { @shelf.has(known) }
  claim every other: Meal {
    @owned(other) == old @owned(other) + if other == food { portions } else { 0 }
  }

  @shelf[food] = @on_shelf(food) + portions
}

// Puts a meal in a pet's bowl, and puts what was there back on the shelf.
pub fn Meadow.serve(edit self, id: Int, meal: Meal) {
  // Changing your mind never makes or loses food.
  claim every food: Meal { food == :cake or @owned(food) == old @owned(food) }
  claim every known, _ in old @shelf { @shelf.has(known) }
  claim if fails { identical(self, old self) }

  // The meal does get served if there's any to be had, and only to that pet, if it's up.
  claim succeeds
    == ((old self).pet(id) is some(pet)
      and not pet.is_resting()
      and (meal == :cake or meal == pet.dinner or old @on_shelf(meal) > 0))
  claim if succeeds { has_one_new_dinner(old @pets, @pets, id, meal) }

  at = @position_of(id)
  unwanted = @pets[at].dinner else fail Refusal.resting
  if meal == unwanted { return }
  if meal != :cake {
    if @on_shelf(meal) == 0 { fail Refusal.none_left }
    @shelf[meal] = @on_shelf(meal) - 1
  }

  if unwanted != :cake { @stock(unwanted, 1) }
  @pets[at].dinner = meal
}

// Puts a pet in a free hammock, and what was in its bowl back on the shelf.
pub fn Meadow.rest(edit self, id: Int) {
  claim every food: Meal { food == :cake or @owned(food) == old @owned(food) }
  claim every known, _ in old @shelf { @shelf.has(known) }
  claim succeeds == ((old self).pet(id)?.is_resting() == false and old @free_hammocks() > 0)
  claim if fails {
    identical(self, old self)
  } else {
    has_one_new_dinner(old @pets, @pets, id, none)
  }

  at = @position_of(id)
  unwanted = @pets[at].dinner else fail Refusal.resting
  if @free_hammocks() == 0 { fail Refusal.no_hammock }
  if unwanted != :cake { @stock(unwanted, 1) }
  @pets[at].dinner = none
}

pub fn Meadow.get_up(edit self, id: Int) {
  claim every food: Meal { food == :cake or @owned(food) == old @owned(food) }
  claim identical(@shelf, old @shelf)
  claim succeeds == ((old self).pet(id)?.is_resting() == true)
  claim if fails {
    identical(self, old self)
  } else {
    has_one_new_dinner(old @pets, @pets, id, :cake)
  }

  at = @position_of(id)
  if not @pets[at].is_resting() { fail Refusal.not_resting }
  @pets[at].dinner = :cake
}

// That pet has this dinner now, and nothing else about any pet has changed.
pub spec fn has_one_new_dinner(before: [Pet], after: [Pet], id: Int, dinner: Meal?) -> Bool {
  after.size == before.size and every at, pet in before {
    has_only_new_dinner(pet, after[at], if pet.id == id { dinner } else { pet.dinner })
  }
}

// Every pet that's up eats what's in its bowl, and changes.
pub fn Meadow.pass_night(edit self) {
  claim @pets.size == old @pets.size and @shelf == old @shelf
  claim every at, pet in old @pets { has_grown(pet, @pets[at]) }

  for edit pet in @pets { pet.grow() }
}

pub fn Meadow.hatch(edit self, form: Form) { @welcome(:hatched(form)) }

pub fn Meadow.breed(edit self, first_id: Int, second_id: Int, share: Share) {
  claim if fails { identical(self, old self) }
  claim if succeeds {
    first_id != second_id
      and @pets.size == old @pets.size + 1
      and @pets[..@pets.size - 1] == old @pets
      and (old self).pet(first_id) is some(first)
      and (old self).pet(second_id) is some(second)
      and @pets[@pets.size - 1].form == baby_of(first.form, second.form, share)
  }

  if first_id == second_id { fail Refusal.one_parent }
  first = @pet(first_id) else fail Refusal.no_such_pet
  second = @pet(second_id) else fail Refusal.no_such_pet
  @welcome(:born(first.as_parent(), second.as_parent(), share))
}

pub fn Meadow.say_goodbye(edit self, id: Int) {
  // Only that pet leaves, and it doesn't take its dinner with it.
  claim every pet in old @pets { pet.id == id or @pets.has(pet) }
  claim every food: Meal { food == :cake or @owned(food) == old @owned(food) }
  claim every known, _ in old @shelf { @shelf.has(known) }
  claim succeeds == ((old self).pet(id) is not none and old @pets.size > 1)
  claim if fails {
    identical(self, old self)
  } else {
    @pets == (old @pets).filter(pet => pet.id != id)
  }

  at = @position_of(id)
  if @pets.size == 1 { fail Refusal.last_pet }
  leaver = @pets.remove(at)
  if leaver.dinner is some(food) and food != :cake { @stock(food, 1) }
}

fn Meadow.position_of(self, id: Int) -> Size {
  @pets.find_where(pet => pet.id == id) else fail Refusal.no_such_pet
}

fn Meadow.welcome(edit self, origin: Origin) {
  if not @has_room() { fail Refusal.full }
  @pets.push(Pet(@next_id, @spare_name(), origin))
  @next_id += 1
}

// Names are used in turn, but one that a pet still has is skipped.
fn Meadow.spare_name(self) -> Text {
  turn = @next_id % names.size
  (names[turn..] + names[..turn]).first_where(name => not @pets.any(pet => pet.name == name))
    else panic("there are more names than pets")
}
