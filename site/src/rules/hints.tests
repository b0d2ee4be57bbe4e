import random
import ./breeding { Share, different_shares }
import ./form { Form, Number }
import ./meadow { meadow_with }
import ./pet { Pet }
import ./routes { short_routes }
import ./ways { shortest_way }

fn hint_for(meadow: Meadow, number: Number) -> Text {
  hint(meadow, shortest_way(meadow, Form.of(number)) else panic("there's no way"))
}

test "a hint gives just the next thing to do" {
  var meadow = meadow_with([1234, 5678], foods: [:berry, :melon])
  expect hint_for(meadow, 1279) == "Pip and Momo can have a baby who is 1278."
  expect hint_for(meadow, 8766) == "Give Momo a Mirror melon, and then press Next day."
  meadow.serve(1, :melon)
  expect hint_for(meadow, 8766) == "Momo has the right dinner. Now press Next day."
}

test "a hint stops another pet from eating what the way needs, but not what's spare" {
  var meadow = meadow_with([1234, 5678], foods: [:berry, :berry])
  meadow.serve(1, :berry)
  expect hint_for(meadow, 1236) == "You'll need Momo's Plus-one berry, so give Momo cake instead."
  expect hint_for(meadow, 1235) == "Give Pip a Plus-one berry, and then press Next day."
  meadow.serve(0, :berry)
  expect hint_for(meadow, 1235) == "Pip has the right dinner. Now press Next day."
}

test "parents who have each other's dinners are told how to swap them" {
  var meadow = meadow_with([1234, 5678], foods: [:berry, :melon])
  meadow.serve(0, :berry)
  meadow.serve(1, :melon)

  // A melon makes Pip 4321, and a berry makes Momo 5679.
  expect hint_for(meadow, 4629) == "You'll need Pip's Plus-one berry, so give Pip cake instead."
  meadow.serve(0, :cake)
  expect hint_for(meadow, 4629)
    == "Give Momo a Plus-one berry, and then I'll tell you the next dinner."
  meadow.serve(1, :berry)
  expect hint_for(meadow, 4629) == "Give Pip a Mirror melon, and then press Next day."
  meadow.serve(0, :melon)
  expect hint_for(meadow, 4629) == "Pip and Momo have the right dinners. Now press Next day."
}

test "a night may need three dinners, when a grandchild is wished for" {
  var meadow = meadow_with([1234, 5678, 9012], foods: [:melon, :melon, :melon])

  // Melons make them 4321, 8765 and 2109, whose baby 4725 has 4709.
  way: List<Step> = [
    :night(List<Role>.filled(3, :follows(:eat(:melon)))),
    :birth(0, 1, :head_and_legs),
    :birth(3, 2, :head_and_body),
  ]

  for id in 0..2 {
    name = meadow.pets[id].name
    expect hint(meadow, way)
      == "Give {name} a Mirror melon, and then I'll tell you the next dinner."
    meadow.serve(id, :melon)
  }

  expect hint(meadow, way) == "Give Bean a Mirror melon, and then press Next day."
  meadow.serve(2, :melon)
  expect hint(meadow, way) == "Pip, Momo and Bean have the right dinners. Now press Next day."
}

test "a pet isn't told to rest until the night that it has to" {
  var meadow = meadow_with([1234, 5678], foods: [:berry, :melon])

  // A melon makes Pip 4321 in one night, while Momo needs a berry and a birthday to be 4086.
  expect hint_for(meadow, 4386)
    == "Give Pip a Mirror melon, and then I'll tell you the next dinner."
  meadow.serve(0, :melon)
  meadow.serve(1, :berry)
  meadow.pass_night()
  expect hint_for(meadow, 4386) == "Rest Pip in a hammock, and then I'll tell you what's next."
  meadow.rest(0)
  expect hint_for(meadow, 4386) == "Momo has the right dinner. Now press Next day."
}

test "a promise counts a baby as a step" {
  meadow = meadow_with([1234, 5678], foods: [:berry])
  expect shortest_way(meadow, Form.of(1235)).map(way => promise(way)) == "It can be done in 1 step."
  expect shortest_way(meadow, Form.of(1279)).map(way => promise(way))
    == "It can be done in 2 steps, starting with a baby."
}

// One thing that a hint tells a child to do. Pets go by their names.
pub type Instruction =
  | breed(first: Text, second: Text, baby: Text)
  | serve(name: Text, meal: Meal)
  | rest(name: Text)
  | next_day

pub fn Instruction.is_step(self) -> Bool { self is :breed(..) | :next_day }

// Reads a hint as a child would, from its words alone.
pub fn instructions_in(words: Str) -> List<Instruction> {
  match words.replace(",", "").replace(".", "").split(' ').list() {
    [first, "and", second, "can", "have", "a", "baby", "who", "is", baby] => [
      :breed(first, second, baby),
    ]
    ["You'll", "need", .., name, "cake", "instead"] => [:serve(name, :cake)]
    ["Rest", name, "in", "a", "hammock", ..] => [:rest(name)]
    ["Give", name, "a", ..] => {
      meal = Meal.all.first_where(it => words.starts_with("Give {name} a {it.title},"))
        else panic("no food is named")
      if not words.ends_with("and then press Next day.") { return [:serve(name, meal)] }
      [:serve(name, meal), :next_day]
    }
    [.., "Now", "press", "Next", "day"] => [:next_day]
    else => panic("this hint wasn't expected: {words}")
  }
}

fn named(meadow: Meadow, name: Str) -> Pet {
  meadow.pets.first_where(pet => pet.name == name) else panic("there's no {name}")
}

// Does what a hint's words say, with the moves that a player has. Returns whether that was a step.
fn obey(edit meadow: Meadow, words: Str) -> Bool {
  instructions = instructions_in(words)
  for instruction in instructions {
    match instruction {
      :breed(one, other, baby) => {
        (first, second) = (named(meadow, one), named(meadow, other))
        share = different_shares(first.form, second.form)
            .first_where(it => "{baby_of(first.form, second.form, it)}" == baby)
          else panic("the nursery doesn't offer {baby}")
        meadow.breed(first.id, second.id, share)
      }
      :serve(name, meal) => meadow.serve(named(meadow, name).id, meal)
      :rest(name) => meadow.rest(named(meadow, name).id)
      :next_day => meadow.pass_night()
    }
  }

  instructions.any(it => it.is_step())
}

// Obeys hint after hint, which has to make the form in the steps that were promised.
fn obey_until(edit meadow: Meadow, wanted: Form, promised: Int) {
  var steps_left = promised
  var bowls = List<List<Meal?>>()
  while not meadow.has_form(wanted) {
    way = shortest_way(meadow, wanted) else panic("the way has gone")

    // It can be fewer, since a pet that the way doesn't need may open a shorter one.
    expect 1 <= way.size <= steps_left

    // No hint goes back to dinners or hammocks that were tried that evening, or has to change many.
    dinners = meadow.pets.map(pet => pet.dinner)
    expect not bowls.has(dinners) and bowls.size <= meadow.pets.size + 1
    bowls.push(dinners)
    if obey(edit meadow, hint(meadow, way)) {
      steps_left -= 1
      bowls.clear()
    }
  }
}

// A pet's form, and what's already in its bowl.
type Diners = List<(Number, Meal)> where 1 <= it.size <= 6

test "obeying the hints takes no more steps than were promised, whatever is in the bowls" (
  diners: Diners,
  spare: Meal,
  choice: Size,
) {
  set_time_limit(120s)
  foods = (diners.map(diner => diner.1) + [spare]).filter(meal => meal != :cake)
  var meadow = meadow_with(diners.map(diner => diner.0), foods: foods)
  for id, diner in diners { meadow.serve(id, diner.1) }

  // The longest routes are found last, and have the most to go wrong.
  forms = short_routes(meadow).keys().reversed()
  wanted = forms[choice % forms.size]
  promised = shortest_way(meadow, wanted)?.size else panic("a route is a way")
  expect promised <= (short_routes(meadow).get(wanted)?.steps() else panic("it was just found"))
  obey_until(edit meadow, wanted, promised)
}

// Every order of one to three steps, where N is a night and B is a birth.
const orders: List<Text> = [
  "N", "B", "NN", "NB", "BN", "BB", "NNN", "NNB", "NBN", "NBB", "BNN", "BNB", "BBN", "BBB",
]

// Takes steps at random, with the moves that a player has. Gives the meadow that they began in,
// which has just the food that was eaten, and the form that the youngest pet ends with. With
// `has_rests`, pets may be resting at the start, and may lie down before any night.
fn wander(order: Str, has_rests: Bool, edit luck: random.Rng) -> (Meadow, Form) {
  births = order.bytes.count(step => step == 'B')
  size = if births == 0 { 1 + luck.below(6) } else { 2 + luck.below(5 - births) }
  var numbers = List<Number>(), eaten = List<Meal>()
  for _ in 0..size { numbers.push(luck.below(10_000)) }
  var meadow = meadow_with(numbers)
  if has_rests { rest_some(edit meadow, edit luck) }
  var start = copy meadow
  for step in order.bytes {
    if step == 'B' {
      first = luck.below(meadow.pets.size)
      second = (first + 1 + luck.below(meadow.pets.size - 1)) % meadow.pets.size
      meadow.breed(first, second, Share.all[luck.below(6)])
      continue
    }

    if has_rests { rest_some(edit meadow, edit luck) }
    for id in 0..meadow.pets.size {
      meal = Meal.all[luck.below(8)]
      if meal == :cake or meadow.pets[id].is_resting() { continue }
      eaten.push(meal)
      meadow.stock(meal, 1)
      meadow.serve(id, meal)
    }

    meadow.pass_night()
  }

  for food in eaten { start.stock(food, 1) }
  (start, meadow.pets[meadow.pets.size - 1].form)
}

fn rest_some(edit meadow: Meadow, edit luck: random.Rng) {
  for pet in copy meadow.pets {
    if luck.below(4) == 0 and not pet.is_resting() and meadow.free_hammocks() > 0 {
      meadow.rest(pet.id)
    }
  }
}

test "whatever a player can make in three steps, the visitor promises in no more" (seed: u32) {
  set_time_limit(120s)
  var luck = random.new(seed)
  for (order, has_rests) in orders.flat_map(order => [(order, false), (order, true)]) {
    (meadow, made) = wander(order, has_rests, edit luck)
    expect shortest_way(meadow, made) is some(way) and way.size <= order.size
  }
}

test "the hints lead through nights and births in any order, whatever is in the bowls" (seed: u32) {
  set_time_limit(120s)
  var luck = random.new(seed)
  for (order, has_rests) in orders.flat_map(order => [(order, false), (order, true)]) {
    (start, made) = wander(order, has_rests, edit luck)
    var meadow = copy start
    for id in 0..meadow.pets.size {
      meal = luck.choice(meadow.shelf.keys()) else Meal.cake
      if meadow.on_shelf(meal) > 0 and not meadow.pets[id].is_resting() { meadow.serve(id, meal) }
    }

    way = shortest_way(start, made) else panic("it was just made")
    expect shortest_way(meadow, made) == way
    obey_until(edit meadow, made, way.size)
  }
}
