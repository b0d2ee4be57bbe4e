import random
import ./breeding { Share, different_shares }
import ./form { Form, Number }
import ./meadow { meadow_with }
import ./meal { Meal }
import ./routes { short_routes }

fn hint_for(meadow: Meadow, number: Number) -> Text {
  hint(meadow, short_routes(meadow).get(Form.of(number)) else panic("there's no route"))
}

test "a hint gives just the next thing to do" {
  var meadow = meadow_with([1234, 5678], foods: [:berry, :melon])
  expect hint_for(meadow, 1279) == "Pip and Momo can have a baby who is 1278."
  expect hint_for(meadow, 8766) == "Give Momo a Mirror melon, and then press Next day."
  meadow.serve(1, :melon)
  expect hint_for(meadow, 8766) == "Momo has the right dinner. Now press Next day."
}

test "a hint stops another pet from eating what the route needs, but not what's spare" {
  var meadow = meadow_with([1234, 5678], foods: [:berry, :berry])
  meadow.serve(1, :berry)
  expect hint_for(meadow, 1236) == "You'll need Momo's Plus-one berry, so give Momo cake instead."
  expect hint_for(meadow, 1235) == "Give Pip a Plus-one berry, and then press Next day."
  meadow.serve(0, :berry)
  expect hint_for(meadow, 1235) == "Pip has the right dinner. Now press Next day."
}

test "a promise counts a baby as a step" {
  routes = short_routes(meadow_with([1234, 5678], foods: [:berry]))
  expect routes.get(Form.of(1235)).map(promise) == "It can be done in 1 step."
  expect routes.get(Form.of(1279)).map(promise)
    == "It can be done in 2 steps, starting with a baby."
}

fn named(meadow: Meadow, name: Str) -> Pet {
  meadow.pets.first_where(pet => pet.name == name) else panic("there's no {name}")
}

// Does what a hint's words say, with the moves that a player has. Returns whether that was a step.
fn obey(edit meadow: Meadow, words: Str) -> Bool {
  match words.replace(",", "").replace(".", "").split(' ').list() {
    [one, "and", other, "can", "have", "a", "baby", "who", "is", baby] => {
      (first, second) = (named(meadow, one), named(meadow, other))
      share = different_shares(first.form, second.form)
          .first_where(it => "{baby_of(first.form, second.form, it)}" == baby)
        else panic("the nursery doesn't offer {baby}")
      meadow.breed(first.id, second.id, share)
    }
    ["You'll", "need", .., name, "cake", "instead"] => {
      meadow.serve(named(meadow, name).id, :cake)
      return false
    }
    ["Give", name, "a", ..] => {
      meal = Meal.all.first_where(it => words.contains(it.title)) else panic("no food is named")
      meadow.serve(named(meadow, name).id, meal)
      meadow.pass_night()
    }
    [_, "has", "the", "right", "dinner", ..] => meadow.pass_night()
    else => panic("this hint wasn't expected: {words}")
  }

  true
}

// A pet's form, and what's already in its bowl.
type Diners = List<(Number, Meal)> where 1 <= it.size <= 6

test "obeying the hints takes no more steps than were promised, whatever is in the bowls" (
  diners: Diners,
  spare: Meal,
  choice: Size,
) {
  set_time_limit(120s)
  foods = (diners.map(diner => diner.1) + [spare]).filter(meal => meal != :cake)
  var meadow = meadow_with(diners.map(diner => diner.0), foods: foods)
  for id, diner in diners { meadow.serve(id, diner.1) }

  // The longest routes are found last, and have the most to go wrong.
  forms = short_routes(meadow).keys().reversed()
  wanted = forms[choice % forms.size]
  var steps_left = short_routes(meadow).get(wanted)?.steps() else panic("it was just found")
  var bowls_emptied = 0
  while not meadow.has_form(wanted) {
    route = short_routes(meadow).get(wanted) else panic("the route has gone")

    // It can be fewer, since a night may open a shorter way that starts with a baby.
    expect 1 <= route.steps() <= steps_left and bowls_emptied <= diners.size
    if obey(edit meadow, hint(meadow, route)) { steps_left -= 1 } else { bowls_emptied += 1 }
  }
}

// Every order of one to three steps, where N is a night and B is a birth.
const orders: List<Text> = [
  "N", "B", "NN", "NB", "BN", "BB", "NNN", "NNB", "NBN", "NBB", "BNN", "BNB", "BBN", "BBB",
]

// Takes steps at random, with the moves that a player has. Gives the meadow that they began in,
// which has just the food that was eaten, and the form that the youngest pet ends with.
fn wander(order: Str, edit luck: random.Rng) -> (Meadow, Form) {
  births = order.bytes.count(step => step == 'B')
  size = if births == 0 { 1 + luck.below(6) } else { 2 + luck.below(5 - births) }
  var numbers = List<Number>(), eaten = List<Meal>()
  for _ in 0..size { numbers.push(luck.below(10_000)) }
  var meadow = meadow_with(numbers)
  for step in order.bytes {
    if step == 'B' {
      first = luck.below(meadow.pets.size)
      second = (first + 1 + luck.below(meadow.pets.size - 1)) % meadow.pets.size
      meadow.breed(first, second, Share.all[luck.below(6)])
      continue
    }

    for id in 0..meadow.pets.size {
      meal = Meal.all[luck.below(8)]
      if meal == :cake { continue }
      eaten.push(meal)
      meadow.stock(meal, 1)
      meadow.serve(id, meal)
    }

    meadow.pass_night()
  }

  (meadow_with(numbers, foods: eaten), meadow.pets[meadow.pets.size - 1].form)
}

test "whatever a player can make in three steps, the visitor promises in no more" (seed: u32) {
  set_time_limit(120s)
  var luck = random.new(seed)
  for order in orders {
    (meadow, made) = wander(order, edit luck)
    expect short_routes(meadow).get(made) is some(route) and route.steps() <= order.size
  }
}
