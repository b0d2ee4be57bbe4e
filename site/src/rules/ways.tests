import ./form { Number, every_form }
import ./game { first_meadow }
import ./meadow { meadow_with }

// The order of the steps that were found, where N is a night and B is a birth.
fn order_to(meadow: Meadow, number: Number) -> Text? {
  way = try shortest_way(meadow, Form.of(number))
  way.map(step => Text(if step is :night(_) { "N" } else { "B" })).join("")
}

test "a baby may be born after a night, or two" {
  meadow = first_meadow()
  expect order_to(meadow, 2075) == "NB" and order_to(meadow, 2178) == "NB"
  expect order_to(meadow, 8888)?.size == 3

  // After a night on cake the pets are 2088, 5175 and 8262, and the garden has grown a cherry.
  var morning = first_meadow(foods: [:cherry])
  morning.pass_night()
  expect order_to(morning, 1234) == "NNB"
}

test "each birth needs room" {
  expect order_to(first_meadow(), 738) == "BB"
  expect order_to(first_meadow(pets: [6174]), 738) == "BB"
  expect order_to(first_meadow(pets: [6174, 6174]), 738) is none
}

test "two parents can't both eat the last cherry" {
  expect order_to(first_meadow(), 1916) is none
  expect order_to(first_meadow(foods: [:cherry]), 1916) == "NB"
}

test "a form that a pet has takes no steps" { expect order_to(meadow_with([42]), 42) == "" }

test "each pet that lies down needs a free hammock" {
  var meadow = first_meadow(pets: [6174, 6174])
  meadow.rest(3)
  expect order_to(meadow, 7533) == "NB"
  meadow.rest(4)
  expect order_to(meadow, 7533) is none
}

// A slow model, which makes every real move but Get up. For each form, it keeps the fewest steps,
// and then the fewest pets that are resting by then.
fn explore(meadow: Meadow, steps: Int, edit best: Map<Form, (Int, Int)>) {
  cost = (steps, meadow.pets.count(pet => pet.is_resting()))
  for pet in meadow.pets {
    if cost < (best.get(pet.form) else (4, 0)) { best[pet.form] = cost }
  }

  if steps == 3 { return }
  explore_evenings(meadow, 0, steps, edit best)
  for first in meadow.pets {
    for second in meadow.pets.filter(pet => pet.id > first.id) {
      for share in Share.all {
        var later = copy meadow
        later.breed(first.id, second.id, share) catch _ { continue }
        explore(later, steps + 1, edit best)
      }
    }
  }
}

// Tries all that can be done for this pet and those after it, and then lets the night pass.
fn explore_evenings(meadow: Meadow, id: Int, steps: Int, edit best: Map<Form, (Int, Int)>) {
  if id == meadow.pets.size {
    var morning = copy meadow
    morning.pass_night()
    return explore(morning, steps + 1, edit best)
  }

  explore_evenings(meadow, id + 1, steps, edit best)
  for dinner in meadow.shelf.keys().map(food => some(food)) + [none] {
    var later = copy meadow
    {
      if dinner is some(food) { later.serve(id, food) } else { later.rest(id) }
    } catch _ {
      continue
    }

    explore_evenings(later, id + 1, steps, edit best)
  }
}

test "in a small meadow, the search agrees with trying every move" {
  set_time_limit(120s)
  var meadow = each(
    meadow_with([1233, 9457], foods: [:berry, :melon]),
    meadow_with(first_meadow().pets.map(pet => pet.form.number()), foods: [:cherry]),
  )
  resting = each(0, 1, 2)
  for id in 0..resting { meadow.rest(id) }
  var best = Map<Form, (Int, Int)>()
  explore(meadow, 0, edit best)

  // All 10,000 forms would take minutes, so these are samples of them, and of those that were made.
  for form in every_form().chunks(97).map(some_forms => some_forms[0])
      + best.keys().chunks(5).map(some_forms => some_forms[0]) {
    expect shortest_way(meadow, form)
        .map(way => (way.size, resting + way.sum(step => step.uses(:lie_down))))
      == best.get(form)
  }
}
