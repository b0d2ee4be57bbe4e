import ./form { Number }
import ./meadow { max_pets, meadow_with }

fn reachable(meadow: Meadow) -> List<Number> {
  short_routes(meadow).keys().map(form => form.number()).sorted()
}

test "with no food, a lone pet can only have birthdays" {
  expect reachable(meadow_with([2026])) == [1998, 2026, 5355, 5994]
  expect reachable(meadow_with([6174])) == [6174]
}

test "a portion is only eaten once, even if it's already in a bowl" {
  var meadow = meadow_with([6174], foods: [:berry])
  meadow.serve(0, :berry)
  expect reachable(meadow) == [6084, 6174, 6175, 8172]
}

test "a route is as short as it can be" {
  routes = short_routes(meadow_with([6174], foods: [:berry, :berry, :melon]))
  expect routes.get(Form.of(6175))?.meals == [Meal.berry]
  expect routes.get(Form.of(6716))?.meals == [Meal.berry, :berry, :melon]
  expect routes.get(Form.of(6177)) is none
}

test "a route only has a baby if there's room for one" {
  baby = Form.of(1278)
  expect short_routes(meadow_with([1234, 5678])).get(baby)?.start
    == Start.baby(0, 1, :head_and_body)
  expect short_routes(meadow_with([1234, 5678, 0, 0, 0, 0])).get(baby) is none
}

test "a resting pet can only be a parent" {
  var meadow = meadow_with([1234, 5678], foods: [:berry])
  meadow.rest(0)
  routes = short_routes(meadow)
  expect routes.get(Form.of(1235)) is none and routes.get(Form.of(5679))?.start == Start.pet(1)
  expect routes.get(Form.of(1279))?.start == Start.baby(0, 1, :head_and_body)
}

// Plays a route with the moves that a player has, and gives the form that it ends with.
fn played(take meadow: Meadow, route: Route) -> Form {
  id = match route.start {
    :pet(id) => id
    :baby(first, second, share) => {
      meadow.breed(first, second, share)
      meadow.pets[meadow.pets.size - 1].id
    }
  }

  for meal in route.meals {
    meadow.serve(id, meal)
    meadow.pass_night()
  }

  meadow.pet(id)?.form else panic("nobody has left")
}

test "every route that's found can be played" (
  first: Number,
  others: List<Number>,
  foods: List<Meal>,
  resters: List<Size>,
) {
  numbers = [first] + others[..min(others.size, max_pets - 1)]
  var meadow = meadow_with(numbers, foods: foods)
  for id in Set.of(resters[..min(resters.size, 2)].map(it => it % numbers.size)) { meadow.rest(id) }
  for form, route in short_routes(meadow) { expect played(meadow, route) == form }
}
