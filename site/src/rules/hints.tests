import ./form { Form, Number }
import ./meadow { meadow_with }
import ./routes { short_routes }

fn hint_for(meadow: Meadow, number: Number) -> Text {
  hint(meadow, short_routes(meadow).get(Form.of(number)) else panic("there's no route"))
}

test "a hint gives just the next thing to do" {
  var meadow = meadow_with([1234, 5678], foods: [:berry, :melon])
  expect hint_for(meadow, 1279) == "Pip and Momo can have a baby who is 1278."
  expect hint_for(meadow, 8766) == "Give Momo a Mirror melon, and then press Next day."
  meadow.serve(1, :melon)
  expect hint_for(meadow, 8766) == "Momo has the right dinner. Now press Next day."
}

test "a hint stops another pet from eating what the route needs, but not what's spare" {
  var meadow = meadow_with([1234, 5678], foods: [:berry, :berry])
  meadow.serve(1, :berry)
  expect hint_for(meadow, 1236) == "You'll need Momo's Plus-one berry, so give Momo cake instead."
  expect hint_for(meadow, 1235) == "Give Pip a Plus-one berry, and then press Next day."
  meadow.serve(0, :berry)
  expect hint_for(meadow, 1235) == "Pip has the right dinner. Now press Next day."
}

test "a promise counts a baby as a step" {
  routes = short_routes(meadow_with([1234, 5678], foods: [:berry]))
  expect routes.get(Form.of(1235)).map(promise) == "It can be done in 1 step."
  expect routes.get(Form.of(1279)).map(promise)
    == "It can be done in 2 steps, starting with a baby."
}
