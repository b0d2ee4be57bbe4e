import ./form { Number }
import ./meadow { meadow_with }

// A new game's pets and food.
const first_pets: List<Number> = [1233, 9457, 748]
const first_food: List<Meal> = [:berry, :berry, :berry, :melon, :melon, :cherry]

// The order of the steps that were found, where N is a night and B is a birth.
fn order_to(meadow: Meadow, number: Number) -> Text? {
  way = try shortest_way(meadow, Form.of(number))
  way.map(step => Text(if step is :night(_) { "N" } else { "B" })).join("")
}

test "a baby may be born after a night, or two" {
  meadow = meadow_with(first_pets, foods: first_food)
  expect order_to(meadow, 2075) == "NB" and order_to(meadow, 2178) == "NB"
  expect order_to(meadow, 8888)?.size == 3
  expect order_to(meadow_with([2088, 5175, 8262], foods: first_food + [:cherry]), 1234) == "NNB"
}

test "each birth needs room" {
  expect order_to(meadow_with(first_pets, foods: first_food), 738) == "BB"
  expect order_to(meadow_with(first_pets + [6174], foods: first_food), 738) == "BB"
  expect order_to(meadow_with(first_pets + [6174, 6174], foods: first_food), 738) is none
}

test "two parents can't both eat the last cherry" {
  expect order_to(meadow_with(first_pets, foods: first_food), 1916) is none
  expect order_to(meadow_with(first_pets, foods: first_food + [:cherry]), 1916) == "NB"
}

test "a form that a pet has takes no steps" { expect order_to(meadow_with([42]), 42) == "" }
