import ./form { Number }

// The pets' ids are their positions.
pub fn meadow_with(numbers: [Number], foods: [Meal] = []) -> Meadow {
  var meadow = Meadow(Form.of(numbers[0]))
  for number in numbers[1..] { meadow.hatch(Form.of(number)) }
  for food in foods { meadow.stock(food, 1) }
  meadow
}

fn forms(meadow: Meadow) -> List<Text> { meadow.pets.map(pet => "{pet.form}") }

test "a food takes the place of one pet's birthday, for one day" {
  var meadow = meadow_with([3524, 3524], foods: [:melon, :melon])
  meadow.serve(1, :melon)
  meadow.pass_night()
  expect forms(meadow) == ["3087", "4253"]
  meadow.pass_night()
  expect forms(meadow) == ["8352", "3087"]
  expect meadow.owned(:melon) == 1
}

test "two pets can't share the last portion" {
  var meadow = meadow_with([1, 2], foods: [:berry])
  meadow.serve(0, :berry)
  meadow.serve(0, :berry)
  expect meadow.serve(1, :berry) fails Refusal.none_left
  meadow.serve(0, :cake)
  meadow.serve(1, :berry)
  expect meadow.pets.map(pet => pet.dinner) == [:cake, :berry]
}

test "a baby needs two parents and some room" {
  var meadow = meadow_with([1234, 5678, 0, 0, 0])
  expect meadow.breed(0, 0, :head_and_tail) fails Refusal.one_parent
  expect meadow.breed(0, 9, :head_and_tail) fails Refusal.no_such_pet
  meadow.breed(0, 1, :head_and_tail)
  expect forms(meadow).last() == "1674"
  expect meadow.breed(0, 1, :head_and_tail) fails Refusal.full
}

test "a pet can leave, unless it's the last" {
  var meadow = meadow_with([1, 2])
  meadow.say_goodbye(0)
  expect forms(meadow) == ["0002"]
  expect meadow.say_goodbye(0) fails Refusal.no_such_pet
  expect meadow.say_goodbye(1) fails Refusal.last_pet
}

test "no two pets have one name, even when the names come round again" {
  var meadow = meadow_with([1, 2])
  for _ in 0..60 {
    meadow.hatch(Form.of(3))
    expect Set.of(meadow.pets.map(pet => pet.name)).size == 3
    meadow.say_goodbye(meadow.pets[2].id)
  }
}

test "a saved pet whose form doesn't follow from its life can't be read" {
  var meadow = meadow_with([3524])
  meadow.pass_night()
  saved = json.encode(meadow)
  expect json.try_decode<Meadow>(saved) == meadow
  expect json.try_decode<Meadow>(saved.replace("3087", "1111")) is none
}
