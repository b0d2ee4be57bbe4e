import ./form { Number }

// The pets' ids are their positions.
pub fn meadow_with(numbers: [Number], foods: [Meal] = []) -> Meadow {
  var meadow = Meadow(Form.of(numbers[0]))
  for number in numbers[1..] { meadow.hatch(Form.of(number)) }
  for food in foods { meadow.stock(food, 1) }
  meadow
}

pub fn forms(meadow: Meadow) -> List<Text> { meadow.pets.map(pet => "{pet.form}") }

test "a food takes the place of one pet's birthday, for one day" {
  var meadow = meadow_with([3524, 3524], foods: [:melon, :melon])
  meadow.serve(1, :melon)
  meadow.pass_night()
  expect forms(meadow) == ["3087", "4253"]
  meadow.pass_night()
  expect forms(meadow) == ["8352", "3087"]
  expect meadow.owned(:melon) == 1
}

test "two pets can't share the last portion" {
  var meadow = meadow_with([1, 2], foods: [:berry])
  meadow.serve(0, :berry)
  meadow.serve(0, :berry)
  expect meadow.serve(1, :berry) fails Refusal.none_left
  meadow.serve(0, :cake)
  meadow.serve(1, :berry)
  expect meadow.pets.map(pet => pet.dinner) == [:cake, :berry]
}

test "a baby needs two parents and some room" {
  var meadow = meadow_with([1234, 5678, 0, 0, 0])
  expect meadow.breed(0, 0, :head_and_tail) fails Refusal.one_parent
  expect meadow.breed(0, 9, :head_and_tail) fails Refusal.no_such_pet
  meadow.breed(0, 1, :head_and_tail)
  expect forms(meadow).last() == "1674"
  expect meadow.breed(0, 1, :head_and_tail) fails Refusal.full
}

test "a pet can leave, unless it's the last" {
  var meadow = meadow_with([1, 2])
  meadow.say_goodbye(0)
  expect forms(meadow) == ["0002"]
  expect meadow.say_goodbye(0) fails Refusal.no_such_pet
  expect meadow.say_goodbye(1) fails Refusal.last_pet
}

test "no two pets have one name, even when the names come round again" {
  var meadow = meadow_with([1, 2])
  for _ in 0..60 {
    meadow.hatch(Form.of(3))
    expect Set.of(meadow.pets.map(pet => pet.name)).size == 3
    meadow.say_goodbye(meadow.pets[2].id)
  }
}

test "a saved pet whose form doesn't follow from its life can't be read" {
  var meadow = meadow_with([3524])
  meadow.pass_night()
  saved = json.encode(meadow)
  expect json.try_decode<Meadow>(saved) == meadow
  expect json.try_decode<Meadow>(saved.replace("3087", "1111")) is none
}

test "a resting pet gives its food back, keeps its form as it ages, and gets up with cake" {
  var meadow = meadow_with([1233, 9457], foods: [:cherry])
  meadow.serve(0, :cherry)
  meadow.rest(0)
  expect meadow.on_shelf(:cherry) == 1 and meadow.free_hammocks() == 1
  expect meadow.serve(0, each(:cake, :cherry)) fails Refusal.resting
  for _ in 0..3 { meadow.pass_night() }
  expect forms(meadow) == ["1233", "5355"] and meadow.pets[0].age() == 3
  expect json.try_decode<Meadow>(json.encode(meadow)) == meadow
  meadow.get_up(0)
  expect meadow.pets[0].dinner == :cake and meadow.free_hammocks() == 2
  meadow.pass_night()
  expect forms(meadow) == ["2088", "1998"]
}

test "each hammock holds one pet, and a pet that can't rest keeps its dinner" {
  var meadow = meadow_with([1, 2, 3], foods: [:berry])
  meadow.rest(0)
  expect meadow.rest(0) fails Refusal.resting
  expect meadow.get_up(1) fails Refusal.not_resting
  meadow.rest(1)
  meadow.serve(2, :berry)
  expect meadow.rest(2) fails Refusal.no_hammock
  expect meadow.pets[2].dinner == :berry
  meadow.say_goodbye(1)
  meadow.rest(2)
}

test "a save can't be read if three pets rest, or if one has changed in its hammock" {
  var meadow = meadow_with([1, 2, 3])
  for id in 0..2 { meadow.rest(id) }
  meadow.pass_night()
  saved = json.encode(meadow)
  expect json.try_decode<Meadow>(saved) == meadow
  expect json.try_decode<Meadow>(saved.replace(`,"dinner":"cake"`, "")) is none
  expect json.try_decode<Meadow>(saved.replace(`],"form":"0001"`, `],"form":"0999"`)) is none
}
