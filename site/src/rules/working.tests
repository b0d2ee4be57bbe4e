import ./form { Number }

fn written(number: Number, meal: Meal) -> List<Text> {
  working(Form.of(number), meal).map(line => line.written())
}

test "a birthday shows both shuffles and the subtraction, with every zero" {
  expect written(1000, :cake)
    == ["1000 largest first is 1000", "1000 smallest first is 0001", "1000 − 0001 = 0999"]
  expect short_working(Form.of(7777), :cake) == ["7777 − 7777 = 0000"]
}

test "each food does what its label says" {
  expect written(99, :berry) == ["0099 + 0001 = 0100"]
  expect written(1230, :melon) == ["1230 backward is 0321"]
  expect written(617, :cherry) == ["0617 × 2 = 1234"]
  expect written(6074, :roll) == ["6074 first digit last is 0746"]
  expect written(1234, :cookie) == ["1234 ÷ 2 = 0617"]
  expect written(9174, :pepper) == ["9999 − 9174 = 0825"]
  expect written(909, :peas) == ["0909 + 1111 = 2020"]
}

test "what doesn't fit in four digits is shown, and not just dropped" {
  expect written(9999, :berry) == ["9999 + 0001 = 10000", "10000 − 10000 = 0000"]
  expect written(6174, :cherry) == ["6174 × 2 = 12348", "12348 − 10000 = 2348"]
  expect short_working(Form.of(8889), :peas) == ["8889 + 1111 = 10000", "10000 − 10000 = 0000"]
  expect written(1, :cookie) == ["0001 ÷ 2 = 0000 remainder 1"]
}

test "the written working ends with the pet's new form" (form: Form, meal: Meal) {
  last = working(form, meal).last() else panic("there's always some working")
  expect last.written().replace(" remainder 1", "").ends_with(" {meal.change(form)}")
}
