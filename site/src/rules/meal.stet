// What a pet eats decides the sum that it does that night.
import json { Json }
import ./form { Form, Number }

// Cake never runs out. The others are listed in the order that a player comes to know them.
pub table Meal | title: Str       | plural: Str        | effect: Str {
  cake         | "Birthday cake"  | "Birthday cakes"   | "largest − smallest"
  berry        | "Plus-one berry" | "Plus-one berries" | "add 1"
  melon        | "Mirror melon"   | "Mirror melons"    | "read it backward"
  cherry       | "Double cherry"  | "Double cherries"  | "times 2"
  roll         | "Roly-poly"      | "Roly-polies"      | "first digit goes last"
  cookie       | "Half cookie"    | "Half cookies"     | "divide by 2"
  pepper       | "Nines pepper"   | "Nines peppers"    | "take it from 9999"
  peas         | "Growing pod"    | "Growing pods"     | "add 1111"
}

pub Meal is Json

// The form that a pet has the morning after a meal. A fifth digit doesn't fit, and nor does a
// remainder, so those are left behind.
pub fn Meal.change(self, form: Form) -> Form {
  claim does_as_labeled(@effect, form, result)

  number = form.number()
  match self {
    :cake => form.after_birthday()
    :berry => Form.of((number + 1) % 10_000)
    :melon => form.reversed()
    :cherry => Form.of(number * 2 % 10_000)
    :roll => Form { head: form.body, body: form.legs, legs: form.tail, tail: form.head }
    :cookie => Form.of(number / 2)
    :pepper => Form.of(9999 - number)
    :peas => Form.of((number + 1111) % 10_000)
  }
}

// The same for a night that may have no meal, which is a night's rest.
pub fn after_night(form: Form, dinner: Meal?) -> Form {
  claim dinner is not none or result == form
  claim if dinner is some(meal) { does_as_labeled(meal.effect, form, result) }

  if dinner is some(meal) { meal.change(form) } else { form }
}

// What the words on each label mean. This goes by the words, so a label can't be changed or given
// to another food unless the arithmetic goes with it.
spec fn does_as_labeled(label: Str, before: Form, after: Form) -> Bool {
  (was, now) = (before.number(), after.number())
  match label {
    "largest − smallest" => now == before.largest().number() - before.smallest().number()
    "add 1" => now == without_fifth_digit(was + 1)
    "read it backward" => after.digits() == [before.tail, before.legs, before.body, before.head]
    "times 2" => now == without_fifth_digit(was + was)
    "first digit goes last" =>
      after.digits() == [before.body, before.legs, before.tail, before.head]
    "divide by 2" => now + now == was or now + now + 1 == was
    "take it from 9999" => was + now == 9999
    "add 1111" => now == without_fifth_digit(was + 1111)
    else => false
  }
}

spec fn without_fifth_digit(answer: Int) -> Int {
  if answer >= 10_000 { answer - 10_000 } else { answer }
}
