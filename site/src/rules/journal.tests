pub fn journal_with(met: [Form]) -> Journal { Journal { met: Set.of(met) } }

test "a sticker keeps the first form that earned it" {
  var journal = Journal()
  for number in [3524, 2552, 7117] { journal.note(Pet(0, "Pip", :hatched(Form.of(number)))) }
  expect journal.stickers() == [:mirror, :all_odd]
  expect journal.earner(:mirror) == Form.of(2552)
  expect journal.earner(:all_odd) == Form.of(7117)
}

test "only a night with cake counts as a birthday" {
  var journal = Journal(), pet = Pet(0, "Pip", :hatched(Form.of(3523)))
  pet.dinner = :berry
  for _ in 0..2 {
    pet.grow()
    journal.note(pet)
  }

  expect journal.met == Set.of([Form.of(3524), Form.of(3087)])
  expect journal.birthdays == Set.of([Form.of(3524)])
}
