// The map of birthdays. Only 55 forms can come out of one, and those are its stepping stones.
import ./form { Form, asleep, contented, every_form }
import ./journal { Journal }

// Row n has the stones that are n birthdays from 6174. Stones that lead to the same one are side by
// side, in the order of the row before, so that no two paths cross.
pub const rows: List<List<Form>> = rows_from_home()

// 0000 is a stone too, but no path joins it to the others.
pub const stones: List<Form> = rows.flat_map(row => row) + [asleep]

fn rows_from_home() -> List<List<Form>> {
  var answers = Set<Form>()
  for form in every_form() { answers.add(form.after_birthday()) }
  others = every_form().filter(form => answers.has(form) and not form.is_settled())

  var found: List<List<Form>> = [[contented]]
  loop {
    row = found[found.size - 1].flat_map(
      next => others.filter(form => form.after_birthday() == next)
    )
    if row.is_empty() { return found }
    found.push(row)
  }
}

// The forms that the player has seen turn into this stone on a birthday.
pub fn arrivals(journal: Journal, stone: Form) -> List<Form> {
  claim every form: Form {
    result.has(form)
      == (journal.birthdays.has(form) and form != stone and form.after_birthday() == stone)
  }

  var found = List<Form>()
  for form in journal.birthdays {
    if form != stone and form.after_birthday() == stone { found.push(form) }
  }

  found
}

// The stones whose paths lead on from this one, as far as the player has followed them.
pub fn known_path_from(journal: Journal, stone: Form) -> List<Form> {
  var path = List<Form>(), form = stone
  while journal.birthdays.has(form) and not form.is_settled() {
    path.push(form)
    form = form.after_birthday()
  }

  path
}
