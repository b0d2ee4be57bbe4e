// A pet, with everything that has happened to it.
import json { Json }
import ./breeding { Share, baby_of }
import ./form { Form }
import ./meal { Meal, after_night }

// A parent as it was on the day of the birth.
pub data Parent { name: Text, form: Form }

pub type Origin = hatched(Form) | born(first: Parent, second: Parent, share: Share)

// A day that's over: the form that the pet had, and what it ate, which is none if it rested.
pub data Day { form: Form, meal: Meal? }

// A pet has no dinner just while it's resting in a hammock, so it can't both rest and eat.
pub type Pet {
  pub readonly id: Int,
  pub readonly name: Text,
  pub readonly origin: Origin,
  pub readonly past: List<Day>,
  pub readonly form: Form,
  pub dinner: Meal?,
}
  // A life has no gaps. It begins with the egg or the parents, and each form after that is what
  // the last night made of the one before.
  claim form_at(@past, @form, 0) == @origin.first_form()
  claim every age in 0..@past.size {
    form_at(@past, @form, age + 1) == after_night(@past[age].form, @past[age].meal)
  }

pub Pet is Json

fn form_at(past: [Day], now: Form, age: Int) -> Form {
  if past.get(age) is some(day) { day.form } else { now }
}

pub fn Origin.first_form(self) -> Form {
  claim if self is :hatched(form) { result == form }
  claim if self is :born(first, second, share) { result == baby_of(first.form, second.form, share) }

  match self {
    :hatched(form) => form
    :born(first, second, share) => baby_of(first.form, second.form, share)
  }
}

pub fn Pet.new(id: Int, name: Str, origin: Origin) -> Pet {
  Pet { id, name, origin, past: [], form: origin.first_form(), dinner: :cake }
}

pub fn Pet.age(self) -> Size { @past.size }

pub fn Pet.is_resting(self) -> Bool { @dinner is none }

pub fn Pet.as_parent(self) -> Parent { Parent { name: @name, form: @form } }

// The pet eats its dinner and changes. A food only lasts a day, so tomorrow it's cake again.
// A resting pet only gets a day older.
pub fn Pet.grow(edit self) {
  claim has_grown(old self, self)

  @past.push(Day { form: @form, meal: @dinner })
  @form = after_night(@form, @dinner)
  if not @is_resting() { @dinner = :cake }
}

// It's the same pet a day later, and its life records the meal that it really ate.
pub spec fn has_grown(before: Pet, after: Pet) -> Bool {
  is_same_pet(before, after)
    and after.past == before.past + [Day { form: before.form, meal: before.dinner }]
    and if before.dinner is some(meal) {
      after.form == meal.change(before.form) and after.dinner == :cake
    } else {
      after.form == before.form and after.dinner is none
    }
}

pub spec fn has_only_new_dinner(before: Pet, after: Pet, dinner: Meal?) -> Bool {
  is_same_pet(before, after)
    and after.past == before.past
    and after.form == before.form
    and after.dinner == dinner
}

spec fn is_same_pet(before: Pet, after: Pet) -> Bool {
  after.id == before.id and after.name == before.name and after.origin == before.origin
}

// A run of days that were all alike, which happens while a pet rests, or once it has settled down.
pub data Chapter { day: Day, length: Int }

pub fn chapters(days: [Day]) -> List<Chapter> {
  // Unfolding the chapters gives back every day, in order.
  claim result.flat_map(days_in) == days
  claim every chapter in result { chapter.length >= 1 }

  var all = List<Chapter>()
  for day in days {
    if all.last()?.day == day {
      spec before = all
      all[all.size - 1].length += 1
      prove days_in(all[all.size - 1]) == days_in(before[all.size - 1]) + [day]
      prove before == before[..all.size - 1] + [before[all.size - 1]]
      prove all == before[..all.size - 1] + [all[all.size - 1]]
    } else {
      all.push(Chapter { day, length: 1 })
    }
  }

  all
}

spec fn days_in(chapter: Chapter) -> [Day] { range_list(0, chapter.length).map(_ => chapter.day) }

// The days that a form would live through on cake alone, until it settles.
pub fn days_until_settled(first: Form) -> List<Day> {
  claim result.is_empty() == first.is_settled()
  claim every at, day in result {
    day.meal == :cake
      and day.form == (if at == 0 { first } else { result[at - 1].form.after_birthday() })
      and not day.form.is_settled()
  }

  claim if result.last() is some(day) { day.form.after_birthday().is_settled() }

  var days = List<Day>(), form = first
  while not form.is_settled() {
    days.push(Day { form, meal: :cake })
    form = form.after_birthday()
  }

  days
}
