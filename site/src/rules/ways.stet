// The search behind a visitor's advice: the shortest way to one form, with nights and births in any
// order. It doesn't look at what's in the bowls, so a change of dinner never changes the way.
import ./breeding { Share, baby_of }
import ./form { Form, Part }
import ./meadow { Meadow, max_pets }
import ./meal { Meal }
import ./routes { max_steps }

// A pet is named by its position in the meadow, where a baby comes last. A night has a dinner for
// each pet, which is none if the way doesn't depend on what that pet eats.
pub type Step = night(dinners: List<Meal?>) | birth(first: Size, second: Size, share: Share)

pub fn Step.portions(self, food: Meal) -> Int {
  if self is :night(dinners) { dinners.count(dinner => dinner == food) } else { 0 }
}

// One of the shortest ways, if there's one within `max_steps`. It has no steps if a pet has that
// form now.
pub fn shortest_way(meadow: Meadow, wanted: Form) -> List<Step>? {
  forms = meadow.pets.map(pet => pet.form)
  for steps in 0..=max_steps {
    if way_within(meadow, forms, wanted, steps) is some(way) { return way }
  }

  none
}

// Trying every dinner for every pet would take minutes. But only the wished-for pet and its
// ancestors matter, so each kind of way is searched by itself, and feeds just those.
fn way_within(meadow: Meadow, forms: [Form], wanted: Form, steps: Size) -> List<Step>? {
  for nights in 0..=steps {
    if nights_alone(meadow, forms, wanted, nights) is some(way) { return way }
  }

  if steps == 0 or forms.size >= max_pets { return none }
  if birth_first(meadow, forms, wanted, steps - 1) is some(way) { return way }
  for nights in 1..steps {
    if nights_then_birth(meadow, forms, wanted, nights) is some(way) { return way }
  }

  if steps < 3 { return none }
  if night_birth_night(meadow, forms, wanted) is some(way) { return way }
  if forms.size + 1 >= max_pets { return none }
  night_then_two_births(meadow, forms, wanted)
}

fn nights_alone(meadow: Meadow, forms: [Form], wanted: Form, nights: Size) -> List<Step>? {
  for lead in leads_after(forms, nights) {
    if lead.form == wanted and can_feed(meadow, lead.meals) {
      return nights_for([lead], forms.size, nights)
    }
  }

  none
}

fn birth_first(meadow: Meadow, forms: [Form], wanted: Form, steps_after: Size) -> List<Step>? {
  for baby in babies_of(leads_after(forms, 0)) {
    if way_within(meadow, forms + [baby.form], wanted, steps_after) is some(rest) {
      return [baby.birth()] + rest
    }
  }

  none
}

fn nights_then_birth(meadow: Meadow, forms: [Form], wanted: Form, nights: Size) -> List<Step>? {
  parents = leads_after(forms, nights).filter(lead => is_half_alike(lead.form, wanted))
  for baby in babies_of(parents) {
    if baby.form == wanted and can_feed(meadow, baby.first.meals + baby.second.meals) {
      return nights_for([baby.first, baby.second], forms.size, nights) + [baby.birth()]
    }
  }

  none
}

fn night_birth_night(meadow: Meadow, forms: [Form], wanted: Form) -> List<Step>? {
  for baby in babies_of(leads_after(forms, 1)) {
    meal = Meal.all.first_where(
      it => it.change(baby.form) == wanted
        and can_feed(meadow, baby.first.meals + baby.second.meals + [it])
    ) else continue
    grown = Lead { pet: forms.size, meals: [meal], form: wanted }
    return [
      night_for([baby.first, baby.second], forms.size, 0),
      baby.birth(),
      night_for([grown], forms.size + 1, 0),
    ]
  }

  none
}

fn night_then_two_births(meadow: Meadow, forms: [Form], wanted: Form) -> List<Step>? {
  leads = leads_after(forms, 1)
  babies = babies_of(leads).filter(baby => is_half_alike(baby.form, wanted))
  for mate in leads.filter(lead => is_half_alike(lead.form, wanted)) {
    for baby in babies {
      share = Share.all.first_where(it => baby_of(baby.form, mate.form, it) == wanted) else continue

      // The baby's mate may be one of its own parents, who only has the one dinner.
      var diners: List<Lead> = [baby.first, baby.second]
      if not diners.has(mate) {
        if diners.any(parent => parent.pet == mate.pet) { continue }
        diners.push(mate)
      }

      if can_feed(meadow, diners.flat_map(lead => lead.meals)) {
        return [night_for(diners, forms.size, 0), baby.birth(), :birth(forms.size, mate.pet, share)]
      }
    }
  }

  none
}

// A pet as it would be after some meals.
data Lead { pet: Size, meals: List<Meal>, form: Form }

// Each pet after every choice of meals, whether or not there's the food for it.
fn leads_after(forms: [Form], nights: Size) -> List<Lead> {
  if nights == 0 {
    return List.filled_by(forms.size, pet => Lead { pet, meals: [], form: forms[pet] })
  }

  leads_after(forms, nights - 1).flat_map(lead => Meal.all.map(meal => lead.fed(meal)))
}

fn Lead.fed(self, meal: Meal) -> Lead {
  Lead { pet: @pet, meals: @meals + [meal], form: meal.change(@form) }
}

data Baby { first: Lead, second: Lead, share: Share, form: Form }

fn Baby.birth(self) -> Step { :birth(@first.pet, @second.pet, @share) }

fn babies_of(leads: [Lead]) -> List<Baby> {
  var babies = List<Baby>()
  for first in leads {
    for second in leads {
      if first.pet >= second.pet { continue }
      for share in Share.all {
        babies.push(Baby { first, second, share, form: baby_of(first.form, second.form, share) })
      }
    }
  }

  babies
}

// A baby has two digits in common with each parent, so this rules out most parents quickly.
fn is_half_alike(parent: Form, baby: Form) -> Bool {
  Part.all.count(part => parent.digit(part) == baby.digit(part)) >= 2
}

fn can_feed(meadow: Meadow, meals: [Meal]) -> Bool {
  meals.all(food => food == :cake or meals.count(meal => meal == food) <= meadow.owned(food))
}

fn nights_for(diners: [Lead], pet_count: Size, nights: Size) -> List<Step> {
  List.filled_by(nights, night => night_for(diners, pet_count, night))
}

fn night_for(diners: [Lead], pet_count: Size, night: Size) -> Step {
  var dinners = List<Meal?>.filled(pet_count, none)
  for lead in diners { dinners[lead.pet] = lead.meals[night] }
  :night(dinners)
}
