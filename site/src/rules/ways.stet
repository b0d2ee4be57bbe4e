// The search behind a visitor's advice: the shortest way to one form, with nights and births in any
// order. It doesn't look at what's in the bowls, so a change of dinner never changes the way.
import ./breeding { Share, baby_of, the_rest }
import ./form { Form, Part }
import ./meadow { Meadow, max_pets }
import ./meal { Meal }
import ./routes { after_meals, max_steps }

part proofs/ways

// A pet is named by its position in the meadow, where a baby comes last. A night has a dinner for
// each pet, which is none if the way doesn't depend on what that pet eats.
pub type Step = night(dinners: List<Meal?>) | birth(first: Size, second: Size, share: Share)

pub fn Step.portions(self, food: Meal) -> Int {
  if self is :night(dinners) { dinners.count(dinner => dinner == food) } else { 0 }
}

// What it means for a way to lead to a form. Each step can be taken, a pet has that form at the
// end, and all the dinners together need no more food than the player owns now.
pub spec fn is_way_to(meadow: Meadow, forms: [Form], way: [Step], wanted: Form) -> Bool {
  makes(forms, way, wanted) and can_afford(meadow, way)
}

spec fn can_afford(meadow: Meadow, way: [Step]) -> Bool {
  every food: Meal {
    food == :cake or way.sum(step => step.portions(food)) <= meadow.owned(food)
  }
}

spec fn makes(forms: [Form], way: [Step], wanted: Form) -> Bool {
  step = way.first() else return forms.has(wanted)
  forms_after(forms, step) is some(later) and makes(later, way[1..], wanted)
}

// Every pet changes each night, and each birth needs two parents and room.
spec fn forms_after(forms: [Form], step: Step) -> [Form]? {
  match step {
    :night(dinners) => {
      if dinners.size != forms.size { return none }
      range_list(0, forms.size).map(pet => (dinners[pet] else Meal.cake).change(forms[pet]))
    }
    :birth(first, second, share) => {
      if first == second or forms.size >= 6 { return none }
      forms + [baby_of(try forms.get(first), try forms.get(second), share)]
    }
  }
}

// One of the shortest ways, if there's one within `max_steps`. It has no steps if a pet has that
// form now.
pub fn shortest_way(meadow: Meadow, wanted: Form) -> List<Step>? {
  spec now = meadow.pets.map(pet => pet.form)
  claim if result is some(found) { is_way_to(meadow, now, found, wanted) and found.size <= 3 }
  claim every way: List<Step> {
    if is_way_to(meadow, now, way, wanted) and way.size <= 3 {
      result is some(found) and found.size <= way.size
    }
  }

  forms = meadow.pets.map(pet => pet.form)
  for steps in 0..max_steps + 1 {
    invariant has_no_way(meadow, forms, wanted, steps - 1)

    if way_within(meadow, forms, wanted, steps) is some(way) { return way }
    proof no_way_is_missed(meadow, forms, wanted, steps)
  }

  none
}

// Trying every dinner for every pet would take minutes. But only the wished-for pet and its
// ancestors matter, so each kind of way is searched by itself, and feeds just those.
fn way_within(meadow: Meadow, forms: [Form], wanted: Form, steps: Size) -> List<Step>? {
  proved require steps <= 3
  claim if result is some(way) { is_way_to(meadow, forms, way, wanted) and way.size <= steps }
  claim if result is none { has_tried_each_kind(meadow, forms, wanted, steps) }

  for nights in 0..steps + 1 {
    invariant every tried in 0..nights { has_no_lead(meadow, forms, wanted, tried) }

    if nights_alone(meadow, forms, wanted, nights) is some(way) { return way }
  }

  if steps == 0 or forms.size >= max_pets { return none }
  if birth_first(meadow, forms, wanted, steps - 1) is some(way) { return way }
  for nights in 1..steps {
    invariant every tried in 1..nights { has_no_baby(meadow, forms, wanted, tried) }

    if nights_then_birth(meadow, forms, wanted, nights) is some(way) { return way }
  }

  if steps < 3 { return none }
  if night_birth_night(meadow, forms, wanted) is some(way) { return way }
  if forms.size + 1 >= max_pets { return none }
  night_then_two_births(meadow, forms, wanted)
}

fn nights_alone(meadow: Meadow, forms: [Form], wanted: Form, nights: Size) -> List<Step>? {
  claim if result is some(way) { is_way_to(meadow, forms, way, wanted) and way.size == nights }
  claim if result is none { has_no_lead(meadow, forms, wanted, nights) }

  leads = leads_after(forms, nights)
  lead = try leads.first_where(it => it.form == wanted and can_feed(meadow, [it]))
  way = nights_for([lead], forms.size, nights)
  proof nights_pass(forms, way, [], wanted)
  prove after_nights(forms, way)[lead.pet] == wanted
  way
}

fn birth_first(meadow: Meadow, forms: [Form], wanted: Form, steps_after: Size) -> List<Step>? {
  proved require steps_after <= 2 and forms.size < 6
  claim if result is some(way) {
    is_way_to(meadow, forms, way, wanted) and way.size <= steps_after + 1
  }

  claim if result is none { has_no_first_baby(meadow, forms, wanted, steps_after) }

  babies = babies_of(leads_after(forms, 0))
  for tried, baby in babies {
    invariant every other in babies[..tried] {
      has_no_way(meadow, forms + [other.form], wanted, steps_after)
    }

    if way_within(meadow, forms + [baby.form], wanted, steps_after) is some(rest) {
      return [baby.birth()] + rest
    }

    proof no_way_is_missed(meadow, forms + [baby.form], wanted, steps_after)
  }

  none
}

fn nights_then_birth(meadow: Meadow, forms: [Form], wanted: Form, nights: Size) -> List<Step>? {
  proved require forms.size < 6
  claim if result is some(way) {
    is_way_to(meadow, forms, way, wanted) and way.size == nights + 1
  }

  claim if result is none { has_no_baby(meadow, forms, wanted, nights) }

  babies = babies_of(leads_after(forms, nights).filter(lead => is_half_alike(lead.form, wanted)))
  baby = try babies.first_where(it => it.form == wanted and can_feed(meadow, [it.first, it.second]))
  way = nights_for([baby.first, baby.second], forms.size, nights)
  proof nights_pass(forms, way, [baby.birth()], wanted)
  way + [baby.birth()]
}

fn night_birth_night(meadow: Meadow, forms: [Form], wanted: Form) -> List<Step>? {
  proved require forms.size < 6
  claim if result is some(way) { is_way_to(meadow, forms, way, wanted) and way.size == 3 }
  claim if result is none { has_no_grown_baby(meadow, forms, wanted) }

  babies = babies_of(leads_after(forms, 1))
  for tried, baby in babies {
    invariant every other in babies[..tried] { cannot_grow_into(meadow, forms, other, wanted) }

    meal = Meal.all.first_where(
      it => it.change(baby.form) == wanted
        and can_feed(meadow, [copy baby.first, copy baby.second, baby.fed(forms.size, it)])
    ) else continue
    first_night = nights_for([baby.first, baby.second], forms.size, 1)
    last_night = nights_for([baby.fed(forms.size, meal)], forms.size + 1, 1)
    proof baby_grows(forms, first_night, baby, last_night, wanted)
    return first_night + ([baby.birth()] + last_night)
  }

  none
}

fn night_then_two_births(meadow: Meadow, forms: [Form], wanted: Form) -> List<Step>? {
  proved require forms.size < 5
  claim if result is some(way) { is_way_to(meadow, forms, way, wanted) and way.size == 3 }
  claim if result is none { has_no_grandchild(meadow, forms, wanted) }

  leads = leads_after(forms, 1)
  mates = leads.filter(lead => is_half_alike(lead.form, wanted))
  babies = babies_of(leads).filter(baby => is_half_alike(baby.form, wanted))
  for tried, baby in babies {
    invariant every other in babies[..tried] { has_no_mate(meadow, other, mates, wanted) }

    for mate in mates {
      share = Share.all.first_where(it => baby_of(baby.form, mate.form, it) == wanted) else continue
      diners = baby.family_with(mate) else continue
      if not can_feed(meadow, diners) { continue }
      night = nights_for(diners, forms.size, 1)
      proof baby_mates(forms, night, baby, mate, share, wanted)
      return night + [baby.birth(), :birth(forms.size, mate.pet, share)]
    }
  }

  none
}

// A pet as it would be after some meals.
data Lead { pet: Size, meals: List<Meal>, form: Form }

// Each pet after every choice of meals, whether or not there's the food for it.
fn leads_after(forms: [Form], nights: Size) -> List<Lead> {
  claim every lead in result { is_lead(forms, nights, lead) }
  claim every lead: Lead { not is_lead(forms, nights, lead) or result.has(lead) }

  if nights == 0 {
    return List.filled_by(forms.size, pet => Lead { pet, meals: [], form: forms[pet] })
  }

  shorter = leads_after(forms, nights - 1)
  var leads = List<Lead>()
  for lead in shorter {
    for meal in Meal.all { leads.push(lead.fed(meal)) }
  }

  prove every lead in shorter {
    every meal: Meal { leads.has(lead.fed(meal)) }
  }

  prove every lead: Lead {
    if is_lead(forms, nights, lead) { leads.has(lead) }
  } by {
    meals = lead.meals[..nights - 1]
    earlier = Lead { pet: lead.pet, meals, form: after_meals(forms[lead.pet], meals) }
    prove is_lead(forms, nights - 1, earlier)
  }

  leads
}

fn Lead.fed(self, meal: Meal) -> Lead {
  Lead { pet: @pet, meals: @meals + [meal], form: meal.change(@form) }
}

fn Lead.portions(self, food: Meal) -> Int { @meals.count(meal => meal == food) }

data Baby { first: Lead, second: Lead, share: Share, form: Form }

fn Baby.birth(self) -> Step { :birth(@first.pet, @second.pet, @share) }

// The baby after its first night. `pet` is its position in the meadow.
fn Baby.fed(self, pet: Size, meal: Meal) -> Lead {
  Lead { pet, meals: [meal], form: meal.change(@form) }
}

// The parents and a mate for their baby. The mate may be one of them, if it has had the same meals.
fn Baby.family_with(self, mate: Lead) -> List<Lead>? {
  if mate == @first or mate == @second { return [@first, @second] }
  if mate.pet == @first.pet or mate.pet == @second.pet { return none }
  [@first, @second, mate]
}

fn babies_of(leads: [Lead]) -> List<Baby> {
  claim every baby in result {
    is_born(baby) and leads.has(baby.first) and leads.has(baby.second)
  }

  claim every baby: Baby {
    if is_born(baby) and leads.has(baby.first) and leads.has(baby.second) { result.has(baby) }
  }

  var babies = List<Baby>()
  for first in leads {
    for second in leads {
      if first.pet >= second.pet { continue }
      for share in Share.all {
        babies.push(Baby { first, second, share, form: baby_of(first.form, second.form, share) })
      }
    }
  }

  babies
}

// A baby has two digits in common with each parent, so this rules out most parents quickly.
fn is_half_alike(parent: Form, baby: Form) -> Bool {
  claim every other: Form {
    every share: Share {
      result or (baby_of(parent, other, share) != baby and baby_of(other, parent, share) != baby)
    }
  }

  Part.all.count(part => parent.digit(part) == baby.digit(part)) >= 2
}

fn can_feed(meadow: Meadow, diners: [Lead]) -> Bool {
  claim result == has_food_for(meadow, diners)

  Meal.all.all(
    food => food == :cake or diners.sum(lead => lead.portions(food)) <= meadow.owned(food)
  )
}

// The nights that give these pets their meals.
fn nights_for(diners: [Lead], pet_count: Size, nights: Size) -> List<Step> {
  proved require every lead in diners { lead.pet < pet_count and lead.meals.size == nights }
  proved require are_different_pets(diners)
  claim result.size == nights and are_nights(result, pet_count)
  claim every lead in diners { meals_of(result, lead.pet) == lead.meals }
  claim every food: Meal {
    result.sum(step => step.portions(food)) <= diners.sum(lead => lead.portions(food))
  }

  var way = List<Step>()
  for night in 0..nights {
    invariant way.size == night and are_nights(way, pet_count)
    invariant every lead in diners {
      every done in 0..night { dinner_of(way[done], lead.pet) == lead.meals[done] }
    }

    invariant every food: Meal {
      way.sum(step => step.portions(food))
        <= diners.sum(lead => lead.meals[..night].count(meal => meal == food))
    }

    way.push(night_for(diners, pet_count, night))
  }

  way
}

fn night_for(diners: [Lead], pet_count: Size, night: Size) -> Step {
  proved require every lead in diners { lead.pet < pet_count and night < lead.meals.size }
  proved require are_different_pets(diners)
  claim result is :night(dinners) and dinners.size == pet_count
  claim every lead in diners { dinner_of(result, lead.pet) == lead.meals[night] }
  claim every food: Meal {
    result.portions(food) <= diners.count(lead => lead.meals[night] == food)
  }

  var dinners = List<Meal?>.filled(pet_count, none)
  for lead in diners { dinners[lead.pet] = lead.meals[night] }
  :night(dinners)
}
