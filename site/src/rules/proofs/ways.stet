// Why the search misses no way, though it only feeds the wished-for pet and its ancestors.
part of ways

spec fn has_no_way(meadow: Meadow, forms: [Form], wanted: Form, steps: Int) -> Bool {
  every way: List<Step> {
    way.size > steps or not is_way_to(meadow, forms, way, wanted)
  }
}

spec fn is_lead(forms: [Form], nights: Int, lead: Lead) -> Bool {
  lead.pet < forms.size
    and lead.meals.size == nights
    and lead.form == after_meals(forms[lead.pet], lead.meals)
}

spec fn is_born(baby: Baby) -> Bool {
  baby.first.pet < baby.second.pet
    and baby.form == baby_of(baby.first.form, baby.second.form, baby.share)
}

spec fn is_baby(forms: [Form], nights: Int, baby: Baby) -> Bool {
  is_born(baby) and is_lead(forms, nights, baby.first) and is_lead(forms, nights, baby.second)
}

spec fn are_different_pets(leads: [Lead]) -> Bool {
  every later in 0..leads.size {
    every earlier in 0..later { leads[earlier].pet != leads[later].pet }
  }
}

spec fn has_food_for(meadow: Meadow, diners: [Lead]) -> Bool {
  every food: Meal {
    food == :cake or diners.sum(lead => lead.portions(food)) <= meadow.owned(food)
  }
}

// These five say what the search knows when each kind of way has come to nothing.
spec fn has_no_lead(meadow: Meadow, forms: [Form], wanted: Form, nights: Int) -> Bool {
  every lead: Lead {
    if is_lead(forms, nights, lead) and lead.form == wanted { not has_food_for(meadow, [lead]) }
  }
}

spec fn has_no_first_baby(meadow: Meadow, forms: [Form], wanted: Form, steps_after: Int) -> Bool {
  every baby: Baby {
    if is_baby(forms, 0, baby) { has_no_way(meadow, forms + [baby.form], wanted, steps_after) }
  }
}

spec fn has_no_baby(meadow: Meadow, forms: [Form], wanted: Form, nights: Int) -> Bool {
  every baby: Baby {
    if is_baby(forms, nights, baby) and baby.form == wanted {
      not has_food_for(meadow, [baby.first, baby.second])
    }
  }
}

spec fn has_no_grown_baby(meadow: Meadow, forms: [Form], wanted: Form) -> Bool {
  every baby: Baby {
    if is_baby(forms, 1, baby) { cannot_grow_into(meadow, forms, baby, wanted) }
  }
}

spec fn has_no_grandchild(meadow: Meadow, forms: [Form], wanted: Form) -> Bool {
  every baby: Baby {
    every mate: Lead {
      if is_baby(forms, 1, baby) and is_lead(forms, 1, mate) {
        not can_have(meadow, baby, mate, wanted)
      }
    }
  }
}

spec fn cannot_grow_into(meadow: Meadow, forms: [Form], baby: Baby, wanted: Form) -> Bool {
  every meal: Meal {
    if meal.change(baby.form) == wanted {
      not has_food_for(meadow, [baby.first, baby.second, baby.fed(forms.size, meal)])
    }
  }
}

spec fn has_no_mate(meadow: Meadow, baby: Baby, mates: [Lead], wanted: Form) -> Bool {
  every mate in mates { not can_have(meadow, baby, mate, wanted) }
}

spec fn can_have(meadow: Meadow, baby: Baby, mate: Lead, wanted: Form) -> Bool {
  can_join(meadow, baby, mate)
    and any share: Share { baby_of(baby.form, mate.form, share) == wanted }
}

spec fn can_join(meadow: Meadow, baby: Baby, mate: Lead) -> Bool {
  if mate == baby.first or mate == baby.second {
    return has_food_for(meadow, [baby.first, baby.second])
  }

  mate.pet != baby.first.pet
    and mate.pet != baby.second.pet
    and has_food_for(meadow, [baby.first, baby.second, mate])
}

spec fn are_nights(way: [Step], pet_count: Int) -> Bool {
  every step in way { step is :night(dinners) and dinners.size == pet_count }
}

spec fn dinner_of(step: Step, pet: Int) -> Meal {
  if step is :night(dinners) and dinners.get(pet) is some(some(meal)) { meal } else { :cake }
}

spec fn meals_of(nights: [Step], pet: Int) -> [Meal] { nights.map(step => dinner_of(step, pet)) }

spec fn after_nights(forms: [Form], nights: [Step]) -> [Form] {
  range_list(0, forms.size).map(pet => after_meals(forms[pet], meals_of(nights, pet)))
}

// Over a run of nights, each pet's form depends on its own meals alone.
proof fn nights_pass(forms: [Form], nights: [Step], rest: [Step], wanted: Form) {
  require are_nights(nights, forms.size)
  claim makes(forms, nights + rest, wanted) == makes(after_nights(forms, nights), rest, wanted)

  if nights.last() is some(last) {
    earlier = nights[..nights.size - 1]
    nights_pass(forms, earlier, [last] + rest, wanted)
    prove every pet in 0..forms.size {
      meals_of(nights, pet)[..earlier.size] == meals_of(earlier, pet)
    }

    prove forms_after(after_nights(forms, earlier), last) == after_nights(forms, nights)
  }
}

proof fn baby_is_born(forms: [Form], nights: [Step], baby: Baby, rest: [Step], wanted: Form) {
  require are_nights(nights, forms.size) and is_baby(forms, nights.size, baby) and forms.size < 6
  require meals_of(nights, baby.first.pet) == baby.first.meals
    and meals_of(nights, baby.second.pet) == baby.second.meals
  claim makes(forms, nights + ([baby.birth()] + rest), wanted)
    == makes(after_nights(forms, nights) + [baby.form], rest, wanted)

  nights_pass(forms, nights, [baby.birth()] + rest, wanted)
}

proof fn baby_grows(forms: [Form], nights: [Step], baby: Baby, later: [Step], wanted: Form) {
  require are_nights(nights, forms.size) and is_baby(forms, nights.size, baby) and forms.size < 6
  require meals_of(nights, baby.first.pet) == baby.first.meals
    and meals_of(nights, baby.second.pet) == baby.second.meals
  require are_nights(later, forms.size + 1)
    and after_meals(baby.form, meals_of(later, forms.size)) == wanted
  claim makes(forms, nights + ([baby.birth()] + later), wanted)

  family = after_nights(forms, nights) + [baby.form]
  baby_is_born(forms, nights, baby, later, wanted)
  nights_pass(family, later, [], wanted)
}

proof fn baby_mates(
  forms: [Form],
  nights: [Step],
  baby: Baby,
  mate: Lead,
  share: Share,
  wanted: Form,
) {
  require are_nights(nights, forms.size) and is_baby(forms, nights.size, baby) and forms.size < 5
  require meals_of(nights, baby.first.pet) == baby.first.meals
    and meals_of(nights, baby.second.pet) == baby.second.meals
  require is_lead(forms, nights.size, mate) and meals_of(nights, mate.pet) == mate.meals
  require baby_of(baby.form, mate.form, share) == wanted
  claim makes(forms, nights + [baby.birth(), :birth(forms.size, mate.pet, share)], wanted)

  last = Step.birth(forms.size, mate.pet, share)
  baby_is_born(forms, nights, baby, [last], wanted)
}

// Different pets eat different portions.
proof fn three_bowls(dinners: [Meal?], food: Meal, a: Int, b: Int, c: Int) {
  require 0 <= a < dinners.size and 0 <= b < dinners.size and 0 <= c < dinners.size
  claim dinners.count(dinner => dinner == food)
    >= Int(dinners[a] == food)
      + Int(b != a and dinners[b] == food)
      + Int(c != a and c != b and dinners[c] == food)
}

spec fn eaten_by(nights: [Step], pet: Int, food: Meal) -> Int {
  meals_of(nights, pet).count(meal => meal == food)
}

proof fn three_diners(nights: [Step], size: Int, food: Meal, a: Int, b: Int, c: Int) {
  require are_nights(nights, size)
    and food != :cake
    and 0 <= a < size
    and 0 <= b < size
    and 0 <= c < size
  claim nights.sum(step => step.portions(food))
    >= eaten_by(nights, a, food)
      + (if b == a { 0 } else { eaten_by(nights, b, food) })
      + (if c == a or c == b { 0 } else { eaten_by(nights, c, food) })

  if nights.last() is some(:night(dinners)) {
    earlier = nights[..nights.size - 1]
    three_diners(earlier, size, food, a, b, c)
    three_bowls(dinners, food, a, b, c)
  }
}

spec fn lead_of(forms: [Form], nights: [Step], pet: Size) -> Lead {
  require pet < forms.size and nights.size <= 3

  Lead { pet, meals: meals_of(nights, pet), form: after_nights(forms, nights)[pet] }
}

// The search names the older parent first.
spec fn baby_after(forms: [Form], nights: [Step], first: Size, second: Size, share: Share) -> Baby {
  require first < forms.size and second < forms.size and first != second and nights.size <= 3
  claim is_baby(forms, nights.size, result)
  claim result.form
    == baby_of(after_nights(forms, nights)[first], after_nights(forms, nights)[second], share)

  (one, other) = (lead_of(forms, nights, first), lead_of(forms, nights, second))
  form = baby_of(one.form, other.form, share)
  if first < second {
    Baby { first: one, second: other, share, form }
  } else {
    Baby { first: other, second: one, share: the_rest(share), form }
  }
}

proof fn no_pet_is_wanted(meadow: Meadow, forms: [Form], wanted: Form, nights: [Step]) {
  require are_nights(nights, forms.size) and nights.size <= 3 and can_afford(meadow, nights)
  require has_no_lead(meadow, forms, wanted, nights.size)
  claim not after_nights(forms, nights).has(wanted)

  prove every pet in 0..forms.size { after_nights(forms, nights)[pet] != wanted } by {
    lead = lead_of(forms, nights, pet)
    prove is_lead(forms, nights.size, lead)
    prove every food: Meal {
      if food != :cake { lead.portions(food) <= meadow.owned(food) }
    } by {
      three_diners(nights, forms.size, food, pet, pet, pet)
    }
  }
}

proof fn no_baby_is_wanted(
  meadow: Meadow,
  forms: [Form],
  wanted: Form,
  nights: [Step],
  first: Size,
  second: Size,
  share: Share,
) {
  require are_nights(nights, forms.size) and nights.size <= 3 and can_afford(meadow, nights)
  require first < forms.size and second < forms.size and first != second
  require has_no_baby(meadow, forms, wanted, nights.size)
  claim baby_of(after_nights(forms, nights)[first], after_nights(forms, nights)[second], share)
    != wanted

  baby = baby_after(forms, nights, first, second, share)
  prove every food: Meal {
    if food != :cake {
      baby.first.portions(food) + baby.second.portions(food) <= meadow.owned(food)
    }
  } by {
    three_diners(nights, forms.size, food, first, second, second)
  }

  prove has_food_for(meadow, [baby.first, baby.second])
}

proof fn no_grandchild_is_wanted(
  meadow: Meadow,
  forms: [Form],
  wanted: Form,
  nights: [Step],
  first: Size,
  second: Size,
  share: Share,
  third: Size,
  next_share: Share,
) {
  require are_nights(nights, forms.size) and nights.size == 1 and can_afford(meadow, nights)
  require first < forms.size and second < forms.size and first != second and third < forms.size
  require has_no_grandchild(meadow, forms, wanted)

  spec morning = after_nights(forms, nights)
  claim baby_of(baby_of(morning[first], morning[second], share), morning[third], next_share)
    != wanted

  baby = baby_after(forms, nights, first, second, share)
  mate = lead_of(forms, nights, third)
  prove is_lead(forms, 1, mate)
  prove every food: Meal {
    if food != :cake {
      baby.first.portions(food)
          + baby.second.portions(food)
          + (if third == first or third == second { 0 } else { mate.portions(food) })
        <= meadow.owned(food)
    }
  } by {
    three_diners(nights, forms.size, food, first, second, third)
  }

  prove can_join(meadow, baby, mate)
}

proof fn no_grown_baby_is_wanted(
  meadow: Meadow,
  forms: [Form],
  wanted: Form,
  nights: [Step],
  first: Size,
  second: Size,
  share: Share,
  meal: Meal,
) {
  require are_nights(nights, forms.size) and nights.size == 1
  require every food: Meal {
    food == :cake
      or nights.sum(step => step.portions(food)) + Int(meal == food) <= meadow.owned(food)
  }

  require first < forms.size and second < forms.size and first != second
  require has_no_grown_baby(meadow, forms, wanted)

  spec morning = after_nights(forms, nights)
  claim meal.change(baby_of(morning[first], morning[second], share)) != wanted

  baby = baby_after(forms, nights, first, second, share)
  grown = baby.fed(forms.size, meal)
  prove every food: Meal {
    if food != :cake {
      baby.first.portions(food) + baby.second.portions(food) + grown.portions(food)
        <= meadow.owned(food)
    }
  } by {
    three_diners(nights, forms.size, food, first, second, second)
  }

  prove has_food_for(meadow, [baby.first, baby.second, grown])
}

spec fn has_tried_each_kind(meadow: Meadow, forms: [Form], wanted: Form, steps: Int) -> Bool {
  (every nights in 0..steps + 1 { has_no_lead(meadow, forms, wanted, nights) })
    and if steps >= 1 and forms.size < 6 {
      has_no_first_baby(meadow, forms, wanted, steps - 1)
        and (every nights in 1..steps { has_no_baby(meadow, forms, wanted, nights) })
        and (steps < 3 or has_no_grown_baby(meadow, forms, wanted))
        and (steps < 3 or forms.size >= 5 or has_no_grandchild(meadow, forms, wanted))
    }
}

// A way is some nights, and then perhaps a birth and whatever follows that.
proof fn no_kind_is_missed(meadow: Meadow, forms: [Form], wanted: Form, steps: Int, way: [Step]) {
  require way.size <= steps <= 3
    and has_tried_each_kind(meadow, forms, wanted, steps)
    and can_afford(meadow, way)
  claim not makes(forms, way, wanted)

  if not makes(forms, way, wanted) { return }
  count = way.find_where(step => step is :birth(..)) else way.size
  (nights, rest) = (way[..count], way[count..])
  nights_fit(forms, nights, rest, wanted)
  nights_pass(forms, nights, rest, wanted)
  prove can_afford(meadow, nights)
  no_pet_is_wanted(meadow, forms, wanted, nights)
  if rest.first() is some(:birth(first, second, share)) {
    morning = after_nights(forms, nights)
    prove first < forms.size and second < forms.size and first != second and forms.size < 6
    baby = baby_after(forms, nights, first, second, share)
    prove makes(morning + [baby.form], rest[1..], wanted)
    if count == 0 {
      prove morning == forms
      prove is_way_to(meadow, forms + [baby.form], rest[1..], wanted)
      return
    }

    no_baby_is_wanted(meadow, forms, wanted, nights, first, second, share)
    if rest.get(1) is some(last) {
      prove rest[1..] == [last]
      match last {
        :night(dinners) => {
          no_last_night(meadow, forms, wanted, nights, first, second, share, dinners)
        }
        :birth(third, fourth, next_share) => no_last_birth(
          meadow, forms, wanted, nights, first, second, share, third, fourth, next_share,
        )
      }
    }
  }
}

proof fn nights_fit(forms: [Form], nights: [Step], rest: [Step], wanted: Form) {
  require makes(forms, nights + rest, wanted) and every step in nights { step is :night(_) }
  claim are_nights(nights, forms.size)

  if nights.first() is some(step) and forms_after(forms, step) is some(later) {
    nights_fit(later, nights[1..], rest, wanted)
  }
}

// If the wished-for pet isn't the baby, then the birth wasn't needed.
proof fn no_last_night(
  meadow: Meadow,
  forms: [Form],
  wanted: Form,
  nights: [Step],
  first: Size,
  second: Size,
  share: Share,
  dinners: List<Meal?>,
) {
  require are_nights(nights, forms.size) and nights.size == 1
  require every food: Meal {
    food == :cake
      or nights.sum(step => step.portions(food)) + Step.night(dinners).portions(food)
        <= meadow.owned(food)
  }

  require first < forms.size and second < forms.size and first != second
  require has_no_grown_baby(meadow, forms, wanted) and has_no_lead(meadow, forms, wanted, 2)

  spec morning = after_nights(forms, nights)
  spec family = morning + [baby_of(morning[first], morning[second], share)]
  claim not makes(family, [:night(dinners)], wanted)

  if dinners.size != forms.size + 1 { return }
  last = Step.night(dinners)
  prove every pet in 0..family.size { dinner_of(last, pet).change(family[pet]) != wanted } by {
    meal = dinner_of(last, pet)
    prove every food: Meal {
      if food != :cake { Int(meal == food) <= last.portions(food) }
    }

    if pet == forms.size {
      no_grown_baby_is_wanted(meadow, forms, wanted, nights, first, second, share, meal)
    } else {
      lead = Lead { pet, meals: [dinner_of(nights[0], pet), meal], form: meal.change(morning[pet]) }
      prove is_lead(forms, 2, lead)
      prove every food: Meal {
        if food != :cake { lead.portions(food) <= meadow.owned(food) }
      } by {
        three_diners(nights, forms.size, food, pet, pet, pet)
      }
    }
  }
}

// If the first baby isn't a parent of the second, then it wasn't needed.
proof fn no_last_birth(
  meadow: Meadow,
  forms: [Form],
  wanted: Form,
  nights: [Step],
  first: Size,
  second: Size,
  share: Share,
  third: Size,
  fourth: Size,
  next_share: Share,
) {
  require are_nights(nights, forms.size) and nights.size == 1 and can_afford(meadow, nights)
  require first < forms.size and second < forms.size and first != second
  require has_no_baby(meadow, forms, wanted, 1)
    and (forms.size >= 5 or has_no_grandchild(meadow, forms, wanted))

  spec morning = after_nights(forms, nights)
  spec family = morning + [baby_of(morning[first], morning[second], share)]

  require not family.has(wanted)

  claim not makes(family, [:birth(third, fourth, next_share)], wanted)

  if forms.size >= 5 or third == fourth or third > forms.size or fourth > forms.size { return }
  if third == forms.size {
    no_grandchild_is_wanted(meadow, forms, wanted, nights, first, second, share, fourth, next_share)
  } else if fourth == forms.size {
    no_grandchild_is_wanted(
      meadow,
      forms,
      wanted,
      nights,
      first,
      second,
      share,
      third,
      the_rest(next_share),
    )
  } else {
    no_baby_is_wanted(meadow, forms, wanted, nights, third, fourth, next_share)
  }
}

proof fn no_way_is_missed(meadow: Meadow, forms: [Form], wanted: Form, steps: Int) {
  require steps <= 3 and has_tried_each_kind(meadow, forms, wanted, steps)
  claim has_no_way(meadow, forms, wanted, steps)

  prove every way: List<Step> {
    if way.size <= steps and can_afford(meadow, way) { not makes(forms, way, wanted) }
  } by {
    no_kind_is_missed(meadow, forms, wanted, steps, way)
  }
}
