// Why the search misses no route.
part of routes

// Every route of this many steps has a lead like it. The lead may start differently, since two
// parents can be named in either order.
spec fn are_complete(meadow: Meadow, leads: [Lead], steps: Int) -> Bool {
  every route: Route {
    every form: Form {
      if leads_to(meadow, route, form) and route.steps() == steps {
        has_lead(leads, route.meals, form)
      }
    }
  }
}

spec fn has_lead(leads: [Lead], meals: [Meal], form: Form) -> Bool {
  any lead in leads { lead.form == form and lead.route.meals == meals }
}

// The leads have every baby of this pet and a younger one among the partners.
spec fn has_babies(leads: [Lead], first: Pet, partners: [Pet]) -> Bool {
  every second in partners {
    first.id >= second.id or has_shares(leads, first, second, Share.all)
  }
}

spec fn has_shares(leads: [Lead], first: Pet, second: Pet, shares: [Share]) -> Bool {
  every share in shares { has_lead(leads, [], baby_of(first.form, second.form, share)) }
}

// The longer leads follow this one with each of these meals that there's still a portion of.
spec fn has_nights(meadow: Meadow, longer: [Lead], lead: Lead, meals: [Meal]) -> Bool {
  every meal in meals {
    if meal == :cake or lead.route.meals.count(it => it == meal) < meadow.owned(meal) {
      has_lead(longer, lead.route.meals + [meal], meal.change(lead.form))
    }
  }
}

// A route of one more step is either a birth alone, or a shorter route and then a night.
proof fn next_step_is_covered(
  meadow: Meadow,
  shorter: [Lead],
  leads: [Lead],
  route: Route,
  form: Form,
) {
  require leads_to(meadow, route, form) and route.steps() >= 1
  require are_complete(meadow, shorter, route.steps() - 1)
  require every lead in shorter { has_nights(meadow, leads, lead, Meal.all) }
  require if route.steps() == 1 and meadow.has_room() {
    every first in meadow.pets { has_babies(leads, first, meadow.pets) }
  }

  claim has_lead(leads, route.meals, form)

  if route.meals.last() is some(last) {
    earlier = Route { ..route, meals: route.meals[..route.meals.size - 1] }
    if begins_as(meadow, route.start) is some(first) {
      night_before = after_meals(first, earlier.meals)
      prove route.meals == earlier.meals + [last]
      prove leads_to(meadow, earlier, night_before)
      prove has_lead(shorter, earlier.meals, night_before)
    }
  } else if route.start is :baby(first_id, second_id, share)
      and meadow.pet(first_id) is some(first)
      and meadow.pet(second_id) is some(second) {
    prove baby_of(first.form, second.form, share)
      == baby_of(second.form, first.form, the_rest(share))
    prove if first_id < second_id {
      has_shares(leads, first, second, Share.all)
    } else {
      has_shares(leads, second, first, Share.all)
    }
  }
}
