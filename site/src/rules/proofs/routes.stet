// Why the search misses no route.
part of routes

// Every route of this many steps has an outcome like it. The outcome may start differently, since
// two parents can be named in either order.
spec fn are_complete(meadow: Meadow, outcomes: [Outcome], steps: Int) -> Bool {
  every route: Route {
    every form: Form {
      if leads_to(meadow, route, form) and route.steps() == steps {
        has_outcome(outcomes, route.meals, form)
      }
    }
  }
}

spec fn has_outcome(outcomes: [Outcome], meals: [Meal], form: Form) -> Bool {
  any outcome in outcomes { outcome.form == form and outcome.route.meals == meals }
}

// The outcomes have every baby of this pet and a younger one among the partners.
spec fn has_babies(outcomes: [Outcome], first: Pet, partners: [Pet]) -> Bool {
  every second in partners {
    first.id >= second.id or has_shares(outcomes, first, second, Share.all)
  }
}

spec fn has_shares(outcomes: [Outcome], first: Pet, second: Pet, shares: [Share]) -> Bool {
  every share in shares {
    has_outcome(outcomes, [], baby_of(first.form, second.form, share))
  }
}

// The longer outcomes follow this one with each of these meals that there's still a portion of.
spec fn has_nights(meadow: Meadow, longer: [Outcome], outcome: Outcome, meals: [Meal]) -> Bool {
  every meal in meals {
    if meal == :cake or outcome.route.meals.count(it => it == meal) < meadow.owned(meal) {
      has_outcome(longer, outcome.route.meals + [meal], meal.change(outcome.form))
    }
  }
}

// A route of one more step is either a birth alone, or a shorter route and then a night.
proof fn next_step_is_covered(
  meadow: Meadow,
  shorter: [Outcome],
  outcomes: [Outcome],
  route: Route,
  form: Form,
) {
  require leads_to(meadow, route, form) and route.steps() >= 1
  require are_complete(meadow, shorter, route.steps() - 1)
  require every outcome in shorter { has_nights(meadow, outcomes, outcome, Meal.all) }
  require if route.steps() == 1 and meadow.has_room() {
    every first in meadow.pets { has_babies(outcomes, first, meadow.pets) }
  }

  claim has_outcome(outcomes, route.meals, form)

  if route.meals.last() is some(last) {
    earlier = Route { ..route, meals: route.meals[..route.meals.size - 1] }
    if begins_as(meadow, route.start) is some(first) {
      night_before = after_meals(first, earlier.meals)
      prove route.meals == earlier.meals + [last]
      prove leads_to(meadow, earlier, night_before)
      prove has_outcome(shorter, earlier.meals, night_before)
    }
  } else if route.start is :baby(first_id, second_id, share)
      and meadow.pet(first_id) is some(first)
      and meadow.pet(second_id) is some(second) {
    prove baby_of(first.form, second.form, share)
      == baby_of(second.form, first.form, the_rest(share))
    prove if first_id < second_id {
      has_shares(outcomes, first, second, Share.all)
    } else {
      has_shares(outcomes, second, first, Share.all)
    }
  }
}
