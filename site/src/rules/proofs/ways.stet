// Why the search misses no way, though it only plans for the wished-for pet and its ancestors.
part of ways

spec fn has_no_way(budget: Budget, pets: [Standing], wanted: Form, steps: Int) -> Bool {
  every way: List<Step> { way.size > steps or not is_way_to(budget, pets, way, wanted) }
}

spec fn is_lead(pets: [Standing], nights: Int, lead: Lead) -> Bool {
  lead.pet < pets.size
    and lead.plans.size == nights
    and can_follow_all(pets[lead.pet], lead.plans)
    and lead.morning == after_plans(pets[lead.pet], lead.plans)
}

spec fn after_plans(pet: Standing, plans: [Plan]) -> Standing {
  last = plans.last() else return pet
  after_plans(pet, plans[..plans.size - 1]).after(last)
}

spec fn can_follow_all(pet: Standing, plans: [Plan]) -> Bool {
  claim result or any plan in plans { plan != :usual }

  last = plans.last() else return true
  earlier = plans[..plans.size - 1]
  can_follow_all(pet, earlier) and after_plans(pet, earlier).can_follow(last)
}

// The longer leads follow this one with each of these plans that's open to it.
spec fn has_followed(longer: [Lead], lead: Lead, plans: [Plan]) -> Bool {
  every plan in plans {
    not lead.morning.can_follow(plan) or longer.has(lead.after(plan))
  }
}

spec fn is_born(baby: Baby) -> Bool {
  baby.first.pet < baby.second.pet
    and baby.form == baby_of(baby.first.morning.form, baby.second.morning.form, baby.share)
}

spec fn is_baby(pets: [Standing], nights: Int, baby: Baby) -> Bool {
  is_born(baby) and is_lead(pets, nights, baby.first) and is_lead(pets, nights, baby.second)
}

spec fn are_different_pets(leads: [Lead]) -> Bool {
  every later in 0..leads.size {
    every earlier in 0..later { leads[earlier].pet != leads[later].pet }
  }
}

spec fn has_enough_for(budget: Budget, family: [Lead]) -> Bool {
  every plan: Plan {
    plan == :usual or family.sum(lead => lead.uses(plan)) <= budget.allows(plan)
  }
}

// These five say what the search knows when each kind of way has come to nothing.
spec fn has_no_lead(budget: Budget, pets: [Standing], wanted: Form, nights: Int) -> Bool {
  every lead: Lead {
    if is_lead(pets, nights, lead) and lead.morning.form == wanted {
      not has_enough_for(budget, [lead])
    }
  }
}

spec fn has_no_first_baby(
  budget: Budget,
  pets: [Standing],
  wanted: Form,
  steps_after: Int,
) -> Bool {
  every baby: Baby {
    if is_baby(pets, 0, baby) {
      has_no_way(budget, pets + [newborn(baby.form)], wanted, steps_after)
    }
  }
}

spec fn has_no_baby(budget: Budget, pets: [Standing], wanted: Form, nights: Int) -> Bool {
  every baby: Baby {
    if is_baby(pets, nights, baby) and baby.form == wanted {
      not has_enough_for(budget, [baby.first, baby.second])
    }
  }
}

spec fn has_no_grown_baby(budget: Budget, pets: [Standing], wanted: Form) -> Bool {
  every baby: Baby {
    if is_baby(pets, 1, baby) { cannot_grow_into(budget, pets, baby, wanted) }
  }
}

spec fn has_no_grandchild(budget: Budget, pets: [Standing], wanted: Form) -> Bool {
  every baby: Baby {
    every mate: Lead {
      if is_baby(pets, 1, baby) and is_lead(pets, 1, mate) {
        not can_have(budget, baby, mate, wanted)
      }
    }
  }
}

spec fn cannot_grow_into(budget: Budget, pets: [Standing], baby: Baby, wanted: Form) -> Bool {
  every plan: Plan {
    if newborn(baby.form).after(plan).form == wanted {
      not has_enough_for(budget, [baby.first, baby.second, baby.after(pets.size, plan)])
    }
  }
}

spec fn has_no_mate(budget: Budget, baby: Baby, mates: [Lead], wanted: Form) -> Bool {
  every mate in mates { not can_have(budget, baby, mate, wanted) }
}

spec fn can_have(budget: Budget, baby: Baby, mate: Lead, wanted: Form) -> Bool {
  can_join(budget, baby, mate)
    and any share: Share { baby_of(baby.form, mate.morning.form, share) == wanted }
}

spec fn can_join(budget: Budget, baby: Baby, mate: Lead) -> Bool {
  if mate == baby.first or mate == baby.second {
    return has_enough_for(budget, [baby.first, baby.second])
  }

  mate.pet != baby.first.pet
    and mate.pet != baby.second.pet
    and has_enough_for(budget, [baby.first, baby.second, mate])
}

spec fn are_nights(way: [Step], pet_count: Int) -> Bool {
  every step in way { step is :night(roles) and roles.size == pet_count }
}

spec fn leaves_others_be(step: Step, family: [Lead]) -> Bool {
  every pet: Size {
    plan_of(step, pet) == :usual or any lead in family { lead.pet == pet }
  }
}

// Each pet can follow its plans for these nights.
spec fn can_pass(pets: [Standing], nights: [Step]) -> Bool {
  are_nights(nights, pets.size)
    and every pet in 0..pets.size { can_follow_all(pets[pet], plans_of(nights, pet)) }
}

spec fn plans_of(nights: [Step], pet: Int) -> [Plan] { nights.map(step => plan_of(step, pet)) }

spec fn after_nights(pets: [Standing], nights: [Step]) -> [Standing] {
  range_list(0, pets.size).map(pet => after_plans(pets[pet], plans_of(nights, pet)))
}

// Over a run of nights, each pet's form depends on its own plans alone.
proof fn nights_pass(pets: [Standing], nights: [Step], rest: [Step], wanted: Form) {
  require are_nights(nights, pets.size)
  claim makes(pets, nights + rest, wanted)
    == (can_pass(pets, nights) and makes(after_nights(pets, nights), rest, wanted))

  if nights.last() is some(last) {
    earlier = nights[..nights.size - 1]
    nights_pass(pets, earlier, [last] + rest, wanted)
    prove every pet in 0..pets.size {
      plans_of(nights, pet)[..earlier.size] == plans_of(earlier, pet)
    }

    prove if can_pass(pets, nights) {
      can_pass(pets, earlier)
        and pets_after(after_nights(pets, earlier), last) == after_nights(pets, nights)
    } else {
      not can_pass(pets, earlier) or pets_after(after_nights(pets, earlier), last) is none
    }
  }
}

// The other pets do the usual, which is always open to them.
proof fn family_can_pass(pets: [Standing], nights: [Step], family: [Lead]) {
  require are_nights(nights, pets.size) and every step in nights { leaves_others_be(step, family) }
  require every lead in family {
    is_lead(pets, nights.size, lead) and plans_of(nights, lead.pet) == lead.plans
  }

  claim can_pass(pets, nights)
}

proof fn baby_is_born(pets: [Standing], nights: [Step], baby: Baby, rest: [Step], wanted: Form) {
  require can_pass(pets, nights) and is_baby(pets, nights.size, baby) and pets.size < 6
  require plans_of(nights, baby.first.pet) == baby.first.plans
    and plans_of(nights, baby.second.pet) == baby.second.plans
  claim makes(pets, nights + ([baby.birth()] + rest), wanted)
    == makes(after_nights(pets, nights) + [newborn(baby.form)], rest, wanted)

  nights_pass(pets, nights, [baby.birth()] + rest, wanted)
}

proof fn baby_grows(pets: [Standing], nights: [Step], baby: Baby, later: [Step], wanted: Form) {
  require can_pass(pets, nights) and is_baby(pets, nights.size, baby) and pets.size < 6
  require plans_of(nights, baby.first.pet) == baby.first.plans
    and plans_of(nights, baby.second.pet) == baby.second.plans
  require can_pass(after_nights(pets, nights) + [newborn(baby.form)], later)
    and after_plans(newborn(baby.form), plans_of(later, pets.size)).form == wanted
  claim makes(pets, nights + ([baby.birth()] + later), wanted)

  family = after_nights(pets, nights) + [newborn(baby.form)]
  baby_is_born(pets, nights, baby, later, wanted)
  nights_pass(family, later, [], wanted)
}

proof fn baby_mates(
  pets: [Standing],
  nights: [Step],
  baby: Baby,
  mate: Lead,
  share: Share,
  wanted: Form,
) {
  require can_pass(pets, nights) and is_baby(pets, nights.size, baby) and pets.size < 5
  require plans_of(nights, baby.first.pet) == baby.first.plans
    and plans_of(nights, baby.second.pet) == baby.second.plans
  require is_lead(pets, nights.size, mate) and plans_of(nights, mate.pet) == mate.plans
  require baby_of(baby.form, mate.morning.form, share) == wanted
  claim makes(pets, nights + [baby.birth(), :birth(pets.size, mate.pet, share)], wanted)

  last = Step.birth(pets.size, mate.pet, share)
  baby_is_born(pets, nights, baby, [last], wanted)
}

// Different pets use different portions and hammocks.
proof fn three_roles(roles: [Role], role: Role, a: Int, b: Int, c: Int) {
  require 0 <= a < roles.size and 0 <= b < roles.size and 0 <= c < roles.size
  claim roles.count(it => it == role)
    >= Int(roles[a] == role)
      + Int(b != a and roles[b] == role)
      + Int(c != a and c != b and roles[c] == role)
}

spec fn used_by(nights: [Step], pet: Int, plan: Plan) -> Int {
  plans_of(nights, pet).count(it => it == plan)
}

proof fn three_pets(nights: [Step], size: Int, plan: Plan, a: Int, b: Int, c: Int) {
  require are_nights(nights, size)
    and plan != :usual
    and 0 <= a < size
    and 0 <= b < size
    and 0 <= c < size
  claim nights.sum(step => step.uses(plan))
    >= used_by(nights, a, plan)
      + (if b == a { 0 } else { used_by(nights, b, plan) })
      + (if c == a or c == b { 0 } else { used_by(nights, c, plan) })

  if nights.last() is some(:night(roles)) {
    earlier = nights[..nights.size - 1]
    three_pets(earlier, size, plan, a, b, c)
    three_roles(roles, :follows(plan), a, b, c)
  }
}

spec fn lead_of(pets: [Standing], nights: [Step], pet: Size) -> Lead {
  require pet < pets.size and nights.size <= 3

  Lead { pet, plans: plans_of(nights, pet), morning: after_nights(pets, nights)[pet] }
}

// The search names the older parent first.
spec fn baby_after(
  pets: [Standing],
  nights: [Step],
  first: Size,
  second: Size,
  share: Share,
) -> Baby {
  require first < pets.size and second < pets.size and first != second and nights.size <= 3
  claim if can_pass(pets, nights) { is_baby(pets, nights.size, result) }
  claim result.form == baby_of(
    after_nights(pets, nights)[first].form,
    after_nights(pets, nights)[second].form,
    share,
  )

  (one, other) = (lead_of(pets, nights, first), lead_of(pets, nights, second))
  form = baby_of(one.morning.form, other.morning.form, share)
  if first < second {
    Baby { first: one, second: other, share, form }
  } else {
    Baby { first: other, second: one, share: the_rest(share), form }
  }
}

proof fn no_pet_is_wanted(budget: Budget, pets: [Standing], wanted: Form, nights: [Step]) {
  require can_pass(pets, nights) and nights.size <= 3 and can_afford(budget, nights)
  require has_no_lead(budget, pets, wanted, nights.size)
  claim not has_form(after_nights(pets, nights), wanted)

  prove every pet in 0..pets.size { after_nights(pets, nights)[pet].form != wanted } by {
    lead = lead_of(pets, nights, pet)
    prove is_lead(pets, nights.size, lead)
    prove every plan: Plan {
      if plan != :usual { lead.uses(plan) <= budget.allows(plan) }
    } by {
      three_pets(nights, pets.size, plan, pet, pet, pet)
    }
  }
}

proof fn no_baby_is_wanted(
  budget: Budget,
  pets: [Standing],
  wanted: Form,
  nights: [Step],
  first: Size,
  second: Size,
  share: Share,
) {
  require can_pass(pets, nights) and nights.size <= 3 and can_afford(budget, nights)
  require first < pets.size and second < pets.size and first != second
  require has_no_baby(budget, pets, wanted, nights.size)
  claim baby_of(
    after_nights(pets, nights)[first].form,
    after_nights(pets, nights)[second].form,
    share,
  ) != wanted

  baby = baby_after(pets, nights, first, second, share)
  prove every plan: Plan {
    if plan != :usual {
      baby.first.uses(plan) + baby.second.uses(plan) <= budget.allows(plan)
    }
  } by {
    three_pets(nights, pets.size, plan, first, second, second)
  }

  prove has_enough_for(budget, [baby.first, baby.second])
}

proof fn no_grandchild_is_wanted(
  budget: Budget,
  pets: [Standing],
  wanted: Form,
  nights: [Step],
  first: Size,
  second: Size,
  share: Share,
  third: Size,
  next_share: Share,
) {
  require can_pass(pets, nights) and nights.size == 1 and can_afford(budget, nights)
  require first < pets.size and second < pets.size and first != second and third < pets.size
  require has_no_grandchild(budget, pets, wanted)

  spec morning = after_nights(pets, nights)
  claim baby_of(
    baby_of(morning[first].form, morning[second].form, share),
    morning[third].form,
    next_share,
  ) != wanted

  baby = baby_after(pets, nights, first, second, share)
  mate = lead_of(pets, nights, third)
  prove is_lead(pets, 1, mate)
  prove every plan: Plan {
    if plan != :usual {
      baby.first.uses(plan)
          + baby.second.uses(plan)
          + (if third == first or third == second { 0 } else { mate.uses(plan) })
        <= budget.allows(plan)
    }
  } by {
    three_pets(nights, pets.size, plan, first, second, third)
  }

  prove can_join(budget, baby, mate)
}

proof fn no_grown_baby_is_wanted(
  budget: Budget,
  pets: [Standing],
  wanted: Form,
  nights: [Step],
  first: Size,
  second: Size,
  share: Share,
  last: Plan,
) {
  require can_pass(pets, nights) and nights.size == 1
  require every plan: Plan {
    plan == :usual or nights.sum(step => step.uses(plan)) + Int(last == plan) <= budget.allows(plan)
  }

  require first < pets.size and second < pets.size and first != second
  require has_no_grown_baby(budget, pets, wanted)

  spec morning = after_nights(pets, nights)
  claim newborn(baby_of(morning[first].form, morning[second].form, share)).after(last).form
    != wanted

  baby = baby_after(pets, nights, first, second, share)
  grown = baby.after(pets.size, last)
  prove every plan: Plan {
    if plan != :usual {
      baby.first.uses(plan) + baby.second.uses(plan) + grown.uses(plan) <= budget.allows(plan)
    }
  } by {
    three_pets(nights, pets.size, plan, first, second, second)
  }

  prove has_enough_for(budget, [baby.first, baby.second, grown])
}

spec fn has_tried_each_kind(budget: Budget, pets: [Standing], wanted: Form, steps: Int) -> Bool {
  (every nights in 0..steps + 1 { has_no_lead(budget, pets, wanted, nights) })
    and if steps >= 1 and pets.size < 6 {
      has_no_first_baby(budget, pets, wanted, steps - 1)
        and (every nights in 1..steps { has_no_baby(budget, pets, wanted, nights) })
        and (steps < 3 or has_no_grown_baby(budget, pets, wanted))
        and (steps < 3 or pets.size >= 5 or has_no_grandchild(budget, pets, wanted))
    }
}

// A way is some nights, and then perhaps a birth and whatever follows that.
proof fn no_kind_is_missed(
  budget: Budget,
  pets: [Standing],
  wanted: Form,
  steps: Int,
  way: [Step],
) {
  require way.size <= steps <= 3
    and has_tried_each_kind(budget, pets, wanted, steps)
    and can_afford(budget, way)
  claim not makes(pets, way, wanted)

  if not makes(pets, way, wanted) { return }
  count = way.find_where(step => step is :birth(..)) else way.size
  (nights, rest) = (way[..count], way[count..])
  nights_fit(pets, nights, rest, wanted)
  nights_pass(pets, nights, rest, wanted)
  prove can_afford(budget, nights)
  no_pet_is_wanted(budget, pets, wanted, nights)
  if rest.first() is some(:birth(first, second, share)) {
    morning = after_nights(pets, nights)
    prove first < pets.size and second < pets.size and first != second and pets.size < 6
    baby = baby_after(pets, nights, first, second, share)
    prove makes(morning + [newborn(baby.form)], rest[1..], wanted)
    if count == 0 {
      prove morning == pets
      prove is_way_to(budget, pets + [newborn(baby.form)], rest[1..], wanted)
      return
    }

    no_baby_is_wanted(budget, pets, wanted, nights, first, second, share)
    if rest.get(1) is some(last) {
      prove rest[1..] == [last]
      match last {
        :night(roles) => {
          no_last_night(budget, pets, wanted, nights, first, second, share, roles)
        }
        :birth(third, fourth, next_share) => no_last_birth(
          budget, pets, wanted, nights, first, second, share, third, fourth, next_share,
        )
      }
    }
  }
}

proof fn nights_fit(pets: [Standing], nights: [Step], rest: [Step], wanted: Form) {
  require makes(pets, nights + rest, wanted) and every step in nights { step is :night(_) }
  claim are_nights(nights, pets.size)

  if nights.first() is some(step) and pets_after(pets, step) is some(later) {
    nights_fit(later, nights[1..], rest, wanted)
  }
}

// If the wished-for pet isn't the baby, then the birth wasn't needed.
proof fn no_last_night(
  budget: Budget,
  pets: [Standing],
  wanted: Form,
  nights: [Step],
  first: Size,
  second: Size,
  share: Share,
  roles: List<Role>,
) {
  require can_pass(pets, nights) and nights.size == 1
  require every plan: Plan {
    plan == :usual
      or nights.sum(step => step.uses(plan)) + Step.night(roles).uses(plan) <= budget.allows(plan)
  }

  require first < pets.size and second < pets.size and first != second
  require has_no_grown_baby(budget, pets, wanted) and has_no_lead(budget, pets, wanted, 2)

  spec morning = after_nights(pets, nights)
  spec family = morning + [newborn(baby_of(morning[first].form, morning[second].form, share))]
  claim not makes(family, [:night(roles)], wanted)

  if roles.size != pets.size + 1 { return }
  last = Step.night(roles)
  if any pet in 0..family.size { not family[pet].can_follow(plan_of(last, pet)) } { return }
  prove every pet in 0..family.size { family[pet].after(plan_of(last, pet)).form != wanted } by {
    own = plan_of(last, pet)
    prove every plan: Plan {
      if plan != :usual { Int(own == plan) <= last.uses(plan) }
    }

    if pet == pets.size {
      no_grown_baby_is_wanted(budget, pets, wanted, nights, first, second, share, own)
    } else {
      lead = Lead { pet, plans: [plan_of(nights[0], pet), own], morning: morning[pet].after(own) }
      prove is_lead(pets, 2, lead)
      prove every plan: Plan {
        if plan != :usual { lead.uses(plan) <= budget.allows(plan) }
      } by {
        three_pets(nights, pets.size, plan, pet, pet, pet)
      }
    }
  }
}

// If the first baby isn't a parent of the second, then it wasn't needed.
proof fn no_last_birth(
  budget: Budget,
  pets: [Standing],
  wanted: Form,
  nights: [Step],
  first: Size,
  second: Size,
  share: Share,
  third: Size,
  fourth: Size,
  next_share: Share,
) {
  require can_pass(pets, nights) and nights.size == 1 and can_afford(budget, nights)
  require first < pets.size and second < pets.size and first != second
  require has_no_baby(budget, pets, wanted, 1)
    and (pets.size >= 5 or has_no_grandchild(budget, pets, wanted))

  spec morning = after_nights(pets, nights)
  spec family = morning + [newborn(baby_of(morning[first].form, morning[second].form, share))]

  require not has_form(family, wanted)

  claim not makes(family, [:birth(third, fourth, next_share)], wanted)

  if pets.size >= 5 or third == fourth or third > pets.size or fourth > pets.size { return }
  if third == pets.size {
    no_grandchild_is_wanted(budget, pets, wanted, nights, first, second, share, fourth, next_share)
  } else if fourth == pets.size {
    no_grandchild_is_wanted(
      budget,
      pets,
      wanted,
      nights,
      first,
      second,
      share,
      third,
      the_rest(next_share),
    )
  } else {
    no_baby_is_wanted(budget, pets, wanted, nights, third, fourth, next_share)
  }
}

proof fn no_way_is_missed(budget: Budget, pets: [Standing], wanted: Form, steps: Int) {
  require steps <= 3 and has_tried_each_kind(budget, pets, wanted, steps)
  claim has_no_way(budget, pets, wanted, steps)

  prove every way: List<Step> {
    if way.size <= steps and can_afford(budget, way) { not makes(pets, way, wanted) }
  } by {
    no_kind_is_missed(budget, pets, wanted, steps, way)
  }
}

proof fn fits_fewer_hammocks(budget: Budget, way: [Step], hammocks: Int) {
  claim if can_afford(budget, way) and hammocks_in(way) <= hammocks {
    can_afford(Budget { ..budget, hammocks }, way)
  }
}
