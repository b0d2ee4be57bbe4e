// The search behind a visitor's advice: the shortest way to one form, with nights and births in any
// order. It doesn't look at what's in the bowls, so a change of dinner never changes the way.
import ./breeding { Share, baby_of, the_rest }
import ./form { Form, Part }
import ./meadow { Meadow, max_pets }
import ./meal { Meal }
import ./routes { max_steps }

part proofs/ways

pub type Treat = Meal where it != :cake

// What a way has one pet do for a night. The usual is cake for a pet that's up, and staying in its
// hammock for one that's resting. There's no plan that gets a pet up.
pub type Plan = usual | eat(Treat) | lie_down

const every_plan: List<Plan> = [
  :usual, :eat(:berry), :eat(:melon), :eat(:cherry), :eat(:roll), :eat(:cookie), :eat(:pepper),
  :eat(:peas), :lie_down,
]

// A pet's part in one night of a way. The way doesn't depend on a bystander, so it may eat whatever
// can be spared, though the search takes it to do the usual.
pub type Role = follows(Plan) | bystander

// A pet is named by its position in the meadow, where a baby comes last. A night has a role for
// each pet.
pub type Step = night(roles: List<Role>) | birth(first: Size, second: Size, share: Share)

pub fn Step.uses(self, plan: Plan) -> Int {
  if self is :night(roles) { roles.count(it => it == :follows(plan)) } else { 0 }
}

// All that a way needs to know about a pet.
data Standing { form: Form, is_resting: Bool }

fn newborn(form: Form) -> Standing {
  claim result.form == form and not result.is_resting

  Standing { form, is_resting: false }
}

// A resting pet can't be served, or take a second hammock.
fn Standing.can_follow(self, plan: Plan) -> Bool {
  claim result == (plan == :usual or not @is_resting)

  not @is_resting or plan is :usual
}

fn Standing.after(self, plan: Plan) -> Standing {
  claim result.is_resting == (@is_resting or plan == :lie_down)
  claim result.form == match plan {
    :usual if not @is_resting => @form.after_birthday()
    :eat(treat) if not @is_resting => treat.change(@form)
    else => @form
  }

  if @is_resting or plan is :lie_down { return Standing { form: @form, is_resting: true } }
  Standing { form: plan.meal().change(@form), is_resting: false }
}

// What the plan puts in the bowl of a pet that stays up.
pub fn Plan.meal(self) -> Meal {
  if self is :eat(treat) { treat } else { :cake }
}

// What a way may use up: the food that the player owns, and this many hammocks.
data Budget { meadow: read Meadow, hammocks: Int }

// How often a way may use a plan. The usual costs nothing, so it's never counted.
fn Budget.allows(self, plan: Plan) -> Int {
  claim every treat: Treat { plan != :eat(treat) or result == @meadow.owned(treat) }
  claim plan != :lie_down or result == @hammocks

  if plan is :eat(treat) { @meadow.owned(treat) } else { @hammocks }
}

// What it means for a way to lead to a form. Each step can be taken, a pet has that form at the
// end, and all the nights together need no more food or hammocks than the budget has.
spec fn is_way_to(budget: Budget, pets: [Standing], way: [Step], wanted: Form) -> Bool {
  makes(pets, way, wanted) and can_afford(budget, way)
}

spec fn can_afford(budget: Budget, way: [Step]) -> Bool {
  every plan: Plan {
    plan == :usual or way.sum(step => step.uses(plan)) <= budget.allows(plan)
  }
}

spec fn hammocks_in(way: [Step]) -> Int { way.sum(step => step.uses(:lie_down)) }

spec fn makes(pets: [Standing], way: [Step], wanted: Form) -> Bool {
  step = way.first() else return has_form(pets, wanted)
  pets_after(pets, step) is some(later) and makes(later, way[1..], wanted)
}

spec fn has_form(pets: [Standing], wanted: Form) -> Bool {
  any pet in pets { pet.form == wanted }
}

// Every pet follows its plan each night, and each birth needs two parents and room.
spec fn pets_after(pets: [Standing], step: Step) -> [Standing]? {
  match step {
    :night(roles) => {
      if roles.size != pets.size { return none }
      if any pet in 0..pets.size { not pets[pet].can_follow(plan_of(step, pet)) } { return none }
      range_list(0, pets.size).map(pet => pets[pet].after(plan_of(step, pet)))
    }
    :birth(first, second, share) => {
      if first == second or pets.size >= 6 { return none }
      pets + [newborn(baby_of(try pets.get(first)?.form, try pets.get(second)?.form, share))]
    }
  }
}

spec fn plan_of(step: Step, pet: Int) -> Plan {
  if step is :night(roles) and roles.get(pet) is some(:follows(plan)) { plan } else { :usual }
}

// One of the shortest ways, if there's one within `max_steps`, and of those, one that needs the
// fewest hammocks. It has no steps if a pet has that form now.
pub fn shortest_way(meadow: Meadow, wanted: Form) -> List<Step>? {
  spec now = meadow.pets.map(pet => Standing { form: pet.form, is_resting: pet.dinner is none })
  spec all = Budget { meadow, hammocks: 2 - meadow.pets.count(pet => pet.dinner is none) }
  claim if result is some(found) { is_way_to(all, now, found, wanted) and found.size <= 3 }
  claim every way: List<Step> {
    if is_way_to(all, now, way, wanted) and way.size <= 3 {
      result is some(found)
        and found.size <= way.size
        and (found.size < way.size or hammocks_in(found) <= hammocks_in(way))
    }
  }

  pets = meadow.pets.map(pet => Standing { form: pet.form, is_resting: pet.is_resting() })
  budget = Budget { meadow, hammocks: meadow.free_hammocks() }
  for steps in 0..max_steps + 1 {
    invariant has_no_way(budget, pets, wanted, steps - 1)

    if way_within(budget, pets, wanted, steps) is some(way) {
      best = with_fewest_hammocks(budget, pets, wanted, way)
      prove every other: List<Step> {
        if is_way_to(budget, pets, other, wanted) and other.size <= way.size {
          hammocks_in(best) <= hammocks_in(other)
        }
      } by {
        fits_fewer_hammocks(budget, other, hammocks_in(best) - 1)
      }

      return best
    }

    proof no_way_is_missed(budget, pets, wanted, steps)
  }

  none
}

// Searches again with fewer hammocks than this way needs, for one that's no longer.
fn with_fewest_hammocks(
  budget: Budget,
  pets: [Standing],
  wanted: Form,
  way: List<Step>,
) -> List<Step> {
  proved require is_way_to(budget, pets, way, wanted) and way.size <= 3
  claim is_way_to(budget, pets, result, wanted) and result.size <= way.size
  claim has_no_way(Budget { ..budget, hammocks: hammocks_in(result) - 1 }, pets, wanted, way.size)

  for hammocks in 0..way.sum(step => step.uses(:lie_down)) {
    invariant has_no_way(Budget { ..budget, hammocks: hammocks - 1 }, pets, wanted, way.size)

    fewer = Budget { ..budget, hammocks }
    if way_within(fewer, pets, wanted, way.size) is some(other) { return other }
    proof no_way_is_missed(fewer, pets, wanted, way.size)
  }

  way
}

// Trying every plan for every pet would take minutes. But only the wished-for pet and its
// ancestors matter, so each kind of way is searched by itself, and plans for just those.
fn way_within(budget: Budget, pets: [Standing], wanted: Form, steps: Size) -> List<Step>? {
  proved require steps <= 3
  claim if result is some(way) { is_way_to(budget, pets, way, wanted) and way.size <= steps }
  claim if result is none { has_tried_each_kind(budget, pets, wanted, steps) }

  for nights in 0..steps + 1 {
    invariant every tried in 0..nights { has_no_lead(budget, pets, wanted, tried) }

    if nights_alone(budget, pets, wanted, nights) is some(way) { return way }
  }

  if steps == 0 or pets.size >= max_pets { return none }
  if birth_first(budget, pets, wanted, steps - 1) is some(way) { return way }
  for nights in 1..steps {
    invariant every tried in 1..nights { has_no_baby(budget, pets, wanted, tried) }

    if nights_then_birth(budget, pets, wanted, nights) is some(way) { return way }
  }

  if steps < 3 { return none }
  if night_birth_night(budget, pets, wanted) is some(way) { return way }
  if pets.size + 1 >= max_pets { return none }
  night_then_two_births(budget, pets, wanted)
}

fn nights_alone(budget: Budget, pets: [Standing], wanted: Form, nights: Size) -> List<Step>? {
  claim if result is some(way) { is_way_to(budget, pets, way, wanted) and way.size == nights }
  claim if result is none { has_no_lead(budget, pets, wanted, nights) }

  leads = leads_after(pets, nights)
  lead = try leads.first_where(it => it.morning.form == wanted and can_provide(budget, [it]))
  way = nights_for([lead], pets.size, nights)
  proof nights_pass(pets, way, [], wanted)
  prove after_nights(pets, way)[lead.pet].form == wanted
  way
}

fn birth_first(budget: Budget, pets: [Standing], wanted: Form, steps_after: Size) -> List<Step>? {
  proved require steps_after <= 2 and pets.size < 6
  claim if result is some(way) {
    is_way_to(budget, pets, way, wanted) and way.size <= steps_after + 1
  }

  claim if result is none { has_no_first_baby(budget, pets, wanted, steps_after) }

  babies = babies_of(leads_after(pets, 0))
  for tried, baby in babies {
    invariant every other in babies[..tried] {
      has_no_way(budget, pets + [newborn(other.form)], wanted, steps_after)
    }

    if way_within(budget, pets + [newborn(baby.form)], wanted, steps_after) is some(rest) {
      return [baby.birth()] + rest
    }

    proof no_way_is_missed(budget, pets + [newborn(baby.form)], wanted, steps_after)
  }

  none
}

fn nights_then_birth(budget: Budget, pets: [Standing], wanted: Form, nights: Size) -> List<Step>? {
  proved require pets.size < 6
  claim if result is some(way) {
    is_way_to(budget, pets, way, wanted) and way.size == nights + 1
  }

  claim if result is none { has_no_baby(budget, pets, wanted, nights) }

  babies =
    babies_of(leads_after(pets, nights).filter(lead => is_half_alike(lead.morning.form, wanted)))
  baby =
    try babies.first_where(it => it.form == wanted and can_provide(budget, [it.first, it.second]))
  way = nights_for([baby.first, baby.second], pets.size, nights)
  proof nights_pass(pets, way, [baby.birth()], wanted)
  way + [baby.birth()]
}

fn night_birth_night(budget: Budget, pets: [Standing], wanted: Form) -> List<Step>? {
  proved require pets.size < 6
  claim if result is some(way) { is_way_to(budget, pets, way, wanted) and way.size == 3 }
  claim if result is none { has_no_grown_baby(budget, pets, wanted) }

  babies = babies_of(leads_after(pets, 1))
  for tried, baby in babies {
    invariant every other in babies[..tried] { cannot_grow_into(budget, pets, other, wanted) }

    plan = every_plan.first_where(
      it => newborn(baby.form).after(it).form == wanted
        and can_provide(budget, [copy baby.first, copy baby.second, baby.after(pets.size, it)])
    ) else continue
    first_night = nights_for([baby.first, baby.second], pets.size, 1)
    last_night = nights_for([baby.after(pets.size, plan)], pets.size + 1, 1)
    proof family_can_pass(pets, first_night, [baby.first, baby.second])
    proof family_can_pass(after_nights(pets, first_night) + [newborn(baby.form)], last_night, [
      baby.after(pets.size, plan),
    ])
    proof baby_grows(pets, first_night, baby, last_night, wanted)
    return first_night + ([baby.birth()] + last_night)
  }

  none
}

fn night_then_two_births(budget: Budget, pets: [Standing], wanted: Form) -> List<Step>? {
  proved require pets.size < 5
  claim if result is some(way) { is_way_to(budget, pets, way, wanted) and way.size == 3 }
  claim if result is none { has_no_grandchild(budget, pets, wanted) }

  leads = leads_after(pets, 1)
  mates = leads.filter(lead => is_half_alike(lead.morning.form, wanted))
  babies = babies_of(leads).filter(baby => is_half_alike(baby.form, wanted))
  for tried, baby in babies {
    invariant every other in babies[..tried] { has_no_mate(budget, other, mates, wanted) }

    for mate in mates {
      share = Share.all.first_where(it => baby_of(baby.form, mate.morning.form, it) == wanted)
        else continue
      family = baby.family_with(mate) else continue
      if not can_provide(budget, family) { continue }
      night = nights_for(family, pets.size, 1)
      proof family_can_pass(pets, night, family)
      proof baby_mates(pets, night, baby, mate, share, wanted)
      return night + [baby.birth(), :birth(pets.size, mate.pet, share)]
    }
  }

  none
}

// One pet's plans for some nights, and how it would wake up after them.
data Lead { pet: Size, plans: List<Plan>, morning: Standing }

// Each pet after every choice of plans, whether or not there's the food or a hammock for it.
fn leads_after(pets: [Standing], nights: Size) -> List<Lead> {
  claim every lead in result { is_lead(pets, nights, lead) }
  claim every lead: Lead { not is_lead(pets, nights, lead) or result.has(lead) }

  if nights == 0 {
    return List.filled_by(pets.size, pet => Lead { pet, plans: [], morning: pets[pet] })
  }

  shorter = leads_after(pets, nights - 1)
  var leads = List<Lead>()
  for done, lead in shorter {
    invariant every other in shorter[..done] { has_followed(leads, other, every_plan) }

    for tried, plan in every_plan {
      invariant every other in shorter[..done] { has_followed(leads, other, every_plan) }
      invariant has_followed(leads, lead, every_plan[..tried])

      if lead.morning.can_follow(plan) { leads.push(lead.after(plan)) }
    }
  }

  prove every lead in shorter {
    every plan: Plan {
      not lead.morning.can_follow(plan) or leads.has(lead.after(plan))
    }
  }

  prove every lead: Lead {
    if is_lead(pets, nights, lead) { leads.has(lead) }
  } by {
    plans = lead.plans[..nights - 1]
    earlier = Lead { pet: lead.pet, plans, morning: after_plans(pets[lead.pet], plans) }
    prove is_lead(pets, nights - 1, earlier)
  }

  leads
}

fn Lead.after(self, plan: Plan) -> Lead {
  Lead { pet: @pet, plans: @plans + [plan], morning: @morning.after(plan) }
}

fn Lead.uses(self, plan: Plan) -> Int { @plans.count(it => it == plan) }

data Baby { first: Lead, second: Lead, share: Share, form: Form }

fn Baby.birth(self) -> Step { :birth(@first.pet, @second.pet, @share) }

// The baby after its first night. `pet` is its position in the meadow.
fn Baby.after(self, pet: Size, plan: Plan) -> Lead {
  Lead { pet, plans: [plan], morning: newborn(@form).after(plan) }
}

// The parents and a mate for their baby. The mate may be one of them, if it has had the same plans.
fn Baby.family_with(self, mate: Lead) -> List<Lead>? {
  if mate == @first or mate == @second { return [@first, @second] }
  if mate.pet == @first.pet or mate.pet == @second.pet { return none }
  [@first, @second, mate]
}

fn babies_of(leads: [Lead]) -> List<Baby> {
  claim every baby in result {
    is_born(baby) and leads.has(baby.first) and leads.has(baby.second)
  }

  claim every baby: Baby {
    if is_born(baby) and leads.has(baby.first) and leads.has(baby.second) { result.has(baby) }
  }

  var babies = List<Baby>()
  for first in leads {
    for second in leads {
      if first.pet >= second.pet { continue }
      for share in Share.all {
        babies.push(Baby {
          first,
          second,
          share,
          form: baby_of(first.morning.form, second.morning.form, share),
        })
      }
    }
  }

  babies
}

// A baby has two digits in common with each parent, so this rules out most parents quickly.
fn is_half_alike(parent: Form, baby: Form) -> Bool {
  claim every other: Form {
    every share: Share {
      result or (baby_of(parent, other, share) != baby and baby_of(other, parent, share) != baby)
    }
  }

  Part.all.count(part => parent.digit(part) == baby.digit(part)) >= 2
}

fn can_provide(budget: Budget, family: [Lead]) -> Bool {
  claim result == has_enough_for(budget, family)

  every_plan.all(
    plan => plan == :usual or family.sum(lead => lead.uses(plan)) <= budget.allows(plan)
  )
}

// The nights that give these pets their plans.
fn nights_for(family: [Lead], pet_count: Size, nights: Size) -> List<Step> {
  proved require every lead in family { lead.pet < pet_count and lead.plans.size == nights }
  proved require are_different_pets(family)
  claim result.size == nights and are_nights(result, pet_count)
  claim every lead in family { plans_of(result, lead.pet) == lead.plans }
  claim every step in result { leaves_others_be(step, family) }
  claim every plan: Plan {
    result.sum(step => step.uses(plan)) <= family.sum(lead => lead.uses(plan))
  }

  var way = List<Step>()
  for night in 0..nights {
    invariant way.size == night and are_nights(way, pet_count)
    invariant every step in way { leaves_others_be(step, family) }
    invariant every lead in family {
      every done in 0..night { plan_of(way[done], lead.pet) == lead.plans[done] }
    }

    invariant every plan: Plan {
      way.sum(step => step.uses(plan))
        <= family.sum(lead => lead.plans[..night].count(it => it == plan))
    }

    way.push(night_for(family, pet_count, night))
  }

  way
}

fn night_for(family: [Lead], pet_count: Size, night: Size) -> Step {
  proved require every lead in family { lead.pet < pet_count and night < lead.plans.size }
  proved require are_different_pets(family)
  claim result is :night(roles) and roles.size == pet_count
  claim every lead in family { plan_of(result, lead.pet) == lead.plans[night] }
  claim leaves_others_be(result, family)
  claim every plan: Plan {
    result.uses(plan) <= family.count(lead => lead.plans[night] == plan)
  }

  var roles = List<Role>.filled(pet_count, :bystander)
  for lead in family { roles[lead.pet] = :follows(lead.plans[night]) }
  :night(roles)
}
