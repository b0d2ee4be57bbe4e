// A visitor wishes to meet one form, and brings a gift.
import json { Json }
import ./form { Form }
import ./journal { Journal }
import ./meadow { Meadow }
import ./meal { Meal }
import ./routes { Route, leads_to, short_routes }
import ./stickers { Sticker }

// `route` is the one that was found before the wish was made.
pub data Wish { form: Form, route: Route }

pub data Visitor { wish: Wish, gift: Meal, is_delighted: Bool = false }
pub Visitor is Json

// A fair wish is for a form that no pet has yet, and has a short route. The steps are counted
// afresh here, so that a slip in the search's own count or limit can't make a long route fair.
pub spec fn is_fair(meadow: Meadow, wish: Wish) -> Bool {
  leads_to(meadow, wish.route, wish.form)
    and 1 <= steps_to(wish) <= 3
    and every pet in meadow.pets { pet.form != wish.form }
}

spec fn steps_to(wish: Wish) -> Int {
  wish.route.meals.size + if wish.route.start is :baby(..) { 1 } else { 0 }
}

pub spec fn has_nothing_to_wish(meadow: Meadow, declined: Form?) -> Bool {
  every wish: Wish { not is_fair(meadow, wish) or wish.form == declined }
}

// No form that earns this sticker can be fairly wished for.
pub spec fn is_too_far(meadow: Meadow, sticker: Sticker) -> Bool {
  every wish: Wish { not is_fair(meadow, wish) or not sticker.fits(wish.form) }
}

// Of the fair wishes that earn this sticker, one with the fewest steps is for this form, and none
// that's as near is for a smaller number.
pub spec fn is_nearest(meadow: Meadow, sticker: Sticker, form: Form) -> Bool {
  any wish: Wish {
    wish.form == form and is_fair(meadow, wish) and comes_first(meadow, sticker, wish)
  }
}

spec fn comes_first(meadow: Meadow, sticker: Sticker, wish: Wish) -> Bool {
  sticker.fits(wish.form) and every other: Wish {
    if is_fair(meadow, other) and sticker.fits(other.form) {
      steps_to(wish) < steps_to(other)
        or (steps_to(wish) == steps_to(other) and wish.form.number() <= other.form.number())
    }
  }
}

// Picks a wish from the forms that have a short route, or none if there aren't any. `helped` is how
// many wishes have come true so far, and `declined` is a form that the player has just turned down.
pub fn choose_wish(
  meadow: Meadow,
  journal: Journal,
  helped: Size,
  declined: Form?,
  luck: Size,
) -> Wish? {
  claim if result is some(wish) { is_fair(meadow, wish) and wish.form != declined }
  claim if result is none { has_nothing_to_wish(meadow, declined) }

  wishes = fair_wishes(meadow).filter(wish => wish.form != declined)
  missing = Sticker.all.filter(sticker => journal.earner(sticker) is none)
  best = try wishes.map(wish => appeal(wish, helped, missing)).max()
  finalists = wishes.filter(wish => appeal(wish, helped, missing) == best)
  finalists[luck % finalists.size]
}

// The wish for the nearest form that earns a sticker, or none if no such form has a short route.
pub fn nearest_wish(meadow: Meadow, sticker: Sticker) -> Wish? {
  claim if result is some(wish) { is_fair(meadow, wish) and comes_first(meadow, sticker, wish) }
  claim (result is none) == is_too_far(meadow, sticker)

  earners = fair_wishes(meadow).filter(wish => sticker.fits(wish.form))
  earners.min_by(wish => (wish.route.steps(), wish.form.number()))
}

fn fair_wishes(meadow: Meadow) -> List<Wish> {
  claim every wish in result { is_fair(meadow, wish) }
  claim every wish: Wish {
    not is_fair(meadow, wish)
      or result.any(found => found.form == wish.form and steps_to(found) <= steps_to(wish))
  }

  routes = short_routes(meadow)
  prove every wish: Wish { not is_fair(meadow, wish) or routes.has(wish.form) }
  var wishes = List<Wish>()
  for form, route in routes {
    invariant every done, found in routes {
      _rest.has(done) or meadow.has_form(done) or wishes.has(Wish { form: done, route: found })
    }

    if not meadow.has_form(form) { wishes.push(Wish { form, route }) }
  }

  wishes
}

// Wishes start easy and get longer, and every third needs a baby. Each thing that's weighed here
// counts for more than all of those after it.
fn appeal(wish: Wish, helped: Size, missing: [Sticker]) -> Int {
  route = wish.route
  merits = [
    route.has_baby() or route.meals.any(meal => meal != :cake),
    route.steps() == usual_steps(helped),
    route.has_baby() == (helped % 3 == 2),
    missing.any(sticker => sticker.fits(wish.form)),
  ]

  var score = 0
  for has_merit in merits {
    score = score * 2 + if has_merit { 1 } else { 0 }
  }

  score
}

table usual_steps(helped: Size) -> Int {
  0..=2 => 1
  3..=7 => 2
  else  => 2 + helped % 2
}
