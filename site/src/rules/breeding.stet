// A baby gets two parts from each parent, and each part stays in its place.
import json { Json }
import ./form { Form, Part }

// The two parts that come from the first parent.
pub table Share | one: Part | other: Part {
  head_and_body | :head     | :body
  head_and_legs | :head     | :legs
  head_and_tail | :head     | :tail
  body_and_legs | :body     | :legs
  body_and_tail | :body     | :tail
  legs_and_tail | :legs     | :tail
}

pub Share is Json

pub fn Share.has(self, part: Part) -> Bool { part == @one or part == @other }

claim every share: Share { Part.all.count(part => share.has(part)) == 2 }

// The player can choose any two parts.
claim every one: Part {
  every other: Part {
    any share: Share { share.has(one) and share.has(other) }
  }
}

pub fn baby_of(first: Form, second: Form, share: Share) -> Form {
  claim every part: Part {
    result.digit(part) == if share.has(part) { first.digit(part) } else { second.digit(part) }
  }

  Form {
    head: if share.has(:head) { first.head } else { second.head },
    body: if share.has(:body) { first.body } else { second.body },
    legs: if share.has(:legs) { first.legs } else { second.legs },
    tail: if share.has(:tail) { first.tail } else { second.tail },
  }
}

// The share that gives the same baby when the parents change places.
pub spec fn the_rest(share: Share) -> Share {
  match share {
    :head_and_body => :legs_and_tail
    :head_and_legs => :body_and_tail
    :head_and_tail => :body_and_legs
    :body_and_legs => :head_and_tail
    :body_and_tail => :head_and_legs
    :legs_and_tail => :head_and_body
  }
}

// One share for each different baby that two parents can have.
pub fn different_shares(first: Form, second: Form) -> List<Share> {
  claim every share: Share {
    any offered in result {
      baby_of(first, second, offered) == baby_of(first, second, share)
    }
  }

  var babies = Map<Form, Share>()
  for at, share in Share.all {
    invariant every baby, offered in babies { baby_of(first, second, offered) == baby }
    invariant every tried in Share.all[..at] { babies.has(baby_of(first, second, tried)) }

    _ = babies.get_or_insert(baby_of(first, second, share), share)
  }

  prove every share: Share {
    Share.all.has(share) and babies.has(baby_of(first, second, share))
  }

  babies.values()
}

// Says where each part came from, as in "Head and tail from Pip, body and legs from Momo".
pub fn Share.explained(self, first: Str, second: Str) -> Text {
  from_first = "{@one.name} and {@other.name}"
  from_second = Part.all.filter(part => not @has(part)).map(part => part.name).join(" and ")
  "{from_first[..1].upper_ascii()}{from_first[1..]} from {first}, {from_second} from {second}"
}
