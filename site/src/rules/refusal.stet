// Why a move can't be made, in the words that the player is told.
pub table Refusal | message: Str {
  // The meadow refuses these.
  no_such_pet     | "That pet has left the meadow."
  none_left       | "There's none of that food left."
  full            | "The meadow is full. Say goodbye to a pet to make room."
  resting         | "That pet is resting in a hammock."
  not_resting     | "That pet is already up."
  no_hammock      | "Both hammocks are taken. Get a pet up to make room."
  one_parent      | "A baby needs two different parents."
  last_pet        | "Your last pet wants to stay with you."

  // The game refuses these.
  no_egg          | "Today's egg has hatched. There will be another tomorrow."
  no_gift         | "There's no gift to take just now."
  gift_waiting    | "Your visitor has a gift for you in the meadow. Take it, and then ask again."
  too_far         | "That sticker is too far away just now. Ask again when you have new pets or food."
  too_far_resting | "That sticker is too far away just now. Getting a pet up might help, or ask again when you have new pets or food."
}
