import ./form { Number }

fn rarities_on(leaf: Leaf) -> List<Int> {
  Sticker.all.filter(sticker => sticker.leaf == leaf).map(sticker => sticker.rarity())
}

// These were counted by hand. For example, triplets have 10 digits, 9 odd ones out and 4 places.
expect rarities_on(:patterns) == [90, 90, 90, 360, 7, 7, 625, 625, 9, 9]
expect rarities_on(:famous) == [1, 23, 99, 21, 140, 14, 19, 1, 1, 1]
expect rarities_on(:escapes) == [1; 10]

fn earned_by(number: Number) -> List<Sticker> { stickers_for(Form.of(number)) }

expect earned_by(3524).is_empty()
expect earned_by(0) == [:all_even, :zeros]
expect earned_by(1) == [:triplets, :tiny, :square, :cube, :triangle, :doubling, :fibonacci]
expect earned_by(1089) == [:square, :magic]
expect earned_by(4716) == [:disguise]
expect earned_by(6765) == [:fibonacci]
expect earned_by(9261) == [:cube]
expect earned_by(5050) == [:echo, :triangle]

test "every form that a clue names earns its sticker" {
  for sticker in Sticker.all {
    if sticker == :disguise { continue }  // Its clue names the one form that isn't a disguise.
    for word in sticker.clue.replace(",", "").replace("…", "").split(' ') {
      if Form.read(word) is some(form) { expect sticker.fits(form) }
    }
  }
}
