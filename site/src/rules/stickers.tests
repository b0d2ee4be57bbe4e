import ./form { Number }

fn rarities_on(leaf: Leaf) -> List<Int> {
  Sticker.all.filter(sticker => sticker.leaf == leaf).map(sticker => sticker.rarity())
}

// These were counted by hand. For example, triplets have 10 digits, 9 odd ones out and 4 places.
expect rarities_on(:patterns) == [90, 90, 90, 360, 7, 7, 625, 625, 9, 9]
expect rarities_on(:famous) == [1, 23, 99, 21, 140, 14, 19, 1, 1, 1]
expect rarities_on(:escapes) == [1; 10]

fn earned_by(number: Number) -> List<Sticker> { stickers_for(Form.of(number)) }

expect earned_by(3524).is_empty()
expect earned_by(0) == [:all_even, :zeros]
expect earned_by(1) == [:triplets, :tiny, :square, :cube, :triangle, :doubling, :fibonacci]
expect earned_by(1089) == [:square, :magic]
expect earned_by(4716) == [:disguise]
expect earned_by(6765) == [:fibonacci]
expect earned_by(9261) == [:cube]
expect earned_by(5050) == [:echo, :triangle]

test "every form that a clue names earns its sticker" {
  for sticker in Sticker.all {
    if sticker == :disguise { continue }  // Its clue names the one form that isn't a disguise.
    for word in sticker.clue.replace(",", "").replace("…", "").split(' ') {
      if Form.read(word) is some(form) { expect sticker.fits(form) }
    }
  }
}

// Writes out the forms that earn a sticker, by following its clue. It shares nothing with `fits`.
fn forms_by_clue(sticker: Sticker) -> List<Text> {
  match sticker {
    :mirror => spelled(["abba"])
    :twins => spelled(["aabb"])
    :echo => spelled(["abab"])
    :triplets => spelled(["aaab", "aaba", "abaa", "baaa"])
    :upstairs => List.filled_by(7, at => Text("0123456789"[at..at + 4]))
    :downstairs => List.filled_by(7, at => Text("9876543210"[at..at + 4]))
    :all_odd => made_of("13579")
    :all_even => made_of("02468")
    :tiny => terms(9, n => n)
    :thousands => terms(9, n => n * 1000)
    :disguise => made_of("6174").filter(form => Set.of(form.bytes).size == 4 and form != "6174")
    :square => terms(99, n => n.pow(2))
    :cube => terms(21, n => n.pow(3))
    :triangle => terms(140, n => List.filled_by(n, at => at + 1).sum())
    :doubling => terms(14, n => 2.pow(n - 1))
    :fibonacci => [
      1, 2, 3, 5, 8, 13, 21, 34, 55, 89, 144, 233, 377, 610, 987, 1597, 2584, 4181, 6765,
    ].map(n => n.zero_pad(4))

    // Each of the others has one form, which its clue begins with.
    else => [Text(sticker.clue[..4])]
  }
}

// Each way to put two different digits for the a and the b of these patterns.
fn spelled(patterns: [Text]) -> List<Text> {
  var forms = List<Text>()
  for pair in 0..100 {
    (a, b) = (pair / 10, pair % 10)
    if a != b {
      forms.append(patterns.map(it => it.replace("a", "{a}").replace("b", "{b}")))
    }
  }

  forms
}

fn made_of(digits: Str) -> List<Text> {
  List.filled_by(10_000, n => n.zero_pad(4)).filter(form => form.bytes.all(it => digits.has(it)))
}

fn terms(count: Size, term: fn(Int) -> Int) -> List<Text> {
  List.filled_by(count, at => term(at + 1).zero_pad(4))
}

test "each sticker is earned by just the forms that its clue describes" {
  sticker = Sticker.all[each(0..30)]
  forms = forms_by_clue(sticker).sorted()
  expect every_form().filter(form => sticker.fits(form)).map(form => "{form}") == forms
  expect sticker.rarity() == forms.size
  expect sticker.only_form().map(form => "{form}")
    == if forms is [only] { some(only) } else { none }
}
