// The album's stickers, and the rare forms that earn them.
import ./form { Form, Number, asleep, contented, every_form }

pub table Leaf | title: Str         | blurb: Str {
  patterns     | "Patterns"         | "Look at the shape that the digits make."
  famous       | "Famous numbers"   | "Mathematicians collect these too."
  escapes      | "The great escape" | "On cake alone, everyone grows into 6174, except for these ten."
}

pub table Sticker | leaf: Leaf | title: Str        | clue: Str {
  mirror          | :patterns  | "Mirror"          | "Two different digits, and the same backward, like 2552"
  twins           | :patterns  | "Twins"           | "Two different pairs, like 3388"
  echo            | :patterns  | "Echo"            | "Two different digits, said twice, like 1717"
  triplets        | :patterns  | "Triplets"        | "Exactly three digits the same, like 4494"
  upstairs        | :patterns  | "Upstairs"        | "Each digit is one more, like 3456"
  downstairs      | :patterns  | "Downstairs"      | "Each digit is one less, like 8765"
  all_odd         | :patterns  | "Odd squad"       | "Every digit is odd, like 1975"
  all_even        | :patterns  | "Even Stevens"    | "Every digit is even, like 2086"
  tiny            | :patterns  | "Teeny tiny"      | "From 0001 to 0009"
  thousands       | :patterns  | "Round and grand" | "1000, 2000, and so on to 9000"
  kaprekar        | :famous    | "Contented"       | "6174, where Mr. Kaprekar found that birthdays end"
  disguise        | :famous    | "In disguise"     | "The digits of 6174, in any other order"
  square          | :famous    | "Square"          | "A number times itself: 0001, 0004, 0009…"
  cube            | :famous    | "Cube"            | "Like 2 × 2 × 2, which makes 0008"
  triangle        | :famous    | "Triangle"        | "1, 1 + 2, 1 + 2 + 3, and so on"
  doubling        | :famous    | "Doubler"         | "Start at 0001, and keep doubling"
  fibonacci       | :famous    | "Fibonacci"       | "1, 2, 3, 5, 8… Add the last two each time"
  magic           | :famous    | "Magic trick"     | "1089, which turns backward when multiplied by 9"
  taxi            | :famous    | "Taxicab"         | "1729, which is two cubes added in two ways"
  pi              | :famous    | "Slice of pi"     | "3141, the first four digits of π"
  zeros           | :escapes   | "Fast asleep"     | "0000"
  ones            | :escapes   | "All ones"        | "1111"
  twos            | :escapes   | "All twos"        | "2222"
  threes          | :escapes   | "All threes"      | "3333"
  fours           | :escapes   | "All fours"       | "4444"
  fives           | :escapes   | "All fives"       | "5555"
  sixes           | :escapes   | "All sixes"       | "6666"
  sevens          | :escapes   | "All sevens"      | "7777"
  eights          | :escapes   | "All eights"      | "8888"
  nines           | :escapes   | "All nines"       | "9999"
}

const squares = sequence(n => n * n)
const cubes = sequence(n => n * n * n)
const triangles = sequence(n => n * (n + 1) / 2)
const fibonacci_numbers = fibonacci()

pub fn Sticker.fits(self, form: Form) -> Bool {
  [a, b, c, d] = form.digits()
  number = form.number()
  match self {
    :mirror => a == d and b == c and a != b
    :twins => a == b and c == d and a != c
    :echo => a == c and b == d and a != b
    :triplets => [a, b].any(digit => form.digits().count(it => it == digit) == 3)
    :upstairs => b == a + 1 and c == b + 1 and d == c + 1
    :downstairs => b == a - 1 and c == b - 1 and d == c - 1
    :all_odd => form.digits().all(digit => digit % 2 == 1)
    :all_even => form.digits().all(digit => digit % 2 == 0)
    :tiny => 1 <= number <= 9
    :thousands => number > 0 and number % 1000 == 0
    :kaprekar => form == contented
    :disguise => form != contented and form.largest() == contented.largest()
    :square => squares.has(number)
    :cube => cubes.has(number)
    :triangle => triangles.has(number)
    :doubling => number > 0 and 8192 % number == 0
    :fibonacci => fibonacci_numbers.has(number)
    :magic => number == 1089
    :taxi => number == 1729
    :pi => number == 3141
    :zeros => form == asleep
    :ones => number == 1111
    :twos => number == 2222
    :threes => number == 3333
    :fours => number == 4444
    :fives => number == 5555
    :sixes => number == 6666
    :sevens => number == 7777
    :eights => number == 8888
    :nines => number == 9999
  }
}

const rarities: List<Int> =
  Sticker.all.map(sticker => every_form().count(form => sticker.fits(form)))

// How many of the 10,000 forms earn this sticker.
pub fn Sticker.rarity(self) -> Int { rarities[Int(self)] }

const first_fits: List<Form?> =
  Sticker.all.map(sticker => every_form().first_where(form => sticker.fits(form)))

// The form that earns this sticker, if there's just one.
pub fn Sticker.only_form(self) -> Form? {
  if @rarity() == 1 { first_fits[Int(self)] } else { none }
}

pub fn stickers_for(form: Form) -> List<Sticker> {
  Sticker.all.filter(sticker => sticker.fits(form))
}

// The terms of a rising sequence that have four digits or fewer, from its first.
fn sequence(term: fn(Int) -> Int) -> List<Int> {
  var terms = List<Int>()
  while term(terms.size + 1) < 10_000 { terms.push(term(terms.size + 1)) }
  terms
}

fn fibonacci() -> List<Int> {
  var terms: List<Int> = [1, 2]
  loop {
    next = terms[terms.size - 2] + terms[terms.size - 1]
    if next >= 10_000 { return terms }
    terms.push(next)
  }
}
