// The working is a change written out in full, as it would be on a blackboard.
import ./form { Form, has_same_digits }
import ./meal { Meal }

pub table Sign | symbol: Str {
  plus         | "+"
  minus        | "−"
  times        | "×"
  divided      | "÷"
}

pub type Amount = Int where 0 <= it <= 19_999

pub type Sum {
  pub readonly top: Amount,
  pub readonly sign: Sign,
  pub readonly bottom: Amount,
  pub readonly answer: Amount,
  pub readonly remainder: Amount = 0,
}
  // A sum that's wrong can't be made, so it can't be shown.
  claim match @sign {
    :plus => @top + @bottom == @answer and @remainder == 0
    :minus => @top - @bottom == @answer and @remainder == 0
    :times => @top * @bottom == @answer and @remainder == 0
    :divided => @answer * @bottom + @remainder == @top and @remainder < @bottom
  }

// A line of working either moves digits about or does a sum. `how` is the move's name.
pub type Line = shuffle(from: Form, how: Literal, to: Form) | sum(Sum)

pub fn working(form: Form, meal: Meal) -> List<Line> {
  // The working begins with the form that the pet had, and ends with the one that it gets.
  claim result.size >= 1 and works_on(result[0], form.number())
  claim answer_of(result[result.size - 1]) == meal.change(form).number()

  // No line is idle: the last one uses what each of the others came to.
  claim every at in 0..result.size - 1 { works_on(result[result.size - 1], answer_of(result[at])) }

  // The lines are the ones that the food's label asks for, and each shuffle is what its name says.
  claim follows_label(meal.effect, form, result)
  claim every line in result {
    if line is :shuffle(from, how, to) { from == form and is_as_named(from, how, to) }
  }

  number = form.number()
  match meal {
    :cake => birthday_working(form)
    :berry => trimmed(Sum { top: number, sign: :plus, bottom: 1, answer: number + 1 })
    :melon => [:shuffle(form, "backward", meal.change(form))]
    :cherry => trimmed(Sum { top: number, sign: :times, bottom: 2, answer: number * 2 })
    :roll => [:shuffle(form, "first digit last", meal.change(form))]
    :cookie => [
      :sum(Sum {
        top: number,
        sign: :divided,
        bottom: 2,
        answer: number / 2,
        remainder: number % 2,
      }),
    ]
    :pepper => [:sum(difference(9999, number))]
    :peas => trimmed(Sum { top: number, sign: :plus, bottom: 1111, answer: number + 1111 })
  }
}

fn birthday_working(form: Form) -> List<Line> {
  (largest, smallest) = (form.largest(), form.smallest())
  [
    :shuffle(form, "largest first", largest),
    :shuffle(form, "smallest first", smallest),
    :sum(difference(largest.number(), smallest.number())),
  ]
}

// If an answer has five digits, a second sum takes the fifth away in plain sight.
fn trimmed(sum: Sum) -> List<Line> {
  if sum.answer < 10_000 { [:sum(sum)] } else { [:sum(sum), :sum(difference(sum.answer, 10_000))] }
}

fn difference(top: Amount, bottom: Amount) -> Sum {
  Sum { top, sign: :minus, bottom, answer: top - bottom }
}

pub fn Sum.top_text(self) -> Text {
  claim result == in_full(@top)

  @top.zero_pad(4)
}

// The 2 that doubles or halves isn't a creature's number, so it has no leading zeros.
pub fn Sum.bottom_text(self) -> Text {
  claim if @sign is :plus | :minus { result == in_full(@bottom) } else { result == "{@bottom}" }

  if @sign is :times | :divided { "{@bottom}" } else { @bottom.zero_pad(4) }
}

pub fn Sum.answer_text(self) -> Text {
  claim result == in_full(@answer)

  @answer.zero_pad(4)
}

pub fn Line.written(self) -> Text {
  claim match self {
    :shuffle(from, how, to) => result == "{from.written()} {how} is {to.written()}"
    :sum(sum) => {
      whole = "{sum.top_text()} {sum.sign.symbol} {sum.bottom_text()} = {sum.answer_text()}"
      result == if sum.remainder == 0 { whole } else { "{whole} remainder {sum.remainder}" }
    }
  }

  match self {
    :shuffle(from, how, to) => "{from} {how} is {to}"
    :sum(sum) => {
      left_over = if sum.remainder > 0 { " remainder {sum.remainder}" } else { "" }
      "{sum.top_text()} {sum.sign.symbol} {sum.bottom_text()} = {sum.answer_text()}{left_over}"
    }
  }
}

// The lines that matter most, for where there's little room. A birthday's sum already shows both
// of its shuffles.
pub fn short_working(form: Form, meal: Meal) -> List<Text> {
  // Those two shuffles are all that's ever left out.
  spec lines = working(form, meal)
  spec left_out = if meal == :cake { 2 } else { 0 }
  claim result.size == lines.size - left_out
  claim every at in 0..result.size { result[at] == lines[left_out + at].written() }

  working(form, meal).filter(line => meal != :cake or line is :sum(_)).map(line => line.written())
}

// An amount's last four digits, even those that are leading zeros, after its fifth if it has one.
spec fn in_full(amount: Amount) -> [u8] {
  four = [amount / 1000 % 10, amount / 100 % 10, amount / 10 % 10, amount % 10]
  digits = if amount >= 10_000 { [amount / 10_000] + four } else { four }
  digits.map(digit => u8('0' + digit))
}

spec fn works_on(line: Line, number: Int) -> Bool {
  match line {
    :shuffle(from, _, _) => from.number() == number
    :sum(sum) => sum.top == number or sum.bottom == number
  }
}

spec fn answer_of(line: Line) -> Int {
  match line {
    :shuffle(_, _, to) => to.number()
    :sum(sum) => sum.answer
  }
}

// These go by the words and symbols that the player reads, and not by the code's own names.
spec fn follows_label(label: Str, form: Form, lines: [Line]) -> Bool {
  number = form.number()
  match label {
    "largest − smallest" => lines is [
      :shuffle(_, "largest first", largest),
      :shuffle(_, "smallest first", smallest),
      :sum(sum),
    ] and is_sum(sum, largest.number(), "−", smallest.number())
    "add 1" => works_out(lines, number, "+", 1)
    "read it backward" => lines is [:shuffle(_, "backward", _)]
    "times 2" => works_out(lines, number, "×", 2)
    "first digit goes last" => lines is [:shuffle(_, "first digit last", _)]
    "divide by 2" => works_out(lines, number, "÷", 2)
    "take it from 9999" => works_out(lines, 9999, "−", number)
    "add 1111" => works_out(lines, number, "+", 1111)
    else => false
  }
}

// The lines are this sum, and then one that takes away 10000 just if its answer has five digits.
spec fn works_out(lines: [Line], top: Int, symbol: Str, bottom: Int) -> Bool {
  match lines {
    [:sum(sum)] => is_sum(sum, top, symbol, bottom) and sum.answer <= 9999
    [:sum(sum), :sum(trim)] =>
      is_sum(sum, top, symbol, bottom) and is_sum(trim, sum.answer, "−", 10_000)
    else => false
  }
}

spec fn is_sum(sum: Sum, top: Int, symbol: Str, bottom: Int) -> Bool {
  sum.top == top and sum.sign.symbol == symbol and sum.bottom == bottom
}

spec fn is_as_named(from: Form, how: Str, to: Form) -> Bool {
  match how {
    "largest first" => has_same_digits(to, from) and to.head >= to.body >= to.legs >= to.tail
    "smallest first" => has_same_digits(to, from) and to.head <= to.body <= to.legs <= to.tail
    "backward" => to.digits() == [from.tail, from.legs, from.body, from.head]
    "first digit last" => to.digits() == [from.body, from.legs, from.tail, from.head]
    else => false
  }
}
