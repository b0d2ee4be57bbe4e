// A form is the four digits that make a creature, and a birthday is how it changes by itself.

pub type Digit = Int where 0 <= it <= 9
pub type Number = Int where 0 <= it <= 9999

pub type Part = head | body | legs | tail

// The digits are kept apart, and not as one number, so that a leading zero can't get lost.
pub data Form { head: Digit, body: Digit, legs: Digit, tail: Digit }

pub Form is Shown, FromText {
  fn text(self) -> Text { @written() }

  fn read(text: Str) -> Form? {
    if text.size != 4 { return none }
    Form.of(try Number.of(try text.parse_digits(10)))
  }
}

// The form that nearly every creature grows into.
pub const contented = Form.of(6174)

// The form that the others grow into.
pub const asleep = Form.of(0)

pub fn Form.of(number: Number) -> Form {
  claim result.number() == number

  Form { head: number / 1000, body: number / 100 % 10, legs: number / 10 % 10, tail: number % 10 }
}

pub fn Form.number(self) -> Number { 1000 * @head + 100 * @body + 10 * @legs + @tail }

pub fn Form.written(self) -> Text {
  // All four digits are written, in order, even those that are leading zeros.
  claim result.size == 4
  claim every place in 0..4 { result[place] == '0' + @digits()[place] }

  "{@head}{@body}{@legs}{@tail}"
}

pub fn Form.digits(self) -> [Digit; 4] { [@head, @body, @legs, @tail] }

pub fn Form.digit(self, part: Part) -> Digit {
  claim result == @digits()[Int(part)]

  match part {
    :head => @head
    :body => @body
    :legs => @legs
    :tail => @tail
  }
}

pub fn Form.with_digit(self, part: Part, digit: Digit) -> Form {
  claim every other: Part {
    result.digit(other) == if other == part { digit } else { @digit(other) }
  }

  match part {
    :head => Form { ..self, head: digit }
    :body => Form { ..self, body: digit }
    :legs => Form { ..self, legs: digit }
    :tail => Form { ..self, tail: digit }
  }
}

pub fn Form.reversed(self) -> Form { Form { head: @tail, body: @legs, legs: @body, tail: @head } }

pub fn Form.is_all_one_digit(self) -> Bool {
  claim result == (@number() % 1111 == 0)

  @head == @body == @legs == @tail
}

pub fn Form.smallest(self) -> Form {
  claim has_same_digits(result, self)
  claim result.head <= result.body <= result.legs <= result.tail

  (low_front, high_front) = in_order(@head, @body)
  (low_back, high_back) = in_order(@legs, @tail)
  (head, middle) = in_order(low_front, low_back)
  (other_middle, tail) = in_order(high_front, high_back)
  (body, legs) = in_order(middle, other_middle)
  Form { head, body, legs, tail }
}

pub fn Form.largest(self) -> Form {
  claim has_same_digits(result, self)
  claim result.head >= result.body >= result.legs >= result.tail

  @smallest().reversed()
}

pub fn Form.after_birthday(self) -> Form {
  claim result.number() == @largest().number() - @smallest().number()

  Form.of(@largest().number() - @smallest().number())
}

// Whether a birthday leaves this form as it is.
pub fn Form.is_settled(self) -> Bool {
  claim result == (@after_birthday() == self)

  self == contented or self == asleep
}

fn in_order(a: Digit, b: Digit) -> (Digit, Digit) {
  if a <= b { (a, b) } else { (b, a) }
}

pub spec fn has_same_digits(a: Form, b: Form) -> Bool {
  every digit in 0..10 {
    a.digits().count(it => it == digit) == b.digits().count(it => it == digit)
  }
}

pub fn every_form() -> List<Form> {
  claim result.size == 10_000
  claim every form: Form { result[form.number()] == form }

  List.filled_by(10_000, number => Form.of(number))
}

fn settles_as_promised(form: Form) -> Bool {
  if form.is_all_one_digit() { return form.after_birthday() == asleep }
  var grown = form
  for _ in 0..7 { grown = grown.after_birthday() }
  grown == contented
}

const all_settle_as_promised: Bool = every_form().all(settles_as_promised)

// This is Kaprekar's discovery, which the page tells its players as a fact. The build tries all
// 10,000 forms.
pub proof fn seven_birthdays_settle_everyone() {
  claim all_settle_as_promised
  claim contented.number() == 6174 and asleep.number() == 0
}
