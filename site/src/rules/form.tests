expect "{Form.of(42)}" == "0042"
expect "{asleep}" == "0000"
expect Form.of(3524).after_birthday() == Form.of(3087)

// The zero counts as a digit, so this is 9990 − 0999, and not 999 − 999.
expect Form.of(999).after_birthday() == Form.of(8991)

test "a birthday agrees with sorting the written digits, for every form" {
  for number in 0..10_000 {
    rising = number.zero_pad(4).bytes.sorted()
    smallest = rising.utf8_lossy().to_int() else panic("these are digits")
    largest = rising.reversed().utf8_lossy().to_int() else panic("these are digits")
    expect "{Form.of(number).after_birthday()}" == (largest - smallest).zero_pad(4)
  }
}

test "a form reads back from its text" (form: Form) { expect Form.read("{form}") == form }

test "only four digits can be read as a form" {
  expect Form.read(each("", "174", "06174", "-174", "+174", "61 4", "abcd")) is none
}
