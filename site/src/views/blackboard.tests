import test_tabs { css }
import ./helpers { drawn_in, open_with_pets }

with test_tabs

// One night, worked out by hand. `board` is each piece of chalk, and `sums` is what's written under
// the pet and in its life story the next morning.
data Night { form: Text, food: Text, label: Text, board: List<Text>, sums: List<Text>, after: Text }

// Each food gets numbers that have leading zeros, both before and after.
const nights: List<Night> = [
  Night {
    form: "0010",
    food: "Birthday cake",
    label: "largest − smallest",
    board: [
      "0010", "largest first", "1000", "0010", "smallest first", "0001", "1000", "− 0001", "0999",
    ],
    sums: ["1000 − 0001 = 0999"],
    after: "0999",
  },
  Night {
    form: "0000",
    food: "Birthday cake",
    label: "largest − smallest",
    board: [
      "0000", "largest first", "0000", "0000", "smallest first", "0000", "0000", "− 0000", "0000",
    ],
    sums: ["0000 − 0000 = 0000"],
    after: "0000",
  },
  Night {
    form: "0748",
    food: "Plus-one berry",
    label: "add 1",
    board: ["0748", "+ 0001", "0749"],
    sums: ["0748 + 0001 = 0749"],
    after: "0749",
  },
  Night {
    form: "9999",
    food: "Plus-one berry",
    label: "add 1",
    board: ["9999", "+ 0001", "10000", "10000", "− 10000", "0000", fifth_digit_note],
    sums: ["9999 + 0001 = 10000", "10000 − 10000 = 0000"],
    after: "0000",
  },
  Night {
    form: "0120",
    food: "Mirror melon",
    label: "read it backward",
    board: ["0120", "backward", "0210"],
    sums: ["0120 backward is 0210"],
    after: "0210",
  },
  Night {
    form: "0038",
    food: "Double cherry",
    label: "times 2",
    board: ["0038", "× 2", "0076"],
    sums: ["0038 × 2 = 0076"],
    after: "0076",
  },
  Night {
    form: "0052",
    food: "Roly-poly",
    label: "first digit goes last",
    board: ["0052", "first digit last", "0520"],
    sums: ["0052 first digit last is 0520"],
    after: "0520",
  },
  Night {
    form: "0015",
    food: "Half cookie",
    label: "divide by 2",
    board: ["0015", "÷ 2", "0007", "remainder 1"],
    sums: ["0015 ÷ 2 = 0007 remainder 1"],
    after: "0007",
  },
  Night {
    form: "0748",
    food: "Half cookie",
    label: "divide by 2",
    board: ["0748", "÷ 2", "0374"],
    sums: ["0748 ÷ 2 = 0374"],
    after: "0374",
  },
  Night {
    form: "9174",
    food: "Nines pepper",
    label: "take it from 9999",
    board: ["9999", "− 9174", "0825"],
    sums: ["9999 − 9174 = 0825"],
    after: "0825",
  },
  Night {
    form: "0042",
    food: "Nines pepper",
    label: "take it from 9999",
    board: ["9999", "− 0042", "9957"],
    sums: ["9999 − 0042 = 9957"],
    after: "9957",
  },
  Night {
    form: "0909",
    food: "Growing pod",
    label: "add 1111",
    board: ["0909", "+ 1111", "2020"],
    sums: ["0909 + 1111 = 2020"],
    after: "2020",
  },
  Night {
    form: "8950",
    food: "Growing pod",
    label: "add 1111",
    board: ["8950", "+ 1111", "10061", "10061", "− 10000", "0061", fifth_digit_note],
    sums: ["8950 + 1111 = 10061", "10061 − 10000 = 0061"],
    after: "0061",
  },
]

const fifth_digit_note = "Five digits won't fit, so 10000 floats away."

test "each food's sum is shown in full before the night, under the pet, and in its life story" {
  set_time_limit(120s)
  night = nights[each(0..nights.size)]
  tab = open_with_pets([night.form])
  tab.click(night.food)
  expect tab.texts(css(".dish[aria-pressed=true] small, .care h3 span"))
    == [night.label, night.label]
  expect tab.texts(css(".shuffle > *, .column > *, .chalk .note")) == night.board
  expect tab.texts(css(".tomorrow .tiles")) == [night.after]
  expect drawn_in(tab, ".tomorrow") == night.after

  tab.click("Next day")
  expect tab.texts(css(".pet .tiles, .care .number")) == [night.after, night.after]
  expect tab.texts(css(".last-night span")) == night.sums

  tab.click("Life story")
  expect tab.texts(css(".story .tiles")) == [night.form, night.after]
  expect tab.texts(css(".story strong")) == ["Hatched", night.food]
  expect tab.texts(css(".story .sum")) == night.sums
}

test "a screen reader hears the blackboard's sum with its zeros" {
  tab = open_with_pets(["0748"])
  tab.click("Plus-one berry")
  expect tab.attribute(css(".column"), "aria-label") == "0748 + 0001 = 0749"
}
