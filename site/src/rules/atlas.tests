import ./pet { days_until_settled }

expect rows.map(row => row.size) == [1, 3, 12, 10, 10, 10, 8]
expect Set.of(stones).size == 55

test "every birthday lands on a stone" {
  expect every_form().all(form => stones.has(form.after_birthday()))
}

test "a stone's row is how many birthdays it is from 6174" {
  for distance, row in rows {
    expect row.all(stone => days_until_settled(stone).size == distance)
  }
}

test "no two paths cross" {
  for distance in 1..rows.size {
    ends = rows[distance].filter_map(stone => rows[distance - 1].find(stone.after_birthday()))
    expect ends.size == rows[distance].size and ends == ends.sorted()
  }
}
