import ./meadow { meadow_with }

fn wish_for(meadow: Meadow, helped: Size, luck: Size = 0) -> Wish {
  choose_wish(meadow, Journal(), helped, none, luck) else panic("nothing was wished for")
}

test "there's no wish when nothing new can be made" {
  expect choose_wish(meadow_with([6174, 6174, 6174]), Journal(), 0, none, 0) is none
}

test "a wish that earns a missing sticker comes first" (luck: Size) {
  expect wish_for(meadow_with([1233], foods: [:berry, :pepper]), 1, luck: luck).form
    == Form.of(1234)
}

test "a wish that was turned down isn't made again at once" {
  meadow = meadow_with([1233], foods: [:berry, :pepper])
  expect choose_wish(meadow, Journal(), 0, Form.of(1234), 0)?.form == Form.of(8766)
}

test "wishes get longer, and every third needs a baby" {
  meadow = meadow_with([1233, 9450, 768], foods: [:berry, :berry, :melon, :cherry])
  routes = List.filled_by(12, helped => wish_for(meadow, helped).route)
  expect routes.map(route => route.steps()) == [1, 1, 1, 2, 2, 2, 2, 2, 2, 3, 2, 3]
  expect every helped in 0..12 { routes[helped].has_baby() == (helped is 2 | 5 | 8 | 11) }
}
