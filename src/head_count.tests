import ./samples { diners, dinner_menu }

test "choices follow the menu, and one that's left out is zero" {
  count = HeadCount(dinner_menu, 10, Map.of_pairs([("fish", 4)]))
  expect count.choices == [Choice { meal: "beef", guests: 0 }, Choice { meal: "fish", guests: 4 }]
}

test "a meal has to be on the menu" {
  expect HeadCount(dinner_menu, 10, Map.of_pairs([("Beef", 4)])) fails :unknown_meal("Beef")
}

test "there can't be more choices than guests" {
  expect diners(10, beef: 6, fish: 4).guests == 10
  expect diners(10, beef: 6, fish: 5) fails :more_choices_than_guests
}

test "choices whose total is too large for an Int are refused" {
  menu = List.filled_by(200, i => "meal {i}")
  most: Guests = 1 << 56
  expect HeadCount(menu, most, Map.of(menu, meal => (meal, most))) fails :more_choices_than_guests
}

test "capping keeps each reduction and drops each increase" {
  limits = diners(100, beef: 60, fish: 30).choices
  expect diners(110, beef: 50, fish: 45).capped(100, limits) == diners(100, beef: 50, fish: 30)
  expect diners(90, beef: 60, fish: 30).capped(100, limits) == diners(90, beef: 60, fish: 30)
}
