import ./samples { diners, dinner_menu }

test "choices follow the menu, and one that's left out is zero" {
  count = HeadCount(dinner_menu, 10, Map.of_pairs([("fish", 4)]))
  expect count.choices == [Choice { meal: "beef", guests: 0 }, Choice { meal: "fish", guests: 4 }]
}

test "a meal has to be on the menu" {
  expect HeadCount(dinner_menu, 10, Map.of_pairs([("Beef", 4)])) fails :unknown_meal("Beef")
}

test "there can't be more choices than guests" {
  expect diners(10, beef: 6, fish: 4).guests == 10
  expect diners(10, beef: 6, fish: 5) fails :more_choices_than_guests(11, 10)
}

test "choices whose total is too large for an Int are refused" {
  menu = List.filled_by(200, i => "meal {i}")
  most: Guests = 1 << 56
  expect HeadCount(menu, most, Map.of(menu, meal => (meal, most))) fails :more_choices_than_guests(
    14_411_518_807_585_587_200,
    72_057_594_037_927_936,
  )
}

test "holding a count back drops each increase, and cuts only the meals that don't fit" {
  agreed = diners(100, beef: 60, fish: 30)
  expect diners(110, beef: 50, fish: 45).held_back(100, agreed) == agreed
  expect diners(90, beef: 50, fish: 31).held_back(100, agreed) == diners(90, beef: 60, fish: 30)
  expect diners(89, beef: 50, fish: 31).held_back(100, agreed) == diners(89, beef: 59, fish: 30)
  expect diners(70, beef: 61, fish: 5).held_back(100, agreed) == diners(70, beef: 60, fish: 10)
}

test "a late count needs consent for more guests than are guaranteed, or more of a meal" {
  agreed = diners(95, beef: 60, fish: 30)
  expect not diners(100, beef: 60, fish: 30).exceeds(100, agreed)
  expect diners(101, beef: 60, fish: 30).exceeds(100, agreed)
  expect diners(40, beef: 0, fish: 31).exceeds(100, agreed)
}
