import ./samples { diners, hotel_terms }

test "unassigned meals cover undecided guests, the rest of the guarantee and the overset" {
  numbers = Numbers(diners(90, beef: 50, fish: 35), 100, hotel_terms)
  expect (numbers.expected, numbers.guarantee, numbers.prepare) == (90, 100, 103)
  expect numbers.unassigned == 5 + 10 + 3
}

test "with no overset, nothing is unassigned once everyone has chosen" {
  no_overset = Terms { ..hotel_terms, overset_percent: 0 }
  expect Numbers(diners(90, beef: 50, fish: 40), 90, no_overset).unassigned == 0
}
