import ./samples { five_percent, hotel_terms, in_days, rise_only, ten_percent }

fn are_valid(take cutoffs: List<Cutoff>) -> Bool { Cutoffs.of(cutoffs) is not none }

test "cutoffs have to tighten" {
  expect are_valid([])
  expect are_valid([ten_percent, Cutoff { ..ten_percent, hours_before: 1 }])
  expect not are_valid([five_percent, ten_percent])
  expect not are_valid([ten_percent, ten_percent])
  expect not are_valid([rise_only, Cutoff { ..ten_percent, hours_before: 1 }])
}

test "a cutoff has to be later than the last of its own kind" {
  expect are_valid([in_days(3, 12, 5), in_days(3, 13, 5), in_days(2, 9, 5)])
  expect are_valid([in_days(1, 12, 10), ten_percent])
  expect are_valid([rise_only, in_days(365, 0, 0)])
  expect not are_valid([in_days(3, 12, 5), in_days(3, each(11, 12), 5)])
  expect not are_valid([in_days(3, 12, 5), five_percent, in_days(4, 13, 5)])
  expect not are_valid([five_percent, in_days(3, 12, 5), five_percent])
  expect not are_valid([five_percent, in_days(3, 12, 6)])
}

test "spare meals round up" {
  expect hotel_terms.meals_to_prepare(0) == 0
  expect hotel_terms.meals_to_prepare(100) == 103
  expect hotel_terms.meals_to_prepare(101) == 105
  expect Terms { ..hotel_terms, overset_percent: 2.5 }.meals_to_prepare(200) == 205
}
