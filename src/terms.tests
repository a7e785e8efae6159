import ./samples { five_percent, hotel_terms, rise_only, ten_percent }

test "cutoffs have to tighten" {
  expect is_tightening([])
  expect is_tightening([ten_percent, Cutoff { ..ten_percent, hours_before: 1 }])
  expect not is_tightening([five_percent, ten_percent])
  expect not is_tightening([ten_percent, ten_percent])
  expect not is_tightening([rise_only, Cutoff { ..ten_percent, hours_before: 1 }])
}

test "spare meals round up" {
  expect hotel_terms.meals_to_prepare(0) == 0
  expect hotel_terms.meals_to_prepare(100) == 103
  expect hotel_terms.meals_to_prepare(101) == 105
  expect Terms { ..hotel_terms, overset_percent: 2.5 }.meals_to_prepare(200) == 205
}
