import ./samples { five_percent, hotel_terms, rise_only, ten_percent }

test "a cutoff is in force from just after its time" {
  expect hotel_terms.cutoff_at(336h) is none
  expect hotel_terms.cutoff_at(336h - 1ms) == ten_percent
  expect hotel_terms.cutoff_at(168h) == ten_percent
  expect hotel_terms.cutoff_at(48h) == five_percent
  expect hotel_terms.cutoff_at(0s) == rise_only
}

test "consent is needed from just after its deadline" {
  expect not hotel_terms.needs_consent(72h)
  expect hotel_terms.needs_consent(72h - 1ms)
}

test "cutoffs have to tighten" {
  expect is_tightening([])
  expect is_tightening([ten_percent, Cutoff { ..ten_percent, hours_before: 1 }])
  expect not is_tightening([five_percent, ten_percent])
  expect not is_tightening([ten_percent, ten_percent])
  expect not is_tightening([rise_only, Cutoff { ..ten_percent, hours_before: 1 }])
}

test "an allowance rounds down, and spare meals round up" {
  expect ten_percent.allowance(119) == 11
  expect ten_percent.allowance(9) == 0
  expect rise_only.allowance(500) == 0
  expect hotel_terms.meals_to_prepare(0) == 0
  expect hotel_terms.meals_to_prepare(100) == 103
  expect hotel_terms.meals_to_prepare(101) == 105
  expect Terms { ..hotel_terms, overset_percent: 2.5 }.meals_to_prepare(200) == 205
}
