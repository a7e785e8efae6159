import ./samples { five_percent, hotel_terms, rise_only, ten_percent, timed }

fn hotel_schedule() -> Schedule { Schedule(hotel_terms) }

test "a cutoff is in force from just after its time" {
  expect hotel_schedule().cutoff_at(336h) is none
  expect hotel_schedule().cutoff_at(336h - 1ms) == timed(ten_percent)
  expect hotel_schedule().cutoff_at(168h) == timed(ten_percent)
  expect hotel_schedule().cutoff_at(48h) == timed(five_percent)
  expect hotel_schedule().cutoff_at(0s) == timed(rise_only)
}

test "consent is needed from just after its deadline" {
  expect not hotel_schedule().needs_consent(72h)
  expect hotel_schedule().needs_consent(72h - 1ms)
}

test "an allowance rounds down" {
  expect timed(ten_percent).allowance(119) == 11
  expect timed(ten_percent).allowance(9) == 0
  expect timed(rise_only).allowance(500) == 0
}
