import ./samples {
  dinner_time, five_percent, hotel_terms, in_days, moment, new_york, rise_only, ten_percent, timed,
}

fn schedule_for(
  given: Terms,
  starts: Moment = dinner_time,
  calendar: Calendar? = none,
) -> Schedule {
  Schedule(given, Timing { starts, original_start: starts, calendar })
}

fn hotel_schedule() -> Schedule { schedule_for(hotel_terms) }

test "a cutoff is in force from just after its time" {
  expect hotel_schedule().cutoff_at(336h) is none
  expect hotel_schedule().cutoff_at(336h - 1ms) == timed(ten_percent)
  expect hotel_schedule().cutoff_at(168h) == timed(ten_percent)
  expect hotel_schedule().cutoff_at(48h) == timed(five_percent)
  expect hotel_schedule().cutoff_at(0s) == timed(rise_only)
}

test "consent is needed from just after its deadline" {
  expect not hotel_schedule().needs_consent(72h)
  expect hotel_schedule().needs_consent(72h - 1ms)
}

test "an allowance rounds down" {
  expect timed(ten_percent).allowance(119) == 11
  expect timed(ten_percent).allowance(9) == 0
  expect timed(rise_only).allowance(500) == 0
}

// Returns the hours before the start and the allowance of each cutoff that isn't ignored.
fn mixed_cutoffs(starts: Str) -> List<(Int, Percent)> {
  mixed = Terms {
    cutoffs: [
      terms.Cutoff { hours_before: 121, allowance_percent: 10 },
      terms.Cutoff { hours_before: 120, allowance_percent: 5 },
      in_days(3, 12, 2),
    ],
    consent_hours_before: 0,
  }

  schedule_for(mixed, moment(starts), new_york()).cutoffs
    .map(each => (each.lead / 1h, each.allowance_percent))
}

test mixed_cutoffs {
  "2027-06-11T12:00:00-04:00" => [(121, 10), (120, 5), (72, 2)]
  "2027-06-14T11:00:00-04:00" => [(121, 10), (120, 5), (119, 2)]
  "2027-06-14T12:00:00-04:00" => [(121, 10), (120, 2)]
  "2027-06-14T19:00:00-04:00" => [(127, 2)]
}

test "hours can reach back before the earliest moment" {
  ancient = schedule_for(Terms { cutoffs: [], consent_hours_before: 1 << 56 })
  expect ancient.needs_consent(dinner_time - Moment.from_seconds(-576_460_752_304))
}
