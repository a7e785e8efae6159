// Why counting back always ends, and why holidays only ever take it further.
part of calendar

const first_date: DayNumber = -719_528  // January 1 of the year 0.

// Returns a day of the week before `end` that isn't on the weekend.
spec fn Calendar.open_day_before(self, end: Day) -> Day {
  claim end - 7 <= result < end
  claim not @weekend.has(Weekday.all[(result.floor_mod(7) + 3) % 7])

  open = Weekday.all.find_where(weekday => not @weekend.has(weekday)) else 0
  end - 1 - (end + 2 - open).floor_mod(7)
}

proof fn has_no_more_business_days(
  usual: Calendar,
  closed: Calendar,
  first: Day,
  later: Day,
  end: Day,
) {
  require closed.weekend == usual.weekend and closed.holidays.dates.has_all(usual.holidays.dates)
  require first <= later
  claim closed.business_days_between(later, end) <= usual.business_days_between(first, end)
  decreases end - first

  if first < end {
    has_no_more_business_days(usual, closed, first + 1, max(later, first + 1), end)
  }
}
