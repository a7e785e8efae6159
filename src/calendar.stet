// The hotel's time zone, and the days on which it does business.
import time { Date, DayNumber }
import ./local_time { ClockTime, Day, TimeZone }

part proofs/calendar

pub data Calendar {
  zone: TimeZone,
  weekend: Weekend = [:saturday, :sunday],
  holidays: Holidays = Holidays([]),
}

pub type BusinessDays = Int where 1 <= it <= 365

pub type Weekday = monday | tuesday | wednesday | thursday | friday | saturday | sunday

pub type Weekend = List<Weekday>
  where Weekday.all.any(weekday => not it.has(weekday)), "can't have all seven days"

pub data Holidays { dates: Set<Date> }

pub fn Holidays.new(dates: [Date]) -> Holidays { Holidays { dates: Set.of(dates) } }

// They're read as a list, since a Set's reader refuses a date that's repeated.
pub Holidays is StandIn {
  fn stand_in(self) -> List<Date> { @dates.keys() }
  fn from_stand_in(take dates: List<Date>) -> Holidays? { Holidays(dates) }
}

// Day 0 was a Thursday.
fn weekday_of(day: Day) -> Weekday { Weekday.all[(day.floor_mod(7) + 3) % 7] }

fn Calendar.is_business_day(self, day: Day) -> Bool {
  if @weekend.has(weekday_of(day)) { return false }
  not (DayNumber.of(day) is some(number) and @holidays.dates.has(Date.from_day_number(number)))
}

// Returns the moment that's meant by "by noon, three business days before".
internal fn Calendar.deadline(
  self,
  original_start: Moment,
  count: BusinessDays,
  by: ClockTime,
) -> Moment {
  @zone.moment_of(@count_back(@zone.day_of(original_start), count), by)
}

// Returns the business day that's `count` of them before `start`, which itself never counts.
fn Calendar.count_back(self, start: Day, count: BusinessDays) -> Day {
  proved require start >= -(1 << 32)
  claim never panics
  claim terminates
  claim result < start and @is_business_day(result)
  claim @business_days_between(result, start) == count

  var day = start
  for done in 0..count {
    // Each pass takes in just one more business day.
    invariant @business_days_between(day, start) == done
    invariant min(start, first_date) - 7 * done <= day <= start

    // Each pass also ends on a business day.
    invariant done == 0 or (day < start and @is_business_day(day))

    day = @previous_business_day(day)
  }

  day
}

fn Calendar.previous_business_day(self, start: Day) -> Day {
  proved require start >= -(1 << 33)
  claim never panics
  claim terminates
  claim min(start, first_date) - 7 <= result < start and @is_business_day(result)
  claim every skipped in result + 1..start { not @is_business_day(skipped) }

  // However many holidays there are, the search ends within a week of the earliest possible one.
  spec limit = @open_day_before(min(start, first_date))

  var day = start - 1
  while not @is_business_day(day) {
    invariant limit <= day < start
    decreases day - limit

    day -= 1
  }

  day
}

// This counts `first`, and not `end`.
spec fn Calendar.business_days_between(self, first: Day, end: Day) -> Int {
  claim result >= 0
  decreases end - first

  if first >= end { return 0 }
  @business_days_between(first + 1, end) + if @is_business_day(first) { 1 } else { 0 }
}

// Adding holidays never moves a deadline to a later date.
pub proof fn holidays_never_delay(
  usual: Calendar,
  closed: Calendar,
  original_start: Moment,
  count: BusinessDays,
) {
  spec start = usual.zone.day_of(original_start)

  require closed.weekend == usual.weekend and closed.holidays.dates.has_all(usual.holidays.dates)

  claim closed.count_back(start, count) <= usual.count_back(start, count)

  was = usual.count_back(start, count)
  now = closed.count_back(start, count)
  if now > was {
    has_no_more_business_days(usual, closed, was + 1, now, start)
  }
}
