// The hotel's time zone, and the days on which it does business.
import time { Date, DayNumber }
import ./local_time { ClockTime, Day, TimeZone }

pub data Calendar {
  zone: TimeZone,
  weekend: Weekend = [:saturday, :sunday],
  holidays: Holidays = Holidays([]),
}

pub type BusinessDays = Int where 1 <= it <= 365

pub type Weekday = monday | tuesday | wednesday | thursday | friday | saturday | sunday

pub type Weekend = List<Weekday>
  where Weekday.all.any(weekday => not it.has(weekday)), "can't have all seven days"

pub data Holidays { dates: Set<Date> }

pub fn Holidays.new(dates: [Date]) -> Holidays { Holidays { dates: Set.of(dates) } }

// They're read as a list, since a Set's reader refuses a date that's repeated.
pub Holidays is StandIn {
  fn stand_in(self) -> List<Date> { @dates.keys() }
  fn from_stand_in(take dates: List<Date>) -> Holidays? { Holidays(dates) }
}

// Day 0 was a Thursday.
fn weekday_of(day: Day) -> Weekday { Weekday.all[(day.floor_mod(7) + 3) % 7] }

fn Calendar.is_business_day(self, day: Day) -> Bool {
  if @weekend.has(weekday_of(day)) { return false }
  not (DayNumber.of(day) is some(number) and @holidays.dates.has(Date.from_day_number(number)))
}

// Returns the moment that's meant by "by noon, three business days before".
internal fn Calendar.deadline(self, starts: Moment, count: BusinessDays, by: ClockTime) -> Moment {
  @zone.moment_of(@count_back(@zone.day_of(starts), count), by)
}

// Returns the business day that's `count` of them before `start`, which itself never counts.
fn Calendar.count_back(self, start: Day, count: BusinessDays) -> Day {
  var day = start
  for _ in 0..count { day = @previous_business_day(day) }
  day
}

fn Calendar.previous_business_day(self, start: Day) -> Day {
  var day = start - 1
  while not @is_business_day(day) { day -= 1 }
  day
}
