// The hotel's time zone, and the days on which it does business.
import time { Date }
import ./local_time { TimeZone }

pub data Calendar {
  zone: TimeZone,
  weekend: Weekend = [:saturday, :sunday],
  holidays: Holidays = Holidays([]),
}

pub type Weekday = monday | tuesday | wednesday | thursday | friday | saturday | sunday

pub type Weekend = List<Weekday>
  where Weekday.all.any(weekday => not it.has(weekday)), "can't have all seven days"

pub data Holidays { dates: Set<Date> }

pub fn Holidays.new(dates: [Date]) -> Holidays { Holidays { dates: Set.of(dates) } }

// They're read as a list, since a Set's reader refuses a date that's repeated.
pub Holidays is StandIn {
  fn stand_in(self) -> List<Date> { @dates.keys() }
  fn from_stand_in(take dates: List<Date>) -> Holidays? { Holidays(dates) }
}
