// Values that the tests of several modules share.
import time { Date }
import ./calendar { BusinessDays, Calendar, Holidays }
import ./head_count { HeadCount }
import ./local_time { ClockTime, TimeZone }
import ./schedule { TimedCutoff }
import ./terms { Cutoff, Guests, Percent, Terms }

pub const ten_percent = Cutoff { hours_before: 336, allowance_percent: 10 }
pub const five_percent = Cutoff { hours_before: 168, allowance_percent: 5 }
pub const rise_only = Cutoff { hours_before: 48, allowance_percent: 0 }

pub fn timed(cutoff: Cutoff) -> TimedCutoff {
  hours = cutoff.hours_before else panic("the samples are in hours")
  TimedCutoff { lead: 1h * hours, allowance_percent: cutoff.allowance_percent }
}

pub fn in_days(days: BusinessDays, hour: time.Hour, allowance_percent: Percent) -> Cutoff {
  Cutoff { business_days_before: days, by: ClockTime { hour }, allowance_percent }
}

// From 72 to 48 hours before, increases need consent while reductions are still allowed.
pub const hotel_terms = Terms {
  cutoffs: [ten_percent, five_percent, rise_only],
  consent_hours_before: 72,
  overset_percent: 3,
}

pub const dinner_menu: List<Text> = ["beef", "fish"]

pub fn meals(beef: Guests, fish: Guests) -> Map<Text, Guests> {
  Map.of_pairs([("beef", beef), ("fish", fish)])
}

pub fn diners(guests: Guests, beef: Guests = 0, fish: Guests = 0) -> HeadCount {
  HeadCount(dinner_menu, guests, meals(beef, fish))
}

pub const dinner_time = Moment.from_seconds(1_812_823_200)  // 2027-06-12T18:00:00Z

pub fn moment(text: Str) -> Moment { time.parse_moment(text) else panic("that's a time") }
pub fn zone_named(name: Str) -> TimeZone { TimeZone.read(name) else panic("that's a zone") }
pub fn date(text: Str) -> Date { Date.parse(text) else panic("that's a date") }

// It's closed on weekends, and on Memorial Day, which is a Monday.
pub fn new_york() -> Calendar {
  Calendar { zone: zone_named("America/New_York"), holidays: Holidays([date("2027-05-31")]) }
}
