import random
import ./random_events
import ./samples { date, new_york }

fn Calendar.date_before(self, start: Str, count: BusinessDays) -> Text {
  "{Date.from_day_number(@count_back(date(start).day_number(), count))}"
}

test "one business day before a Saturday, a Sunday or a Monday is Friday" {
  expect new_york().date_before(each("2027-06-12", "2027-06-13", "2027-06-14"), 1) == "2027-06-11"
}

test "a holiday isn't counted, and nor is the day of the start" {
  expect new_york().date_before(each("2027-05-31", "2027-06-01"), 1) == "2027-05-28"
  expect new_york().date_before("2027-06-02", 1) == "2027-06-01"
  expect new_york().date_before("2027-06-14", 10) == "2027-05-28"
}

test "a weekend can have from no days to six" {
  expect Calendar { ..new_york(), weekend: [] }.date_before("2027-01-01", 365) == "2026-01-01"
  only_mondays = Calendar { ..new_york(), weekend: Weekday.all.filter(each => each != :monday) }
  expect only_mondays.date_before("2027-06-14", 2) == "2027-05-24"
}

test "repeats, and a holiday on a weekend, change nothing" {
  repeated = Calendar {
    ..new_york(),
    weekend: [:sunday, :saturday, :sunday, :sunday, :sunday, :sunday, :sunday],
    holidays: Holidays(["2027-05-31", "2027-05-29", "2027-05-31"].map(each => date(each))),
  }

  expect repeated.date_before("2027-06-14", 10) == "2027-05-28"
}

test "counting goes on past years of holidays, and before the year 0" {
  first = date("0000-01-01")  // A Saturday.
  closed = Calendar { ..new_york(), holidays: Holidays(first.through(date("0010-01-01"))) }
  expect closed.count_back(date("0009-06-01").day_number(), 6) == first.day_number() - 8
}

test "adding a holiday never makes a deadline later" (seed: u32, by: ClockTime) {
  var rng = random.new(seed)
  plan = random_events.plan(edit rng, has_calendar: true)
  var calendar = copy (plan.calendar else panic("it was asked for"))
  for _, planned in plan.functions {
    original_start = planned.original_start else planned.starts
    for count in 1..=5 {
      before = calendar.deadline(original_start, count, by)
      calendar.holidays.dates.add(time.date(original_start - 24h * rng.below(10)))
      expect calendar.deadline(original_start, count, by) <= before
    }
  }
}
