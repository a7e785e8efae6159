// What the hotel's clocks show.
import time { Date, DayNumber, TimeOfDay }
import tzdata
import zone

// A local date, counted from January 1, 1970. Unlike a Date, it can be before the year 0 or after
// 9999, as a function's start can.
pub type Day = Int

pub data ClockTime { hour: time.Hour, minute: time.MinuteOrSecond = 0 }

pub ClockTime is Ordered

pub ClockTime is Shown, FromText {
  misfit = "must be a time as HH:MM, from 00:00 to 23:59"

  fn text(self) -> Text { "{@hour.zero_pad(2)}:{@minute.zero_pad(2)}" }

  fn read(text: Str) -> ClockTime? {
    if text.size != "HH:MM".size { return none }
    parsed = try TimeOfDay.parse(text)
    ClockTime { hour: parsed.hour, minute: parsed.minute }
  }
}

// Its rules are built into the program, so that no answer depends on the machine.
pub type TimeZone { pub readonly name: Text, rules: zone.Zone }

pub TimeZone is Shown, FromText {
  misfit = "must be the IANA name of a time zone, such as America/New_York"

  fn text(self) -> Text { @name }
  fn read(name: Str) -> TimeZone? { TimeZone { name, rules: try tzdata.load(name) } }
}

internal fn TimeZone.day_of(self, at: Moment) -> Day {
  (at.seconds() + @rules.offset_at(at).seconds).floor_div(86_400)
}

// If the clocks show that time twice, this is the second. If they skip it, it moves forward by the
// length of the jump.
internal fn TimeZone.moment_of(self, day: Day, clock: ClockTime) -> Moment {
  number = DayNumber.of(day) else {
    // The zone's rules cover only the years that a Date does, so no clocks change out here.
    in_utc = Moment.epoch() + 24h * day + 1h * clock.hour + 1m * clock.minute
    return in_utc - 1s * @rules.offset_at(in_utc).seconds
  }

  wall = zone.LocalTime {
    date: Date.from_day_number(number),
    time: TimeOfDay { hour: clock.hour, minute: clock.minute, second: 0, ms: 0 },
  }

  match @rules.to_moment(wall) {
    :unique(only) => only
    :ambiguous(_, later) | :skipped(_, later) => later
  }
}

// Writes the local time and its offset, as in 2027-06-09T12:00:00-04:00.
pub fn TimeZone.format(self, at: Moment) -> Text {
  offset_minutes = @rules.offset_at(at).seconds / 60
  time.Timestamp.of(at).format_with_offset(offset_minutes).replace("Z", "+00:00")
}
