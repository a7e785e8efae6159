import ./samples { date, moment, zone_named }

fn local(name: Str, at: Str) -> Text { zone_named(name).format(moment(at)) }

test local {
  "America/New_York", "2027-06-09T16:00:00Z" => "2027-06-09T12:00:00-04:00"
  "America/New_York", "2027-11-07T05:30:00Z" => "2027-11-07T01:30:00-04:00"
  "America/New_York", "2027-11-07T06:30:00Z" => "2027-11-07T01:30:00-05:00"
  "America/St_Johns", "2027-01-01T00:00:00Z" => "2026-12-31T20:30:00-03:30"
  "Asia/Kathmandu", "2027-01-01T00:00:00Z"   => "2027-01-01T05:45:00+05:45"
  "Europe/London", "2027-01-01T00:00:00Z"    => "2027-01-01T00:00:00+00:00"
  "UTC", "2027-01-01T00:00:00.25Z"           => "2027-01-01T00:00:00.25+00:00"
}

// Before standard time, offsets had seconds, which RFC 3339 can't write.
test "a local time reads back as the same moment in every zone" {
  at = moment(each("1800-01-01T00:00:00Z", "2027-06-09T16:00:00.000001Z", "9999-12-31T23:59:59Z"))
  for name in tzdata.names() { expect moment(zone_named(name).format(at)) == at }
}

test "the machine's own zone has no name" {
  expect TimeZone.read(each("", "localtime", "Local", "posixrules")) is none
}

test "a local date runs from one local midnight to the next" {
  riyadh = zone_named("Asia/Riyadh")
  today = each("1960-06-14", "2027-06-14")
  midnight = moment("{today}T00:00:00+03:00")
  expect riyadh.day_of(midnight) == date(today).day_number()
  expect riyadh.day_of(midnight - 1us) == date(today).day_number() - 1
}

fn resolved(name: Str, day: Str, clock: Str) -> Text {
  time_zone = zone_named(name)
  time_zone.format(time_zone.moment_of(date(day).day_number(), ClockTime.read(clock) else never))
}

test resolved {
  "America/New_York", "2027-03-14", "01:59"    => "2027-03-14T01:59:00-05:00"
  "America/New_York", "2027-03-14", "02:00"    => "2027-03-14T03:00:00-04:00"
  "America/New_York", "2027-03-14", "02:45"    => "2027-03-14T03:45:00-04:00"
  "America/New_York", "2027-11-07", "00:59"    => "2027-11-07T00:59:00-04:00"
  "America/New_York", "2027-11-07", "01:00"    => "2027-11-07T01:00:00-05:00"
  "Australia/Lord_Howe", "2027-10-03", "02:15" => "2027-10-03T02:45:00+11:00"
  "America/Nuuk", "2027-03-27", "23:30"        => "2027-03-28T00:30:00-01:00"
  "Pacific/Apia", "2011-12-30", "12:00"        => "2011-12-31T12:00:00+14:00"
}

test "the days go on before the year 0 and after 9999" {
  time_zone = zone_named(each("America/New_York", "Asia/Tokyo"))
  day = each(date("0000-01-01").day_number() - 1, date("9999-12-31").day_number())
  clock = ClockTime { hour: 12, minute: 30 }
  expect time_zone.moment_of(day + 1, clock) - time_zone.moment_of(day, clock) == 24h
}

// Otherwise a holiday that moved a deadline to an earlier day could make it later.
test "around every zone's clock changes, the same time on an earlier day is never later" {
  for name in tzdata.names() {
    time_zone = zone_named(name)
    var at = moment("1800-01-01T00:00:00Z")
    while time_zone.rules.next_change(at) is some(change)
        and change < moment("2060-01-01T00:00:00Z") {
      // These are the two ends of the stretch that the clocks skip or repeat.
      for side in [at, change] {
        shown = time.time_of_day(change + 1s * time_zone.rules.offset_at(side).seconds)
        clock = ClockTime { hour: shown.hour, minute: shown.minute }
        first = time_zone.day_of(change) - 2
        expect List.filled_by(5, i => time_zone.moment_of(first + i, clock)).is_sorted()
      }

      at = change
    }
  }
}

test "a clock time has to be HH:MM" {
  expect ClockTime.read(each("", "noon", "9:00", "09:0", "24:00", "12:60", "12:00:00", "+1:00"))
    is none
}

test "a clock time reads back" (clock: ClockTime) { expect ClockTime.read("{clock}") == clock }
