import ./samples { moment, zone_named }

fn local(name: Str, at: Str) -> Text { zone_named(name).format(moment(at)) }

test local {
  "America/New_York", "2027-06-09T16:00:00Z" => "2027-06-09T12:00:00-04:00"
  "America/New_York", "2027-11-07T05:30:00Z" => "2027-11-07T01:30:00-04:00"
  "America/New_York", "2027-11-07T06:30:00Z" => "2027-11-07T01:30:00-05:00"
  "America/St_Johns", "2027-01-01T00:00:00Z" => "2026-12-31T20:30:00-03:30"
  "Asia/Kathmandu", "2027-01-01T00:00:00Z"   => "2027-01-01T05:45:00+05:45"
  "Europe/London", "2027-01-01T00:00:00Z"    => "2027-01-01T00:00:00+00:00"
  "UTC", "2027-01-01T00:00:00.25Z"           => "2027-01-01T00:00:00.25+00:00"
}

// Before standard time, offsets had seconds, which RFC 3339 can't write.
test "a local time reads back as the same moment in every zone" {
  at = moment(each("1800-01-01T00:00:00Z", "2027-06-09T16:00:00.000001Z", "9999-12-31T23:59:59Z"))
  for name in tzdata.names() { expect moment(zone_named(name).format(at)) == at }
}

test "the machine's own zone has no name" {
  expect TimeZone.read(each("", "localtime", "Local", "posixrules")) is none
}
