// What the hotel's clocks show.
import time
import tzdata
import zone

// Its rules are built into the program, so that no answer depends on the machine.
pub type TimeZone { pub readonly name: Text, rules: zone.Zone }

pub TimeZone is Shown, FromText {
  misfit = "must be the IANA name of a time zone, such as America/New_York"

  fn text(self) -> Text { @name }
  fn read(name: Str) -> TimeZone? { TimeZone { name, rules: try tzdata.load(name) } }
}

// Writes the local time and its offset, as in 2027-06-09T12:00:00-04:00.
pub fn TimeZone.format(self, at: Moment) -> Text {
  offset_minutes = @rules.offset_at(at).seconds / 60
  time.Timestamp.of(at).format_with_offset(offset_minutes).replace("Z", "+00:00")
}
