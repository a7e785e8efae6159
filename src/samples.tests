// Values that the tests of several modules share.
import ./terms { Cutoff, Terms }

pub const ten_percent = Cutoff { hours_before: 336, allowance_percent: 10 }
pub const five_percent = Cutoff { hours_before: 168, allowance_percent: 5 }
pub const rise_only = Cutoff { hours_before: 48, allowance_percent: 0 }

// From 72 to 48 hours before, increases need consent while reductions are still allowed.
pub const hotel_terms = Terms {
  cutoffs: [ten_percent, five_percent, rise_only],
  consent_hours_before: 72,
  overset_percent: 3,
}
