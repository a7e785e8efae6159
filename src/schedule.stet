// When the deadlines in the terms fall for one function.
//
// Each is kept as its lead, the time from it to the start, since `hours_before` can reach further
// back than a Moment does.
import ./calendar { Calendar }
import ./terms { Deadline, Guests, Percent, Terms }

pub data TimedCutoff { lead: Duration, allowance_percent: Percent }

pub type Schedule {
  pub readonly cutoffs: List<TimedCutoff>,  // Those that aren't ignored.
  pub readonly consent_lead: Duration,
}
  // Each cutoff is later than those before it, and allows no more.
  claim every i, later in @cutoffs {
    every j in 0..i {
      later.lead < @cutoffs[j].lead and later.allowance_percent <= @cutoffs[j].allowance_percent
    }
  }

internal fn Schedule.new(terms: Terms, starts: Moment, hotel: Calendar?) -> Schedule {
  proved require hotel is not none or not terms.needs_calendar()

  listed = terms.cutoffs.map(cutoff => TimedCutoff {
    lead: lead_of(cutoff.deadline(), starts, hotel),
    allowance_percent: cutoff.allowance_percent,
  })

  Schedule {
    cutoffs: without_ignored(listed),
    consent_lead: lead_of(terms.consent_deadline(), starts, hotel),
  }
}

fn lead_of(deadline: Deadline, starts: Moment, hotel: Calendar?) -> Duration {
  proved require hotel is not none or deadline is :hours(_)

  match deadline {
    :hours(count) => 1h * count
    :business_days(count, by) => starts - (hotel else never).deadline(starts, count, by)
  }
}

// A cutoff is ignored if any that's listed after it falls at the same moment or earlier.
fn without_ignored(listed: [TimedCutoff]) -> List<TimedCutoff> {
  var kept = List<TimedCutoff>()
  for cutoff in listed {
    while kept.last() is some(last) and last.lead <= cutoff.lead { _ = kept.pop() }
    kept.push(cutoff)
  }

  kept
}

// The deadline itself is still in time.
fn has_passed(lead: Duration, time_left: Duration) -> Bool { time_left < lead }

// Returns the cutoff that's in force, or none before the first.
pub fn Schedule.cutoff_at(self, time_left: Duration) -> TimedCutoff? {
  claim (result is none) == every cutoff in @cutoffs { time_left >= cutoff.lead }
  claim if result is some(found) { @cutoffs.has(found) and time_left < found.lead }

  // No cutoff that has passed is later or stricter.
  claim if result is some(found) {
    every cutoff in @cutoffs {
      if time_left < cutoff.lead {
        found.lead <= cutoff.lead and found.allowance_percent <= cutoff.allowance_percent
      }
    }
  }

  @cutoffs.last_where(cutoff => has_passed(cutoff.lead, time_left))
}

// Returns the first cutoff that hasn't passed.
pub fn Schedule.cutoff_ahead(self, time_left: Duration) -> TimedCutoff? {
  @cutoffs.first_where(cutoff => not has_passed(cutoff.lead, time_left))
}

pub fn Schedule.needs_consent(self, time_left: Duration) -> Bool {
  claim result == (time_left < @consent_lead)

  has_passed(@consent_lead, time_left)
}

// Returns how far a guarantee that stood at `opening` at this cutoff can fall before the next.
pub fn TimedCutoff.allowance(self, opening: Guests) -> Guests {
  // It's the most whole guests that fit in the percentage.
  claim result * 10_000 <= opening * @allowance_percent.units < (result + 1) * 10_000
  claim result <= opening

  opening.mul_div(@allowance_percent.units, 10_000, :floor) else never
}
