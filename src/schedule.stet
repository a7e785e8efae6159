// When the deadlines in the terms fall for one function.
//
// Each is kept as its lead, the time from it to the start, since `hours_before` can reach further
// back than a Moment does. A lead is negative if the deadline falls after the start.
import ./calendar { Calendar }
import ./promises
import ./terms { Deadline, Guests, Percent, Terms }

part proofs/schedule

// All that decides where one function's deadlines fall, apart from the terms.
internal data Timing {
  starts: Moment,            // Leads are measured to this.
  original_start: Moment,    // Deadlines count back from this. It's `starts` until a move.
  calendar: read Calendar?,  // It's borrowed, so that each function doesn't copy the holidays.
}

pub data TimedCutoff { lead: Duration, allowance_percent: Percent }

pub type Schedule {
  pub readonly cutoffs: List<TimedCutoff>,  // Those that aren't ignored.
  pub readonly consent_lead: Duration,
}
  claim are_in_time_order(@cutoffs) and never_loosen(@cutoffs)

internal fn Schedule.new(terms: Terms, timing: Timing) -> Schedule {
  proved require timing.calendar is not none or not terms.needs_calendar()
  spec listed = timed_cutoffs(terms, timing)

  claim never panics
  claim terminates
  claim result.consent_lead == lead_of(terms.consent_deadline(), timing)
  claim are_those_not_ignored(result.cutoffs, listed)

  // Once a cutoff has passed, the one in force is that one, or one that's listed after it.
  claim every time_left: Duration {
    result.cutoff_at(time_left) == listed.last_where(cutoff => time_left < cutoff.lead)
  }

  Schedule {
    cutoffs: without_ignored(timed_cutoffs(terms, timing)),
    consent_lead: lead_of(terms.consent_deadline(), timing),
  }
}

fn timed_cutoffs(terms: Terms, timing: Timing) -> List<TimedCutoff> {
  proved require timing.calendar is not none or not terms.needs_calendar()
  claim result.size == terms.cutoffs.size and never_loosen(result)
  claim every i, cutoff in terms.cutoffs {
    result[i].lead == lead_of(cutoff.deadline(), timing)
      and result[i].allowance_percent == cutoff.allowance_percent
  }

  terms.cutoffs.map(cutoff => TimedCutoff {
    lead: lead_of(cutoff.deadline(), timing),
    allowance_percent: cutoff.allowance_percent,
  })
}

fn lead_of(deadline: Deadline, timing: Timing) -> Duration {
  proved require timing.calendar is not none or deadline is :hours(_)
  claim never panics
  claim terminates
  claim if deadline is :hours(count) {
    result == (timing.starts - timing.original_start) + 1h * count
  }

  match deadline {
    :hours(count) => (timing.starts - timing.original_start) + 1h * count
    :business_days(count, by) => {
      calendar = timing.calendar else never
      timing.starts - calendar.deadline(timing.original_start, count, by)
    }
  }
}

// A cutoff is ignored if any that's listed after it falls at the same moment or earlier.
spec fn is_ignored(listed: [TimedCutoff], index: Int) -> Bool {
  listed.get(index) is some(cutoff)
    and any after in index + 1..listed.size { listed[after].lead >= cutoff.lead }
}

spec fn are_those_not_ignored(kept: [TimedCutoff], listed: [TimedCutoff]) -> Bool {
  (every i, cutoff in listed { is_ignored(listed, i) or kept.has(cutoff) })
    and every cutoff in kept {
      any i, given in listed { given == cutoff and not is_ignored(listed, i) }
    }
}

spec fn never_loosen(cutoffs: [TimedCutoff]) -> Bool {
  every i, later in cutoffs {
    every j in 0..i { later.allowance_percent <= cutoffs[j].allowance_percent }
  }
}

spec fn are_in_time_order(cutoffs: [TimedCutoff]) -> Bool {
  every i, later in cutoffs {
    every j in 0..i { later.lead < cutoffs[j].lead }
  }
}

fn without_ignored(listed: [TimedCutoff]) -> List<TimedCutoff> {
  proved require never_loosen(listed)
  claim are_those_not_ignored(result, listed)
  claim are_in_time_order(result) and never_loosen(result)

  var kept = List<TimedCutoff>()
  for done, cutoff in reverse listed {
    invariant every i in done..listed.size {
      kept.size > 0 and listed[i].lead <= kept[kept.size - 1].lead
    }

    invariant every i in done..listed.size { is_ignored(listed, i) or kept.has(listed[i]) }

    // No cutoff that's ignored has been kept.
    invariant every each in kept {
      any i in done..listed.size { listed[i] == each and not is_ignored(listed, i) }
    }

    if kept.last() is some(earliest) and earliest.lead >= cutoff.lead { continue }
    kept.push(cutoff)
  }

  kept.reversed()
}

// The deadline itself is still in time.
fn has_passed(lead: Duration, time_left: Duration) -> Bool { time_left < lead }

// Returns the cutoff that's in force, or none before the first.
pub fn Schedule.cutoff_at(self, time_left: Duration) -> TimedCutoff? {
  claim (result is none) == every cutoff in @cutoffs { time_left >= cutoff.lead }
  claim if result is some(found) { @cutoffs.has(found) and time_left < found.lead }

  // No cutoff that has passed is later or stricter.
  claim if result is some(found) {
    every cutoff in @cutoffs {
      if time_left < cutoff.lead {
        found.lead <= cutoff.lead and found.allowance_percent <= cutoff.allowance_percent
      }
    }
  }

  @cutoffs.last_where(cutoff => has_passed(cutoff.lead, time_left))
}

// Returns the first cutoff that hasn't passed.
pub fn Schedule.cutoff_ahead(self, time_left: Duration) -> TimedCutoff? {
  @cutoffs.first_where(cutoff => not has_passed(cutoff.lead, time_left))
}

pub fn Schedule.needs_consent(self, time_left: Duration) -> Bool {
  claim result == (time_left < @consent_lead)

  has_passed(@consent_lead, time_left)
}

// Returns how far a guarantee that stood at `opening` at this cutoff can fall before the next.
pub fn TimedCutoff.allowance(self, opening: Guests) -> Guests {
  // It's the most whole guests that fit in the percentage.
  claim result * 10_000 <= opening * @allowance_percent.units < (result + 1) * 10_000
  claim result <= opening

  opening.mul_div(@allowance_percent.units, 10_000, :floor) else never
}
