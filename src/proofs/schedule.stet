// Why a function that's moved keeps its deadlines.
part of schedule

internal proof fn moving_keeps_deadlines(
  terms: Terms,
  starts: Moment,
  original: Moment,
  hotel: Calendar?,
  at: Moment,
) {
  require hotel is not none or not terms.needs_calendar(), at > harms.earliest_moment
  claim harms.has_same_deadlines(
    Schedule(terms, starts, original, hotel),
    starts,
    Schedule(terms, original, original, hotel),
    original,
    at,
  )

  // The same cutoffs have passed, so the last of them is the same one.
  moved = timed_cutoffs(terms, starts, original, hotel)
  before = timed_cutoffs(terms, original, original, hotel)
  prove every i in 0..moved.size {
    (starts - at < moved[i].lead) == (original - at < before[i].lead)
      and starts - moved[i].lead == original - before[i].lead
      and moved[i].allowance_percent == before[i].allowance_percent
  }

  prove moved.find_last_where(cutoff => starts - at < cutoff.lead)
    == before.find_last_where(cutoff => original - at < cutoff.lead)
}
