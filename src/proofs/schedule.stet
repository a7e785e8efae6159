// Why a function that's moved keeps its deadlines.
part of schedule

internal proof fn moving_keeps_deadlines(terms: Terms, timing: Timing, at: Moment) {
  require timing.calendar is not none or not terms.needs_calendar(), at > promises.earliest_moment
  claim promises.keeps_deadlines(Schedule(terms, timing), terms, timing, at)

  // Each cutoff falls at the same moment, so the same ones have passed.
  Timing { starts, original_start, .. } = timing
  moved = timed_cutoffs(terms, timing)
  unmoved = timed_cutoffs(terms, promises.before_moving(timing))
  prove every i in 0..moved.size {
    (starts - at < moved[i].lead) == (original_start - at < unmoved[i].lead)
      and starts - moved[i].lead == original_start - unmoved[i].lead
      and moved[i].allowance_percent == unmoved[i].allowance_percent
  }

  // The last of those is the one in force.
  prove moved.find_last_where(cutoff => starts - at < cutoff.lead)
    == unmoved.find_last_where(cutoff => original_start - at < cutoff.lead)
}
