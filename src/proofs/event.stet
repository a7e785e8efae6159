// The two arguments behind `replay`: why it never panics, and why its statuses are harmless.
part of event

// First, a replay up to a time can take every entry that the whole log's replay takes by that time.

spec fn Event.is_view_of(self, whole: Event, as_of: Moment) -> Bool {
  every name, then in @functions {
    whole.functions.get(name) is some(now) and is_view(then, now, as_of)
  }
}

// Whether `then` is how `now` stood at `as_of`, in all that decides which entries it takes.
spec fn is_view(then: Function, now: Function, as_of: Moment) -> Bool {
  rules.has_same_plan(then, now)
    and (then.latest else as_of) <= as_of
    and ((now.latest else as_of) > as_of or rules.is_same_but_for_acknowledgments(then, now))
    and every i, revision in now.revisions.issued {
      revision.at > as_of or then.revisions.issued.get(i) == revision
    }
}

proof fn view_can_take(then: Function, now: Function, as_of: Moment, entry: Entry) {
  require is_view(then, now, as_of), rules.can_take(now, entry), entry.at <= as_of
  claim rules.can_take(then, entry)
}

proof fn view_is_kept(
  then: Function,
  now: Function,
  next_then: Function,
  next_now: Function,
  as_of: Moment,
  entry: Entry,
) {
  require is_view(then, now, as_of), rules.can_take(now, entry), rules.took(now, next_now, entry)
  require if entry.at <= as_of {
    rules.took(then, next_then, entry)
  } else {
    identical(next_then, then)
  }

  claim is_view(next_then, next_now, as_of)

  if entry.at <= as_of and (now.latest else as_of) <= as_of {
    has_one_outcome(then, now, next_then, next_now, entry)
  }
}

// The rules leave nothing open: functions that stand alike still do once they've taken an entry.
proof fn has_one_outcome(
  a: Function,
  b: Function,
  next_a: Function,
  next_b: Function,
  entry: Entry,
) {
  require rules.has_same_plan(a, b), rules.is_same_but_for_acknowledgments(a, b)
  require rules.took(a, next_a, entry), rules.took(b, next_b, entry)
  claim rules.is_same_but_for_acknowledgments(next_a, next_b)

  period = a.schedule.cutoff_at(a.starts - entry.at)
  prove a.guarantee.period == b.guarantee.period
  prove a.guarantee.reduction_available(period) == b.guarantee.reduction_available(period)
  prove next_a.agreed == next_b.agreed
  prove next_a.guarantee.guests == next_b.guarantee.guests
}

// Second, the log explains all that a status shows, as harms.stet requires.

// The log has an entry for each of this function's acknowledgments and late rises.
spec fn is_explained(name: Str, state: Function, log: [Entry], as_of: Moment) -> Bool {
  are_acknowledgments_logged(name, state, log, as_of) and are_rises_logged(name, state, log)
}

spec fn are_acknowledgments_logged(
  name: Str,
  state: Function,
  log: [Entry],
  as_of: Moment,
) -> Bool {
  every department: Text {
    seen = state.revisions.acknowledged_by(department)
    seen == 0 or harms.was_acknowledged(log, name, department, seen, as_of)
  }
}

spec fn are_rises_logged(name: Str, state: Function, log: [Entry]) -> Bool {
  every i, revision in state.revisions.issued {
    if state.schedule.needs_consent(state.starts - revision.at)
        and harms.is_rise(state.revisions.issued, i) {
      harms.was_accepted(log, name, revision)
    }
  }
}

proof fn stays_explained(
  before: Function,
  after: Function,
  log: [Entry],
  index: Size,
  as_of: Moment,
) {
  require index < log.size, log[index].at <= as_of, rules.took(before, after, log[index])
  require is_explained(log[index].function, before, log, as_of)
  claim are_acknowledgments_logged(log[index].function, after, log, as_of)
  claim are_rises_logged(log[index].function, after, log)
}

proof fn log_explains(start: Event, name: Str, log: [Entry], done: Size, as_of: Moment) {
  require done <= log.size, every _, state in start.functions { rules.is_blank(state) }
  claim if start.after_log_until(log[..done], as_of).functions.get(name) is some(state) {
    is_explained(name, state, log, as_of) and start.functions.get(name)?.schedule == state.schedule
  }

  if done > 0 {
    log_explains(start, name, log, done - 1, as_of)
    before = start.after_log_until(log[..done - 1], as_of)
    if log[done - 1].at <= as_of
        and log[done - 1].function == name
        and before.after(log[done - 1]) is some(after) {
      stays_explained(before.functions[name], after.functions[name], log, done - 1, as_of)
    }
  }
}

proof fn status_is_harmless(
  shown: Status,
  state: Function,
  departments: [Text],
  log: [Entry],
  as_of: Moment,
) {
  require shown.describes(state, departments, as_of), is_explained(shown.name, state, log, as_of)
  claim harms.is_harmless(shown, state.schedule, log, as_of)

  prove every owed in shown.unacknowledged {
    seen = state.revisions.acknowledged_by(owed.department)
    every revision in shown.revisions {
      revision.number <= seen
        or owed.revision_numbers.get(revision.number - seen - 1) == revision.number
    }
  }
}
