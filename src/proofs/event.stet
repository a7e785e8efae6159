// Why a replay up to a time can take every entry that the whole log's replay takes by that time.
part of event

spec fn Event.is_view_of(self, whole: Event, as_of: Moment) -> Bool {
  every name, then in @functions {
    whole.functions.get(name) is some(now) and is_view(then, now, as_of)
  }
}

// Whether `then` is how `now` stood at `as_of`, in all that decides which entries it takes.
spec fn is_view(then: Function, now: Function, as_of: Moment) -> Bool {
  rules.has_same_plan(then, now)
    and (then.latest else as_of) <= as_of
    and ((now.latest else as_of) > as_of or rules.is_same_but_for_acknowledgments(then, now))
    and every i, revision in now.revisions.issued {
      revision.at > as_of or then.revisions.issued.get(i) == revision
    }
}

proof fn view_can_take(then: Function, now: Function, as_of: Moment, entry: Entry) {
  require is_view(then, now, as_of), rules.can_take(now, entry), entry.at <= as_of
  claim rules.can_take(then, entry)
}

proof fn view_is_kept(
  then: Function,
  now: Function,
  next_then: Function,
  next_now: Function,
  as_of: Moment,
  entry: Entry,
) {
  require is_view(then, now, as_of), rules.can_take(now, entry), rules.took(now, next_now, entry)
  require if entry.at <= as_of {
    rules.took(then, next_then, entry)
  } else {
    identical(next_then, then)
  }

  claim is_view(next_then, next_now, as_of)

  if entry.at <= as_of and (now.latest else as_of) <= as_of {
    has_one_outcome(then, now, next_then, next_now, entry)
  }
}

// The rules leave nothing open: functions that stand alike still do once they've taken an entry.
proof fn has_one_outcome(
  a: Function,
  b: Function,
  next_a: Function,
  next_b: Function,
  entry: Entry,
) {
  require rules.has_same_plan(a, b), rules.is_same_but_for_acknowledgments(a, b)
  require rules.took(a, next_a, entry), rules.took(b, next_b, entry)
  claim rules.is_same_but_for_acknowledgments(next_a, next_b)

  period = a.terms.cutoff_at(a.starts - entry.at)
  prove a.guarantee.period == b.guarantee.period
  prove a.guarantee.reduction_available(period) == b.guarantee.reduction_available(period)
  prove next_a.agreed == next_b.agreed
  prove next_a.guarantee.guests == next_b.guarantee.guests
  prove next_a.guarantee.period == next_b.guarantee.period
}
