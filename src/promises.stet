// What one function promises the client and the kitchen, in their own terms.
//
// rules.stet already says exactly what each entry does, so these repeat parts of it on purpose.
// They call nothing there, and so would catch a mistake that the code and the rules share. Only
// claims use them.
import ./function { Function }
import ./head_count { Choice, HeadCount }
import ./schedule { Schedule, Timing }
import ./terms { Guests, Terms }

// A Moment's range begins 2^59 microseconds, or about 18,000 years, before 1970. A deadline that's
// further back may be clamped to this, so `keeps_deadlines` is only claimed for later times.
pub const earliest_moment = Moment.epoch() - 1us * (1 << 59)

// Moving a function changes neither whether consent is needed at a time, nor the cutoff in force.
pub spec fn keeps_deadlines(moved: Schedule, terms: Terms, timing: Timing, at: Moment) -> Bool {
  Timing { starts, original_start, .. } = timing
  unmoved = Schedule(terms, before_moving(timing))
  moved.needs_consent(starts - at) == unmoved.needs_consent(original_start - at)
    and match (moved.cutoff_at(starts - at), unmoved.cutoff_at(original_start - at)) {
      (some(now), some(was)) => starts - now.lead == original_start - was.lead
        and now.allowance_percent == was.allowance_percent
      (none, none) => true
      else => false
    }
}

pub spec fn before_moving(timing: Timing) -> Timing {
  Timing { ..timing, starts: timing.original_start }
}

// What the client last chose, whether or not the kitchen has agreed to it.
spec fn client_choices(state: Function) -> List<Choice> {
  (state.request?.count else state.agreed).choices
}

spec fn meals_agreed(state: Function) -> Int { state.agreed.choices.sum(choice => choice.guests) }

// A count that leaves out the meals never changes what the client has chosen.
pub spec fn keeps_choices(before: Function, after: Function) -> Bool {
  client_choices(after) == client_choices(before)
}

// Whatever else a count asks for, it never costs the client an agreed meal that they still want.
pub spec fn keeps_wanted_meals(
  before: Function,
  after: Function,
  meals: Map<Text, Guests>?,
) -> Bool {
  every i, choice in after.agreed.choices {
    wanted = match meals {
      some(given) => given.get(choice.meal) else 0
      none => client_choices(before)[i].guests
    }

    choice.guests >= min(wanted, before.agreed.choices[i].guests)
  }
}

// A count that waits costs the client only the agreed meals that no longer fit the guests.
pub spec fn keeps_meals_that_fit(before: Function, after: Function) -> Bool {
  meals_agreed(after) == min(meals_agreed(before), after.agreed.guests)
}

// The client gets all of the reduction that was shown as available, and no more.
pub spec fn gives_reduction_shown(
  before: Function,
  after: Function,
  at: Moment,
  guests: Guests,
) -> Bool {
  was = before.guarantee.guests
  guests > was or after.guarantee.guests == max(guests, was - before.reduction_available(at))
}

// The client never has to pay for a rise that they didn't ask for.
pub spec fn rises_only_as_asked(before: Function, after: Function, guests: Guests) -> Bool {
  after.guarantee.guests <= max(guests, before.guarantee.guests)
}

// No count waits up to a time that was ever shown as the deadline for consent.
pub spec fn honors_consent_deadline(before: Function, after: Function, at: Moment) -> Bool {
  every asked_at: Moment {
    if before.consent_needed(asked_at) is some(:after(deadline)) and at <= deadline {
      after.request is none
    }
  }
}

// No count is lost: it's agreed in full, or it's late and waits for the kitchen.
pub spec fn loses_no_count(after: Function, at: Moment, id: Str, asked: HeadCount) -> Bool {
  match after.request {
    none => after.agreed == asked
    some(request) => after.schedule.needs_consent(after.starts - at)
      and request.id == id
      and request.count == asked
  }
}

// The kitchen is bound to just the part that it named.
pub spec fn binds_part_named(after: Function, guests: Guests) -> Bool {
  after.numbers().guarantee == guests
}

// A part never has the client pay for more guests than they asked for.
pub spec fn stays_within_request(before: Function, after: Function) -> Bool {
  before.request is some(request) and after.guarantee.guests <= request.count.guests
}

// A part neither uses nor adds to an allowance. Until the first cutoff, the whole guarantee can go.
pub spec fn leaves_allowance(
  before: Function,
  after: Function,
  at: Moment,
  guests: Guests,
) -> Bool {
  is_before_cutoffs = after.schedule.cutoff_at(after.starts - at) is none
  after.reduction_available(at)
    == if is_before_cutoffs { guests } else { before.reduction_available(at) }
}

// The departments hear of a part, and only once.
pub spec fn issues_one_revision(before: Function, after: Function) -> Bool {
  after.revisions.issued.size == before.revisions.issued.size + 1
}

// A part that names all of the guests does just what `accept` does.
pub spec fn whole_part_is_acceptance(
  before: Function,
  after: Function,
  at: Moment,
  id: Str,
  guests: Guests,
) -> Bool {
  before.request?.count.guests != guests
    or (after_accepting(before, at, id) is some(accepted) and identical(after, accepted))
}

// This is `accept` in a form that claims can call. It returns none if the acceptance is refused.
fn after_accepting(state: Function, at: Moment, id: Str) -> Function? {
  var next = state
  next.accept(at, id) catch _ { return none }
  next
}

// A decline changes no number.
pub spec fn keeps_numbers(before: Function, after: Function) -> Bool {
  after.numbers() == before.numbers()
}

// A department is never taken to have acknowledged another number than the one that it saw.
pub spec fn matches_number_seen(state: Function, revision: Int, seen: Int) -> Bool {
  every each in state.revisions.issued { each.number != revision or each.numbers.prepare == seen }
}
