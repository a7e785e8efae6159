// One function of an event, such as a lunch or a reception, as its counts and answers arrive.
//
// A method that takes an entry has two kinds of claim before its code. Those under "The rules" tie
// it to rules.stet, which says exactly what it does. Those under "The promises" say part of that
// again from the client's or the kitchen's side (promises.stet), in case the rules are wrong too.
import ./calendar { Calendar }
import ./guarantee { Guarantee }
import ./harms
import ./head_count { HeadCount }
import ./numbers { Numbers }
import ./promises
import ./refusal { Refusal }
import ./revisions { Revisions }
import ./rules
import ./schedule { Schedule, TimedCutoff, Timing, moving_keeps_deadlines }
import ./terms { Guests, MealCount, Terms }

// A late count that has an increase, and so waits for the kitchen's answer.
pub data Request { id: Text, at: Moment, count: HeadCount }

// The reduction is what would be available just after the cutoff, if nothing more were entered.
pub data NextCutoff { at: Moment, reduction_available: Guests }

pub type ConsentNeeded = after(Moment) | now

pub type Function {
  pub readonly starts: Moment,
  pub readonly menu: List<Text>,
  pub readonly terms: Terms,
  pub readonly schedule: Schedule,
  pub readonly agreed: HeadCount,  // The client's count, less any change that lacks consent.
  pub readonly guarantee: Guarantee,
  pub readonly revisions: Revisions,
  pub readonly request: Request? = none,
  pub readonly latest: Moment? = none,  // The time of the latest count or answer.
  pub readonly count_ids: Set<Text> = Set(),
}
  claim @agreed.guests <= @guarantee.guests and @agreed.follows(@menu)

  // A request's fall in guests has been applied already, and it waits only if it has an increase.
  claim if @request is some(request) { request.count.guests >= @agreed.guests }
  claim if @request is some(request) {
    request.count.follows(@menu) and rules.is_increase(request.count, @guarantee.guests, @agreed)
  }

  claim match @latest {
    some(latest) => @guarantee.period == @schedule.cutoff_at(@starts - latest)
    none => @guarantee.period is none and @guarantee.guests == 0
  }

  claim every method { rules.has_same_plan(old self, self) }
  claim every method { rules.spent_allowance(old self, self) }

  // The numbers never change without a revision that tells the departments.
  claim match @revisions.issued.last() {
    some(revision) => revision.numbers.are_for(@agreed, @guarantee.guests, @terms)
    none => @guarantee.guests == 0
  }

  // Revisions are in order of time, and none is later than the latest count or answer.
  claim every revision in @revisions.issued { @latest is some(latest) and revision.at <= latest }
  claim every i in 1..@revisions.issued.size {
    @revisions.issued[i - 1].at <= @revisions.issued[i].at
  }

  // A revision is never rewritten, and only an acknowledgment takes one off a department's list.
  claim every method except [acknowledge] {
    rules.kept_revisions_and_acknowledgments(old self, self)
  }

  // Once it's late, nothing but the kitchen's acceptance gives it more to cook. `settle` is a
  // private helper, and the claim covers its callers.
  claim every method except [accept, accept_part, settle] {
    if @latest is some(latest) and @schedule.needs_consent(@starts - latest) {
      harms.asks_no_more(@numbers(), (old self).numbers())
    }
  }

// A function that has been moved keeps its deadlines by giving its `original_start`.
pub fn Function.new(
  starts: Moment,
  meals: Set<Text>,
  take terms: Terms,
  calendar: Calendar? = none,
  original_start: Moment? = none,
) -> Function {
  spec given = Timing { starts, original_start: original_start else starts, calendar }

  require calendar is not none or not terms.needs_calendar(), "business days need a calendar"
  claim result.starts == starts and result.menu == meals.keys() and result.terms == terms
  claim result.schedule == Schedule(terms, given)
  claim rules.is_blank(result)

  // It has exactly the deadlines that it had before it was moved.
  claim every at: Moment {
    if at > promises.earliest_moment { promises.keeps_deadlines(result.schedule, terms, given, at) }
  } by {
    moving_keeps_deadlines(terms, given, at)
  }

  menu = meals.keys()
  agreed = HeadCount.nobody(menu)
  timing = Timing { starts, original_start: original_start else starts, calendar }
  schedule = Schedule(terms, timing)
  Function { starts, menu, terms, schedule, agreed, guarantee: Guarantee(), revisions: Revisions() }
}

fn Function.period(self, at: Moment) -> TimedCutoff? { @schedule.cutoff_at(@starts - at) }
fn Function.is_late(self, at: Moment) -> Bool { @schedule.needs_consent(@starts - at) }
pub fn Function.has_started(self, at: Moment) -> Bool { at > @starts }

pub fn Function.numbers(self) -> Numbers {
  claim never panics
  claim result.are_for(@agreed, @guarantee.guests, @terms)

  Numbers(@agreed, @guarantee.guests, @terms)
}

// Returns how far a count that's sent at this time could lower the guarantee. That's 0 after the
// start or before the latest count or answer, when a count would be refused.
pub fn Function.reduction_available(self, at: Moment) -> Guests {
  spec available = @guarantee.reduction_available(@schedule.cutoff_at(@starts - at))

  claim never panics
  claim result == if rules.is_in_time(self, at) { available } else { 0 }

  @check_time(at) catch _ { return 0 }
  @guarantee.reduction_available(@period(at))
}

// Returns the first cutoff that hasn't passed and isn't ignored, if it's before the start.
pub fn Function.next_cutoff(self, at: Moment) -> NextCutoff? {
  claim never panics
  claim (result is not none) == any cutoff in @schedule.cutoffs { 0s < cutoff.lead <= @starts - at }
  claim if result is some(next) {
    at <= next.at < @starts
      and next.reduction_available == @reduction_available(next.at + 1us)
      and any cutoff in @schedule.cutoffs { cutoff.lead == @starts - next.at }
  }

  claim if result is some(next) {
    every cutoff in @schedule.cutoffs { not (@starts - next.at < cutoff.lead <= @starts - at) }
  }

  // A client who waits until the cutoff that's shown loses none of the reduction that's shown.
  claim if result is some(next) {
    every later: Moment {
      if at <= later <= next.at { @reduction_available(later) >= @reduction_available(at) }
    }
  }

  cutoff = try @schedule.cutoff_ahead(@starts - at)
  if cutoff.lead <= 0s { return none }

  deadline = @starts - cutoff.lead
  NextCutoff { at: deadline, reduction_available: @reduction_available(deadline + 1us) }
}

// Returns when an increase needs consent. That's none once the function has started, or if the
// deadline isn't before the start.
pub fn Function.consent_needed(self, at: Moment) -> ConsentNeeded? {
  claim never panics
  claim match result {
    some(:after(deadline)) =>
      at <= deadline < @starts and @starts - deadline == @schedule.consent_lead
    some(:now) => 0s <= @starts - at < @schedule.consent_lead
    none => at > @starts or @schedule.consent_lead <= 0s
  }

  if @has_started(at) or @schedule.consent_lead <= 0s { return none }
  if @is_late(at) { :now } else { :after(@starts - @schedule.consent_lead) }
}

fn Function.check_time(self, at: Moment) {
  claim succeeds == rules.is_in_time(self, at)

  if @has_started(at) { fail Refusal.already_started }
  if @latest is some(latest) and at < latest { fail Refusal.out_of_order(latest) }
}

// Records the client's whole count, which replaces their last one and any request that's waiting.
// With no `meals`, it repeats that request's choices, or else the agreed ones. A meal that's left
// out of `meals` is 0.
pub fn Function.submit(
  edit self,
  at: Moment,
  id: Str,
  guests: Guests,
  meals: Map<Text, Guests>? = none,
) fails Refusal {
  // The rules.
  claim if fails { identical(self, old self) }
  claim if succeeds { rules.revised_exactly_if_changed(old self, self, at) }
  claim succeeds == rules.can_count(old self, at, id, guests, meals)
  claim if succeeds {
    rules.took_count(old self, self, at, id, rules.asked_count(old self, guests, meals))
  }

  // The promises, as a second check.
  claim if meals is none { promises.keeps_choices(old self, self) }
  claim promises.keeps_wanted_meals(old self, self, meals)
  claim if succeeds and @request is not none { promises.keeps_meals_that_fit(old self, self) }
  claim if succeeds { promises.gives_reduction_shown(old self, self, at, guests) }
  claim promises.rises_only_as_asked(old self, self, guests)
  claim if succeeds { promises.honors_consent_deadline(old self, self, at) }
  claim if succeeds {
    promises.loses_no_count(self, at, id, rules.asked_count(old self, guests, meals))
  }

  if @count_ids.has(id) { fail Refusal.repeated_id(id) }
  @check_time(at)
  asked = match meals {
    some(given) => HeadCount(@menu, guests, given)
    none => @standing_count().with_guests(guests)
  }

  has_to_wait = @is_late(at) and asked.exceeds(@guarantee.guests, @agreed)
  granted = if has_to_wait { asked.held_back(@guarantee.guests, @agreed) } else { asked }
  @settle(at, granted, wanted_guarantee: granted.guests)
  @count_ids.add(id)
  if has_to_wait { @request = Request { id, at, count: asked } }
}

// The kitchen names the request, so that an answer to an old one can't commit it to a newer one.
pub fn Function.accept(edit self, at: Moment, id: Str) fails Refusal {
  // The rules.
  claim if fails { identical(self, old self) }
  claim succeeds == rules.can_answer(old self, at, id)
  claim if succeeds { rules.revised_exactly_if_changed(old self, self, at) }
  claim if succeeds { rules.took_acceptance(old self, self) }

  count = @requested_count(at, id)

  // An answer never lowers the guarantee, which would spend an allowance that is the client's.
  @settle(at, count, wanted_guarantee: max(count.guests, @guarantee.guests))
}

// Accepts the request for `guests` in all, and declines the rest of its guests. Its meal choices
// come with it, and only the client can say which would go, so a part that they outnumber is
// refused.
pub fn Function.accept_part(edit self, at: Moment, id: Str, guests: Guests) fails Refusal {
  // The rules.
  claim if fails { identical(self, old self) }
  claim succeeds == rules.can_accept_part(old self, at, id, guests)
  claim if succeeds { rules.revised_exactly_if_changed(old self, self, at) }
  claim if succeeds { rules.took_part(old self, self, guests) }

  // The promises, as a second check.
  claim if succeeds { promises.binds_part_named(self, guests) }
  claim if succeeds { promises.stays_within_request(old self, self) }
  claim if succeeds { promises.leaves_allowance(old self, self, at, guests) }
  claim if succeeds { promises.issues_one_revision(old self, self) }
  claim if succeeds {
    promises.whole_part_is_acceptance(old self, self, at, id, guests)
  }

  asked = @requested_count(at, id)
  if guests <= @guarantee.guests { fail Refusal.part_too_small(@guarantee.guests) }
  if guests > asked.guests { fail Refusal.part_too_large(asked.guests) }
  @settle(at, asked.with_guests(guests), wanted_guarantee: guests)
}

pub fn Function.decline(edit self, at: Moment, id: Str) fails Refusal {
  // The rules.
  claim if fails { identical(self, old self) }
  claim succeeds == rules.can_answer(old self, at, id)
  claim if succeeds { rules.revised_exactly_if_changed(old self, self, at) }
  claim if succeeds { rules.took_decline(old self, self) }

  // The promises, as a second check.
  claim promises.keeps_numbers(old self, self)

  _ = @requested_count(at, id)
  @settle(at, @agreed, wanted_guarantee: @guarantee.guests)
}

// This may come after the start, and in any order, since it doesn't affect the numbers. `cook_for`
// is the number that the department saw, which has to be the revision's `prepare`.
pub fn Function.acknowledge(
  edit self,
  at: Moment,
  department: Str,
  revision: Int,
  cook_for: MealCount? = none,
) fails Refusal {
  // The rules.
  claim if fails { identical(self, old self) }
  claim identical(self, Function { ..old self, revisions: @revisions })
  claim succeeds == rules.can_acknowledge(old self, at, revision, cook_for)
  claim if succeeds {
    rules.took_acknowledgment(old self, self, department, revision)
  }

  // The promises, as a second check.
  claim if succeeds and cook_for is some(seen) {
    promises.matches_number_seen(self, revision, seen)
  }

  @revisions.acknowledge(at, department, revision, cook_for)
}

// Returns the count whose choices are repeated by one that leaves out the meals.
fn Function.standing_count(self) -> read HeadCount { @request?.count else @agreed }

fn Function.requested_count(self, at: Moment, id: Str) -> HeadCount {
  @check_time(at)
  if @request is some(request) and request.id == id { return request.count }
  fail Refusal.not_awaiting(id)
}

// Every count and answer takes effect through here.
fn Function.settle(edit self, at: Moment, take count: HeadCount, wanted_guarantee: Guests) {
  proved require (@latest else at) <= at
  proved require count.guests <= wanted_guarantee and count.follows(@menu)

  before = @numbers()
  @guarantee.move_toward(wanted_guarantee, @period(at))
  @agreed = count
  @request = none
  @latest = at

  after = Numbers(@agreed, @guarantee.guests, @terms)
  if after != before { @revisions.issue(at, after) }
}
