// Replays a client's changing head counts through a hotel's tightening cutoffs.
//
// Start at `replay`, or use a `Function` to follow one function as its entries arrive.
pub module

import ./src/calendar
import ./src/event
import ./src/function
import ./src/guarantee
import ./src/head_count
import ./src/local_time
import ./src/numbers
import ./src/refusal
import ./src/revisions
import ./src/schedule
import ./src/status
import ./src/terms

// The plan.
pub type Plan = event.Plan
pub type FunctionPlan = event.FunctionPlan
pub type Terms = terms.Terms
pub type Cutoffs = terms.Cutoffs
pub type Cutoff = terms.Cutoff
pub type Deadline = terms.Deadline
pub type Guests = terms.Guests
pub type Hours = terms.Hours
pub type BusinessDays = calendar.BusinessDays
pub type ClockTime = local_time.ClockTime
pub type Percent = terms.Percent

// The hotel's calendar.
pub type Calendar = calendar.Calendar
pub type TimeZone = local_time.TimeZone
pub type Weekend = calendar.Weekend
pub type Weekday = calendar.Weekday
pub type Holidays = calendar.Holidays

// The log.
pub type Entry = event.Entry
pub type Action = event.Action
pub type Count = event.Count
pub type Part = event.Part
pub type Acknowledgment = event.Acknowledgment
pub type MealCount = terms.MealCount
pub type Refusal = refusal.Refusal

// How a function stands.
pub type Status = status.Status
pub type NextCutoff = function.NextCutoff
pub type ConsentNeeded = function.ConsentNeeded
pub type Consent = status.Consent
pub type Backlog = status.Backlog
pub type Numbers = numbers.Numbers
pub type Request = function.Request
pub type HeadCount = head_count.HeadCount
pub type Choice = head_count.Choice
pub type Revision = revisions.Revision

// One function, as its entries arrive.
pub type Function = function.Function
pub type Schedule = schedule.Schedule
pub type TimedCutoff = schedule.TimedCutoff
pub type Guarantee = guarantee.Guarantee
pub type Revisions = revisions.Revisions

// Returns how each function stood at `as_of`, in the plan's order.
//
// `on_refusal` is given the index of each entry that can't be recorded, even one that's later than
// `as_of`. It can fail to stop the replay, or return to carry on without that entry.
pub fn replay<E>(
  plan: Plan,
  log: [Entry],
  as_of: Moment,
  on_refusal: fn(Size, Refusal) fails E,
) -> List<Status> fails E {
  claim never panics
  claim if succeeds { identical(result, event.replay(plan, log, as_of).statuses) }

  outcome = event.replay(plan, log, as_of)
  for index, reason in outcome.refused { on_refusal(index, reason) }
  outcome.statuses
}

// Whether the rules refuse the entry at `index`, given those before it. Only claims can use this.
pub spec fn is_refused(plan: Plan, log: [Entry], index: Int) -> Bool {
  event.is_refused(plan, log, index)
}
