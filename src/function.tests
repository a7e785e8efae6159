import random { Rng }
import ./event { Plan }
import ./local_time { ClockTime }
import ./random_events
import ./samples {
  diners, dinner_menu, dinner_time, hotel_terms, in_days, meals, moment, zone_named,
}
import ./terms { Cutoff }

// Returns a dinner for 100 guests, of whom 60 chose beef and 30 fish before any cutoff.
fn booked_dinner() -> Function {
  var dinner = Function(dinner_time, Set.of(dinner_menu), hotel_terms)
  dinner.submit(dinner_time - 400h, "first", 100, meals(60, 30))
  dinner
}

test "an early increase needs no consent" {
  var dinner = booked_dinner()
  dinner.submit(dinner_time - 72h, "more", 120, meals(70, 40))
  expect dinner.numbers().guarantee == 120 and dinner.request is none
}

test "a cut beyond the allowance lowers the guarantee only as far as it may go" {
  var dinner = booked_dinner()
  expect dinner.reduction_available(dinner_time - 300h) == 10
  dinner.submit(dinner_time - 300h, "cut", 70, meals(40, 30))
  expect (dinner.numbers().expected, dinner.numbers().guarantee) == (70, 90)
  expect dinner.reduction_available(dinner_time - 168h) == 0
  expect dinner.reduction_available(dinner_time - 167h) == 4
}

test "a late increase binds only once it's accepted" {
  var dinner = booked_dinner()
  dinner.submit(dinner_time - 24h, "more", 110, meals(70, 30))
  expect dinner.numbers() == booked_dinner().numbers()
  expect dinner.request?.count == diners(110, beef: 70, fish: 30)

  dinner.accept(dinner_time - 20h, "more")
  expect dinner.agreed == diners(110, beef: 70, fish: 30) and dinner.request is none
  expect (dinner.numbers().guarantee, dinner.numbers().prepare) == (110, 114)
}

test "a part binds the number named, with the request's meals, and the rest is declined" {
  var dinner = booked_dinner()
  dinner.submit(dinner_time - 24h, "more", 130, meals(55, 45))
  dinner.accept_part(dinner_time - 20h, "more", 110)
  expect dinner.agreed == diners(110, beef: 55, fish: 45) and dinner.request is none
  expect (dinner.numbers().guarantee, dinner.numbers().prepare) == (110, 114)
  expect dinner.revisions.unacknowledged_by("kitchen") is [_, revision]
    and revision.at == dinner_time - 20h

  expect dinner.accept_part(dinner_time - 19h, "more", 120) fails :not_awaiting("more")
  dinner.submit(dinner_time - 18h, "again", 130)
  expect dinner.request?.count == diners(130, beef: 55, fish: 45)
}

test "a part that's out of range, misnamed or not in time leaves the request waiting" {
  var dinner = booked_dinner()
  dinner.submit(dinner_time - 24h, "more", 130)
  expect dinner.accept_part(dinner_time, "more", 0) fails :part_too_small(100)
  expect dinner.accept_part(dinner_time, "more", 100) fails :part_too_small(100)
  expect dinner.accept_part(dinner_time, "more", 131) fails :part_too_large(130)
  expect dinner.accept_part(dinner_time, "first", 110) fails :not_awaiting("first")
  expect dinner.accept_part(dinner_time - 25h, "more", 110) fails :out_of_order(_)
  expect dinner.accept_part(dinner_time + 1us, "more", 110) fails :already_started
  expect dinner.accept_part(dinner_time - 24h, "more", each(101, 130)) succeeds
}

test "a request that wouldn't raise the guarantee can't be accepted in part" {
  var dinner = booked_dinner()
  dinner.submit(dinner_time - 24h, "swap", each(95, 100), meals(50, 40))
  expect dinner.accept_part(dinner_time, "swap", each(95, 100)) fails :part_too_small(100)
  expect dinner.accept_part(dinner_time, "swap", 101) fails :part_too_large(_)
}

test "a part is refused if the request's choices outnumber it, even within the overset" {
  var dinner = booked_dinner()
  dinner.submit(dinner_time - 24h, "more", 130, meals(70, 50))
  expect dinner.accept_part(dinner_time, "more", 110) fails :more_choices_than_guests(120, 110)
  expect dinner.accept_part(dinner_time, "more", 119) fails :more_choices_than_guests(120, 119)
  expect dinner.numbers() == booked_dinner().numbers()

  dinner.accept_part(dinner_time, "more", 120)
  expect dinner.agreed == diners(120, beef: 70, fish: 50)
}

test "a part that's the first entry of a period doesn't add to its allowance" {
  var dinner = Function(dinner_time, Set(), Terms { ..hotel_terms, consent_hours_before: 336 })
  dinner.submit(dinner_time - 400h, "first", 100)
  dinner.submit(dinner_time - 200h, "more", 300)
  dinner.accept_part(dinner_time - 100h, "more", 200)
  expect dinner.numbers().guarantee == 200 and dinner.reduction_available(dinner_time - 100h) == 5
}

test "a part that's accepted before the first cutoff can all be canceled" {
  var dinner = Function(dinner_time, Set(), Terms { ..hotel_terms, consent_hours_before: 500 })
  dinner.submit(dinner_time - 400h, "first", 100)
  dinner.accept_part(dinner_time - 400h, "first", 80)
  expect dinner.reduction_available(dinner_time - 400h) == 80
}

test "a declined increase can't be accepted later" {
  var dinner = booked_dinner()
  dinner.submit(dinner_time - 24h, "more", 110, meals(70, 30))
  dinner.decline(dinner_time - 20h, "more")
  expect dinner.accept(dinner_time - 19h, "more") fails :not_awaiting("more")
  expect dinner.numbers() == booked_dinner().numbers()
}

test "an answer to a replaced request doesn't settle the new one" {
  var dinner = booked_dinner()
  dinner.submit(dinner_time - 24h, "two more", 102, meals(60, 30))
  dinner.submit(dinner_time - 23h, "fifty more", 150, meals(60, 30))
  expect dinner.accept(dinner_time - 22h, "two more") fails :not_awaiting("two more")
  expect dinner.decline(dinner_time - 22h, "two more") fails :not_awaiting("two more")
  expect dinner.numbers().guarantee == 100 and dinner.request?.id == "fifty more"
}

test "going back to the agreed count withdraws a request" {
  var dinner = booked_dinner()
  dinner.submit(dinner_time - 24h, "more", 110, meals(60, 30))
  dinner.submit(dinner_time - 23h, "never mind", 100, meals(60, 30))
  expect dinner.request is none and dinner.numbers() == booked_dinner().numbers()
}

test "a late count's fall in guests applies at once, while its meals wait" {
  var dinner = booked_dinner()
  dinner.submit(dinner_time - 60h, "swap", 97, meals(50, 37))
  expect dinner.agreed == diners(97, beef: 60, fish: 30) and dinner.numbers().guarantee == 97
  dinner.accept(dinner_time - 10h, "swap")
  expect dinner.agreed == diners(97, beef: 50, fish: 37) and dinner.numbers().guarantee == 97
}

test "a count with no meals repeats the waiting choices, or else the agreed ones" {
  var dinner = booked_dinner()
  dinner.submit(dinner_time - 300h, "early", 104)
  expect dinner.agreed == diners(104, beef: 60, fish: 30)

  dinner.submit(dinner_time - 24h, "more fish", 110, meals(60, 45))
  expect dinner.submit(dinner_time - 23h, "too few", 104) fails :more_choices_than_guests(105, 104)
  dinner.submit(dinner_time - 23h, "just enough", 105)
  expect dinner.request?.count == diners(105, beef: 60, fish: 45)

  dinner.decline(dinner_time - 22h, "just enough")
  dinner.submit(dinner_time - 21h, "fewer", 90)
  expect dinner.agreed == diners(90, beef: 60, fish: 30) and dinner.request is none
}

test "a late increase of any size leaves the agreed meals alone" {
  guests = each(101, 201, 10_000, 1 << 56)
  var dinner = booked_dinner()
  dinner.submit(dinner_time - 24h, "more", guests, meals(guests - 30, 30))
  expect dinner.agreed == diners(100, beef: 60, fish: 30)
  expect dinner.request?.count == diners(guests, beef: guests - 30, fish: 30)
}

test "late guests who are already paid for need no consent" {
  var dinner = booked_dinner()
  dinner.submit(dinner_time - 24h, "fewer", 90, meals(60, 30))
  dinner.submit(dinner_time - 23h, "back again", 100, meals(60, 30))
  expect dinner.request is none and dinner.numbers().expected == 100
}

test "an acceptance in a later period doesn't spend that period's allowance" {
  var dinner =
    Function(dinner_time, Set.of(dinner_menu), Terms { ..hotel_terms, consent_hours_before: 336 })
  dinner.submit(dinner_time - 400h, "first", 100, meals(0, 0))
  dinner.submit(dinner_time - 200h, "fewer, with fish", 50, meals(0, 5))
  dinner.accept(dinner_time - 100h, "fewer, with fish")
  expect dinner.numbers().guarantee == 90 and dinner.reduction_available(dinner_time - 100h) == 4
}

test "a count that's repeated, backdated or after the start is refused" {
  var dinner = booked_dinner()
  expect dinner.submit(dinner_time - 1h, "first", 5, Map()) fails :repeated_id("first")
  expect dinner.submit(dinner_time - 401h, "second", 5, Map()) fails :out_of_order(_)
  expect dinner.submit(dinner_time + 1ms, "second", 5, Map()) fails :already_started
  dinner.submit(dinner_time, "second", 101, Map())
  expect dinner.accept(dinner_time + 1ms, "second") fails :already_started
}

test "no reduction is available after the start" {
  var dinner = Function(dinner_time, Set(), Terms { ..hotel_terms, cutoffs: [] })
  dinner.submit(dinner_time - 400h, "first", 100, Map())
  expect dinner.reduction_available(dinner_time) == 100
  expect dinner.reduction_available(dinner_time + 1ms) == 0
}

test "no reduction is available before the latest count, as a backdated one is refused" {
  expect booked_dinner().reduction_available(dinner_time - 400h - 2s) == 0
  expect booked_dinner().reduction_available(dinner_time - 400h) == 100
}

// These reach from before the first cutoff until after the start.
type Lead = Int where -24 <= it <= 400

test "at any time, the reduction shown is what canceling then would get" (
  counts: List<(Lead, u8)>,
  asked_at: Lead,
) {
  var dinner = booked_dinner()
  for i, (lead, guests) in counts {
    dinner.submit(dinner_time - 1h * lead, "{i}", guests, Map()) catch _ { continue }
  }

  at = dinner_time - 1h * asked_at
  shown = dinner.reduction_available(at)
  before = dinner.numbers().guarantee
  dinner.submit(at, "cancel", 0, Map()) catch _ {}
  expect before - dinner.numbers().guarantee == shown
}

test "a revision is issued only when the numbers change" {
  var dinner = booked_dinner()
  dinner.acknowledge(dinner_time - 399h, "kitchen", 1)
  dinner.submit(dinner_time - 30h, "the same", 100, meals(60, 30))
  dinner.submit(dinner_time - 24h, "more", 110, meals(60, 30))
  expect dinner.revisions.unacknowledged_by("kitchen").is_empty()

  dinner.accept(dinner_time - 20h, "more")
  expect dinner.revisions.unacknowledged_by("kitchen") is [revision]
    and (revision.number, revision.at, revision.numbers.guarantee) == (2, dinner_time - 20h, 110)
}

test "an accepted request's revision can't be acknowledged before the acceptance" {
  var dinner = booked_dinner()
  dinner.submit(dinner_time - 24h, "more", 110, meals(60, 30))
  dinner.accept(dinner_time - 20h, "more")
  expect dinner.acknowledge(dinner_time - 20h - 1us, "kitchen", 2) fails :not_issued(2)
  expect dinner.acknowledge(dinner_time - 20h, "kitchen", 2) succeeds
}

test "an acknowledgment can give the largest number that there is to cook for" {
  var dinner = Function(dinner_time, Set(), Terms { ..hotel_terms, overset_percent: 100 })
  dinner.submit(dinner_time - 400h, "first", 1 << 56)
  expect dinner.acknowledge(dinner_time, "kitchen", 1, cook_for: 1 << 57) succeeds
  expect dinner.acknowledge(dinner_time, "kitchen", 1, cook_for: 1 << 56) fails :wrong_cook_for(..)
}

test "an acknowledgment that's dated far in the future doesn't block later counts" {
  var dinner = booked_dinner()
  dinner.acknowledge(dinner_time + 900_000h, "kitchen", 1)
  dinner.submit(dinner_time - 300h, "fewer", 95, meals(60, 30))
  expect dinner.revisions.unacknowledged_by("kitchen").size == 1
}

test "a deadline is still ahead at its own moment, and none is after the start" {
  dinner = booked_dinner()
  expect dinner.next_cutoff(dinner_time - 336h)
    == NextCutoff { at: dinner_time - 336h, reduction_available: 10 }
  expect dinner.next_cutoff(dinner_time - 336h + 1us)
    == NextCutoff { at: dinner_time - 168h, reduction_available: 5 }
  expect dinner.next_cutoff(dinner_time - 48h + 1us) is none

  expect dinner.consent_needed(dinner_time - 72h) == :after(dinner_time - 72h)
  expect dinner.consent_needed(dinner_time - 72h + 1us) == :now
  expect dinner.consent_needed(dinner_time) == :now
  expect dinner.consent_needed(dinner_time + 1us) is none
}

// Samoa skipped Friday, December 30, so noon on that day is noon on Saturday.
test "a deadline that a clock change moves past the start never applies" {
  by_friday_noon = Terms {
    cutoffs: [in_days(1, 12, 0)],
    consent_business_days_before: 1,
    consent_by: ClockTime { hour: 12 },
  }

  starts = moment("2011-12-31T09:00:00+14:00")
  var breakfast =
    Function(starts, Set(), by_friday_noon, Calendar { zone: zone_named("Pacific/Apia") })
  expect breakfast.next_cutoff(starts - 100h) is none
    and breakfast.consent_needed(starts - 100h) is none
  breakfast.submit(starts, "first", 100)
  expect breakfast.request is none and breakfast.reduction_available(starts) == 100
}

test "a deadline of 0 hours stays at the original start" {
  at_the_start = Terms {
    cutoffs: [Cutoff { hours_before: 0, allowance_percent: 0 }],
    consent_hours_before: 0,
  }

  var dinner = Function(dinner_time + 24h, Set(), at_the_start, original_start: dinner_time)
  dinner.submit(dinner_time, "first", 100)
  expect dinner.next_cutoff(dinner_time) == NextCutoff { at: dinner_time, reduction_available: 0 }
  expect dinner.consent_needed(dinner_time) == :after(dinner_time)
  expect dinner.would_hold_a_rise(dinner_time + 1us)
}

test "a function that's brought forward never reaches the deadlines after its new start" {
  starts = dinner_time - 100h
  var dinner = Function(starts, Set(), hotel_terms, original_start: dinner_time)
  dinner.submit(starts, "first", 100)
  expect dinner.request is none
  expect dinner.next_cutoff(starts - 1h) is none and dinner.consent_needed(starts - 1h) is none
  expect dinner.submit(starts + 1us, "second", 100) fails :already_started
}

fn Function.fall_if_canceled(take self, at: Moment) -> Int {
  before = @guarantee.guests
  @submit(at, "cancel", 0)
  before - @guarantee.guests
}

fn Function.would_hold_a_rise(take self, at: Moment) -> Bool {
  @submit(at, "rise", @guarantee.guests + 1)
  @request is not none
}

fn expect_deadlines_as_shown(edit rng: Rng, plan: Plan) {
  for _, planned in plan.functions {
    var state =
      Function(planned.starts, planned.menu, plan.terms, plan.calendar, planned.original_start)
    for days_left in reverse 0..20 {
      at = planned.starts - 24h * days_left
      if rng.below(2) == 0 { state.submit(at, "{days_left}", 900 + rng.below(200)) }
      if state.next_cutoff(at) is some(next) {
        expect state.fall_if_canceled(next.at) == state.reduction_available(at)
        expect state.fall_if_canceled(next.at + 1us) == next.reduction_available
      }

      if state.consent_needed(at) is some(:after(deadline)) {
        expect not state.would_hold_a_rise(deadline) and state.would_hold_a_rise(deadline + 1us)
      }
    }
  }
}

test "a client who goes by the deadlines shown gets what was shown" (seed: u32) {
  var rng = random.new(seed)
  for _ in 0..2 {
    plan = random_events.plan(edit rng, has_calendar: true)
    expect_deadlines_as_shown(edit rng, plan)
  }
}
