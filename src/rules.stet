// Exactly what each kind of entry does to a function. Only claims use this module, and it doesn't
// call the methods that it describes, so that one slip can't change both.
import ./event { Entry }
import ./function { Function, Request }
import ./head_count { HeadCount, is_valid_count }
import ./refusal { Refusal }
import ./terms { Guests, MealCount }

pub spec fn can_take(state: Function, entry: Entry) -> Bool {
  match entry.action {
    :count(count) => can_count(state, entry.at, count.id, count.guests, count.meals)
    :accept(id) | :decline(id) => can_answer(state, entry.at, id)
    :accept_part(part) => can_accept_part(state, entry.at, part.id, part.guests)
    :acknowledge(seen) => can_acknowledge(state, entry.at, seen.revision, seen.cook_for)
  }
}

// The function took the entry as the action that it is, with the entry's own time and details.
pub spec fn took(before: Function, after: Function, entry: Entry) -> Bool {
  is_revised = revised_exactly_if_changed(before, after, entry.at)
    and kept_revisions_and_acknowledgments(before, after)
  has_same_plan(before, after) and spent_allowance(before, after) and match entry.action {
    :count(count) => is_revised
      and asked_count(before, count.guests, count.meals) returns asked
      and took_count(before, after, entry.at, count.id, asked)
    :accept(_) => is_revised and took_acceptance(before, after)
    :accept_part(part) => is_revised and took_part(before, after, part.guests)
    :decline(_) => is_revised and took_decline(before, after)
    :acknowledge(seen) => took_acknowledgment(before, after, seen.department, seen.revision)
  }
}

// How a function stands before its first entry.
pub spec fn is_blank(state: Function) -> Bool {
  state.guarantee.guests == 0
    and state.request is none
    and state.latest is none
    and state.count_ids.is_empty()
    and state.revisions.issued.is_empty()
}

pub spec fn is_in_time(state: Function, at: Moment) -> Bool {
  (state.latest else at) <= at <= state.starts
}

pub spec fn can_count(
  state: Function,
  at: Moment,
  id: Str,
  guests: Guests,
  meals: Map<Text, Guests>?,
) -> Bool {
  is_in_time(state, at) and not state.count_ids.has(id) and match meals {
    some(given) => is_valid_count(state.menu, guests, given)
    none => standing_count(state).choices.sum(choice => choice.guests) <= guests
  }
}

pub spec fn asked_count(state: Function, guests: Guests, meals: Map<Text, Guests>?) -> HeadCount
    fails Refusal {
  match meals {
    some(given) => HeadCount(state.menu, guests, given)
    none => standing_count(state).with_guests(guests)
  }
}

// The count whose choices are repeated by one that leaves out the meals.
spec fn standing_count(state: Function) -> HeadCount {
  if state.request is some(request) { request.count } else { state.agreed }
}

// Whether the count would raise the guarantee, or ask for more of some meal.
pub spec fn is_increase(count: HeadCount, guarantee: Int, agreed: HeadCount) -> Bool {
  count.guests > guarantee or any i, choice in count.choices { choice.guests > chosen(agreed, i) }
}

spec fn chosen(count: HeadCount, meal_index: Int) -> Int {
  count.choices.get(meal_index)?.guests else 0
}

pub spec fn took_count(
  before: Function,
  after: Function,
  at: Moment,
  id: Str,
  asked: HeadCount,
) -> Bool {
  time_left = before.starts - at
  available = before.guarantee.reduction_available(before.schedule.cutoff_at(time_left))
  has_to_wait = before.schedule.needs_consent(time_left)
    and is_increase(asked, before.guarantee.guests, before.agreed)

  (if has_to_wait {
    after.request == Request { id, at, count: asked }
      and is_held_back(after.agreed, asked, before.guarantee.guests, before.agreed)
  } else {
    after.request is none and after.agreed == asked
  })
    and after.guarantee.guests == max(after.agreed.guests, before.guarantee.guests - available)
    and every other: Text {
      after.count_ids.has(other) == (other == id or before.count_ids.has(other))
    }
}

// While a request waits, the agreed meals stay, except for just enough to fit the guests expected.
pub spec fn is_held_back(
  held: HeadCount,
  asked: HeadCount,
  guarantee: Int,
  agreed: HeadCount,
) -> Bool {
  held.guests == min(asked.guests, guarantee)
    and held.choices.sum(choice => choice.guests)
      == min(agreed.choices.sum(choice => choice.guests), held.guests)
    and (every i in 0..agreed.choices.size {
      lowest(asked, agreed, i) <= chosen(held, i) <= chosen(agreed, i)
    })
    and every i in 0..agreed.choices.size {
      // A meal is only cut once those before it on the menu have been cut as far as they may.
      if chosen(held, i) < chosen(agreed, i) {
        every earlier in 0..i { chosen(held, earlier) == lowest(asked, agreed, earlier) }
      }
    }
}

// A meal is cut no further than the count asks.
spec fn lowest(asked: HeadCount, agreed: HeadCount, meal_index: Int) -> Int {
  min(chosen(asked, meal_index), chosen(agreed, meal_index))
}

pub spec fn can_answer(state: Function, at: Moment, id: Str) -> Bool {
  state.request is some(request) and request.id == id and is_in_time(state, at)
}

pub spec fn took_acceptance(before: Function, after: Function) -> Bool {
  before.request?.count == after.agreed
    and after.guarantee.guests == max(before.guarantee.guests, after.agreed.guests)
    and after.request is none
    and after.count_ids == before.count_ids
}

pub spec fn can_accept_part(state: Function, at: Moment, id: Str, guests: Guests) -> Bool {
  can_answer(state, at, id)
    and state.request is some(request)
    and state.guarantee.guests < guests <= request.count.guests
    and request.count.choices.sum(choice => choice.guests) <= guests
}

pub spec fn took_part(before: Function, after: Function, guests: Guests) -> Bool {
  before.request is some(request)
    and after.agreed.choices == request.count.choices
    and after.agreed.guests == guests
    and after.guarantee.guests == guests
    and after.request is none
    and after.count_ids == before.count_ids
}

pub spec fn took_decline(before: Function, after: Function) -> Bool {
  after.agreed == before.agreed
    and after.guarantee.guests == before.guarantee.guests
    and after.request is none
    and after.count_ids == before.count_ids
}

// A count or an answer issues one revision if it changes the numbers, and otherwise none. That
// revision bears the entry's own time, and not, say, that of the request which it accepts.
pub spec fn revised_exactly_if_changed(before: Function, after: Function, at: Moment) -> Bool {
  earlier = before.revisions.issued
  issued = after.revisions.issued
  after.latest == at
    and if after.agreed == before.agreed and after.guarantee.guests == before.guarantee.guests {
      issued == earlier
    } else {
      issued.size == earlier.size + 1 and earlier.is_prefix_of(issued) and issued.last()?.at == at
    }
}

// After a cutoff, each fall uses up as much of the allowance, and nothing else changes it.
pub spec fn spent_allowance(before: Function, after: Function) -> Bool {
  cutoff = after.guarantee.period else return true
  fall = max(before.guarantee.guests - after.guarantee.guests, 0)
  after.guarantee.reduction_available(cutoff) + fall == before.guarantee.reduction_available(cutoff)
}

pub spec fn has_same_plan(a: Function, b: Function) -> Bool {
  a.starts == b.starts and a.menu == b.menu and a.terms == b.terms and a.schedule == b.schedule
}

// Revisions may have been added, but none was rewritten, and no department acknowledged any.
pub spec fn kept_revisions_and_acknowledgments(before: Function, after: Function) -> Bool {
  before.revisions.issued.is_prefix_of(after.revisions.issued) and every name: Text {
    after.revisions.acknowledged_by(name) == before.revisions.acknowledged_by(name)
  }
}

pub spec fn can_acknowledge(
  state: Function,
  at: Moment,
  number: Int,
  cook_for: MealCount?,
) -> Bool {
  state.revisions.issued.get(number - 1) is some(revision)
    and revision.at <= at
    and (cook_for is none or cook_for == revision.numbers.prepare)
}

pub spec fn took_acknowledgment(
  before: Function,
  after: Function,
  department: Str,
  number: Int,
) -> Bool {
  is_same_but_for_acknowledgments(before, after) and every name: Text {
    seen = before.revisions.acknowledged_by(name)
    after.revisions.acknowledged_by(name)
      == if name == department { max(seen, number) } else { seen }
  }
}

pub spec fn is_same_but_for_acknowledgments(a: Function, b: Function) -> Bool {
  a.agreed == b.agreed
    and a.guarantee.guests == b.guarantee.guests
    and a.guarantee.reduction_available(a.guarantee.period)
      == b.guarantee.reduction_available(b.guarantee.period)
    and a.request == b.request
    and a.latest == b.latest
    and a.revisions.issued == b.revisions.issued
    and every id: Text { a.count_ids.has(id) == b.count_ids.has(id) }
}
