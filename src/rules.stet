// Exactly what each kind of entry does to a function. Only claims use this module, and it doesn't
// call the methods that it describes, so that one slip can't change both.
import ./function { Function, Request }
import ./head_count { HeadCount, is_valid_count }
import ./terms { Guests }

// How a function stands before its first entry.
pub spec fn is_blank(state: Function) -> Bool {
  state.guarantee.guests == 0
    and state.request is none
    and state.latest is none
    and state.count_ids.is_empty()
    and state.revisions.issued.is_empty()
}

pub spec fn is_in_time(state: Function, at: Moment) -> Bool {
  (state.latest else at) <= at <= state.starts
}

pub spec fn can_count(
  state: Function,
  at: Moment,
  id: Str,
  guests: Guests,
  meals: Map<Text, Guests>,
) -> Bool {
  is_in_time(state, at)
    and not state.count_ids.has(id)
    and is_valid_count(state.menu, guests, meals)
}

// Whether the count would raise the guarantee, or ask for more of some meal.
pub spec fn is_increase(count: HeadCount, guarantee: Int, agreed: HeadCount) -> Bool {
  count.guests > guarantee or any i, choice in count.choices { choice.guests > chosen(agreed, i) }
}

spec fn chosen(count: HeadCount, meal_index: Int) -> Int {
  count.choices.get(meal_index)?.guests else 0
}

pub spec fn took_count(
  before: Function,
  after: Function,
  at: Moment,
  id: Str,
  asked: HeadCount,
) -> Bool {
  time_left = before.starts - at
  available = before.guarantee.reduction_available(before.terms.cutoff_at(time_left))
  has_to_wait = before.terms.needs_consent(time_left)
    and is_increase(asked, before.guarantee.guests, before.agreed)

  (if has_to_wait {
    after.request == Request { id, at, count: asked } and is_held_back(after.agreed, asked, before)
  } else {
    after.request is none and after.agreed == asked
  })
    and after.guarantee.guests == max(after.agreed.guests, before.guarantee.guests - available)
    and every other: Text {
      after.count_ids.has(other) == (other == id or before.count_ids.has(other))
    }
}

// While a request waits, each number is the lesser of what it asks for and what was binding.
spec fn is_held_back(agreed: HeadCount, asked: HeadCount, before: Function) -> Bool {
  agreed.guests == min(asked.guests, before.guarantee.guests)
    and every i, choice in agreed.choices {
      choice.guests == min(chosen(asked, i), chosen(before.agreed, i))
    }
}

pub spec fn can_answer(state: Function, at: Moment, id: Str) -> Bool {
  state.request is some(request) and request.id == id and is_in_time(state, at)
}

pub spec fn took_acceptance(before: Function, after: Function) -> Bool {
  before.request?.count == after.agreed
    and after.guarantee.guests == max(before.guarantee.guests, after.agreed.guests)
    and after.request is none
    and after.count_ids == before.count_ids
}

pub spec fn took_decline(before: Function, after: Function) -> Bool {
  after.agreed == before.agreed
    and after.guarantee.guests == before.guarantee.guests
    and after.request is none
    and after.count_ids == before.count_ids
}

// A count or an answer issues one revision if it changes the numbers, and otherwise none. That
// revision bears the entry's own time, and not, say, that of the request which it accepts.
pub spec fn is_dated(before: Function, after: Function, at: Moment) -> Bool {
  earlier = before.revisions.issued
  issued = after.revisions.issued
  after.latest == at
    and if after.numbers() == before.numbers() {
      issued == earlier
    } else {
      issued.size == earlier.size + 1 and earlier.is_prefix_of(issued) and issued.last()?.at == at
    }
}

pub spec fn can_acknowledge(state: Function, at: Moment, number: Int) -> Bool {
  state.revisions.issued.get(number - 1) is some(revision) and revision.at <= at
}

pub spec fn took_acknowledgment(
  before: Function,
  after: Function,
  department: Str,
  number: Int,
) -> Bool {
  is_same_but_for_acknowledgments(before, after) and every name: Text {
    seen = before.revisions.acknowledged_by(name)
    after.revisions.acknowledged_by(name)
      == if name == department { max(seen, number) } else { seen }
  }
}

pub spec fn is_same_but_for_acknowledgments(a: Function, b: Function) -> Bool {
  a.agreed == b.agreed
    and identical(a.guarantee, b.guarantee)
    and a.request == b.request
    and a.latest == b.latest
    and a.count_ids == b.count_ids
    and a.revisions.issued == b.revisions.issued
}
