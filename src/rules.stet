// Exactly what each kind of entry does to a function. Only claims use this module, and it doesn't
// call the methods that it describes, so that one slip can't change both.
import ./function { Function, Request }
import ./head_count { HeadCount }

// Whether the count would raise the guarantee, or ask for more of some meal.
pub spec fn is_increase(count: HeadCount, guarantee: Int, agreed: HeadCount) -> Bool {
  count.guests > guarantee or any i, choice in count.choices { choice.guests > chosen(agreed, i) }
}

spec fn chosen(count: HeadCount, meal_index: Int) -> Int {
  count.choices.get(meal_index)?.guests else 0
}

pub spec fn took_count(
  before: Function,
  after: Function,
  at: Moment,
  id: Str,
  asked: HeadCount,
) -> Bool {
  time_left = before.starts - at
  available = before.guarantee.reduction_available(before.terms.cutoff_at(time_left))
  has_to_wait = before.terms.needs_consent(time_left)
    and is_increase(asked, before.guarantee.guests, before.agreed)

  (if has_to_wait {
    after.request == Request { id, at, count: asked } and is_held_back(after.agreed, asked, before)
  } else {
    after.request is none and after.agreed == asked
  })
    and after.guarantee.guests == max(after.agreed.guests, before.guarantee.guests - available)
    and every other: Text {
      after.count_ids.has(other) == (other == id or before.count_ids.has(other))
    }
}

// While a request waits, each number is the lesser of what it asks for and what was binding.
spec fn is_held_back(agreed: HeadCount, asked: HeadCount, before: Function) -> Bool {
  agreed.guests == min(asked.guests, before.guarantee.guests)
    and every i, choice in agreed.choices {
      choice.guests == min(chosen(asked, i), chosen(before.agreed, i))
    }
}

// A count or an answer issues one revision if it changes the numbers, and otherwise none. That
// revision bears the entry's own time, and not, say, that of the request which it accepts.
pub spec fn is_dated(before: Function, after: Function, at: Moment) -> Bool {
  earlier = before.revisions.issued
  issued = after.revisions.issued
  after.latest == at
    and if after.numbers() == before.numbers() {
      issued == earlier
    } else {
      issued.size == earlier.size + 1 and earlier.is_prefix_of(issued) and issued.last()?.at == at
    }
}

pub spec fn can_acknowledge(state: Function, at: Moment, number: Int) -> Bool {
  state.revisions.issued.get(number - 1) is some(revision) and revision.at <= at
}

pub spec fn took_acknowledgment(
  before: Function,
  after: Function,
  department: Str,
  number: Int,
) -> Bool {
  after.revisions.issued == before.revisions.issued and every name: Text {
    seen = before.revisions.acknowledged_by(name)
    after.revisions.acknowledged_by(name)
      == if name == department { max(seen, number) } else { seen }
  }
}
