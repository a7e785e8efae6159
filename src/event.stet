// Replays the log of an event that has several functions.
import json { Json }
import ./calendar { Calendar }
import ./function { Function }
import ./harms
import ./refusal { Refusal }
import ./rules
import ./schedule { Schedule, Timing }
import ./status { Status }
import ./terms { Guests, MealCount, Terms }

part proofs/event

pub data Plan {
  calendar: Calendar? = none,
  terms: Terms,
  departments: Set<Text>,
  functions: Map<Text, FunctionPlan>,
}
  where calendar is not none or not needs_calendar(terms, functions),
    "must have a calendar, since some of its terms count business days"

pub data FunctionPlan {
  starts: Moment,
  original_start: Moment? = none,  // If it has been moved, its deadlines count back from this.
  menu: Set<Text> = Set(),
  terms: Terms? = none,  // These replace the plan's altogether.
}

fn needs_calendar(usual: Terms, functions: Map<Text, FunctionPlan>) -> Bool {
  usual.needs_calendar()
    or any _, planned in functions { planned.terms is some(own) and own.needs_calendar() }
}

pub data Entry { at: Moment, function: Text, action: Action }

pub type Action =
  | count(Count)
  | accept(count_id: Text)
  | accept_part(Part)
  | decline(count_id: Text)
  | acknowledge(Acknowledgment)

// The client's whole count, and not a difference from their last one. If it leaves out the meals,
// it repeats their choices.
pub data Count { id: Text, guests: Guests, meals: Map<Text, Guests>? = none }

// A null could mean either to keep the choices or to clear them, so it's refused.
pub Count is Json { null_is_none = false }

// The part of a request that the kitchen accepts. `guests` is the new total, not the number added.
pub data Part { id: Text, guests: Guests }

// `cook_for` is the number that the department saw, which has to be the revision's `prepare`.
pub data Acknowledgment { department: Text, revision: Int, cook_for: MealCount? = none }

type Event { departments: Set<Text>, functions: Map<Text, Function> }

pub data Outcome {
  statuses: List<Status>,       // In the plan's order.
  refused: Map<Size, Refusal>,  // By the entry's index, in the log's order.
}

// Returns how each function stood at `as_of`, and the entries that were left out as refused.
pub fn replay(plan: Plan, log: [Entry], as_of: Moment) -> Outcome {
  spec start = Event(plan)

  claim never panics
  claim result.statuses.map(each => each.name) == plan.functions.keys()
  claim every each in result.statuses {
    start.after_log_until(log, as_of).functions.get(each.name) is some(state)
      and each.describes(state, plan.departments.keys(), as_of)
  }

  claim every each in result.statuses {
    harms.is_harmless(each, start.functions[each.name].schedule, log, as_of)
  }

  // It lists every entry that's left out, and no other.
  claim every index: Size { result.refused.has(index) == start.refuses(log, index) }

  // The whole log decides what's refused, so that an entry's fate doesn't depend on `as_of`.
  var whole = Event(plan), so_far = copy whole, refused = Map<Size, Refusal>()
  for index, entry in log {
    invariant whole.follows(plan), so_far.follows(plan)
    invariant so_far.is_view_of(whole, as_of)
    invariant identical(whole, start.after_log(log[..index]))
    invariant identical(so_far, start.after_log_until(log[..index], as_of))
    invariant every done: Size {
      refused.has(done) == (done < index and start.refuses(log, done))
    }

    spec whole_before = whole
    spec so_far_before = so_far
    whole.record(entry) catch reason {
      refused[index] = reason
      continue
    }

    if entry.at <= as_of {
      proof view_can_take(
        so_far.functions[entry.function],
        whole_before.functions[entry.function],
        as_of,
        entry,
      )
      so_far.record(entry) catch _ { panic("a recorded entry never depends on a later-dated one") }
    }

    proof view_is_kept(
      so_far_before.functions[entry.function],
      whole_before.functions[entry.function],
      so_far.functions[entry.function],
      whole.functions[entry.function],
      as_of,
      entry,
    )
  }

  statuses =
    so_far.functions.map((name, each) => Status(name, each, plan.departments.keys(), as_of))
  prove every each in statuses {
    harms.is_harmless(each, start.functions[each.name].schedule, log, as_of)
  } by {
    log_explains(start, each.name, log, log.size, as_of)
    status_is_harmless(each, so_far.functions[each.name], plan.departments.keys(), log, as_of)
  }

  Outcome { statuses, refused }
}

spec fn Event.follows(self, plan: Plan) -> Bool {
  @departments == plan.departments
    and @functions.keys() == plan.functions.keys()
    and every name, state in @functions { is_as_planned(name, state, plan) }
}

spec fn is_as_planned(name: Str, state: Function, plan: Plan) -> Bool {
  plan.functions.get(name) is some(planned)
    and state.starts == planned.starts
    and state.menu == planned.menu.keys()
    and state.terms == (planned.terms else plan.terms)
    and state.schedule == Schedule(planned.terms else plan.terms, Timing {
      starts: planned.starts,
      original_start: planned.original_start else planned.starts,
      calendar: plan.calendar,
    })
}

fn Event.new(plan: Plan) -> Event {
  claim result.follows(plan)
  claim every _, state in result.functions { rules.is_blank(state) }

  var functions = Map<Text, Function>()
  for name, planned in plan.functions {
    invariant every done, state in functions { is_as_planned(done, state, plan) }

    functions[name] = Function(
      planned.starts,
      planned.menu,
      planned.terms else plan.terms,
      plan.calendar,
      original_start: planned.original_start,
    )
  }

  Event { departments: plan.departments, functions }
}

fn Event.record(edit self, entry: Entry) {
  claim if fails { identical(self, old self) }
  claim succeeds == (old self).can_take(entry)
  claim if succeeds {
    rules.took((old @functions)[entry.function], @functions[entry.function], entry)
  }

  claim identical(@departments, old @departments) and @functions.keys() == (old @functions).keys()
  claim every other: Text {
    other == entry.function or identical(@functions.get(other), (old @functions).get(other))
  }

  edit target = @functions.get(entry.function) else fail Refusal.unknown_function(entry.function)
  match entry.action {
    :count(count) => target.submit(entry.at, count.id, count.guests, count.meals)
    :accept(id) => target.accept(entry.at, id)
    :accept_part(Part { id, guests }) => target.accept_part(entry.at, id, guests)
    :decline(id) => target.decline(entry.at, id)
    :acknowledge(Acknowledgment { department, revision, cook_for }) => {
      if not @departments.has(department) { fail Refusal.unknown_department(department) }
      target.acknowledge(entry.at, department, revision, cook_for)
    }
  }
}

spec fn Event.can_take(self, entry: Entry) -> Bool {
  if entry.action is :acknowledge(seen) and not @departments.has(seen.department) { return false }
  @functions.get(entry.function) is some(state) and rules.can_take(state, entry)
}

// This is `record` in a form that claims can call. It returns none if the entry is refused.
fn Event.after(self, entry: Entry) -> Event? {
  var next = self
  next.record(entry) catch _ { return none }
  next
}

spec fn Event.after_log(self, log: [Entry]) -> Event {
  entry = log.last() else return self
  before = @after_log(log[..log.size - 1])
  before.after(entry) else before
}

pub spec fn is_refused(plan: Plan, log: [Entry], index: Int) -> Bool {
  Event(plan).refuses(log, index)
}

spec fn Event.refuses(self, log: [Entry], index: Int) -> Bool {
  log.get(index) is some(entry) and not @after_log(log[..index]).can_take(entry)
}

// This records just the entries that are dated by `as_of`, and that the whole log doesn't refuse.
spec fn Event.after_log_until(self, log: [Entry], as_of: Moment) -> Event {
  entry = log.last() else return self
  earlier = log[..log.size - 1]
  before = @after_log_until(earlier, as_of)
  if entry.at > as_of or not @after_log(earlier).can_take(entry) { return before }
  before.after(entry) else before
}
