// Random plans and logs. Their times are nearly all multiples of 12 hours from a function's start,
// or else on one of its deadlines, so that they often tie.
import random { Rng }
import time
import ./calendar { Calendar, Holidays, Weekday }
import ./event { Acknowledgment, Action, Count, Entry, FunctionPlan, Part, Plan }
import ./local_time { ClockTime }
import ./model { Model }
import ./refusal { Refusal }
import ./samples { dinner_time, moment, zone_named }
import ./terms { Cutoff, Guests, Percent, Terms }

const falling_percents: List<Percent> = [100, 50, 33.33, 10, 5, 2.5, 0.01, 0]

const clock_times: List<ClockTime> = [
  ClockTime { hour: 0 },
  ClockTime { hour: 1, minute: 30 },
  ClockTime { hour: 2, minute: 15 },
  ClockTime { hour: 12 },
  ClockTime { hour: 23, minute: 59 },
]

// Each is a zone, and a local midnight just after its clocks changed.
const venues: List<(Text, Text)> = [
  ("America/New_York", "2027-03-15T00:00:00-04:00"),
  ("America/New_York", "2027-11-08T00:00:00-05:00"),
  ("America/Nuuk", "2027-03-28T00:00:00-01:00"),
  ("Australia/Lord_Howe", "2027-04-05T00:00:00+10:30"),
  ("Pacific/Apia", "2011-12-31T00:00:00+14:00"),
]

pub fn plan(edit rng: Rng, has_calendar: Bool) -> Plan {
  (zone, midnight) = venues[rng.below(venues.size)]
  opens = if has_calendar { moment(midnight) } else { dinner_time }
  calendar = if has_calendar { random_calendar(edit rng, zone, opens) } else { none }

  var functions = Map<Text, FunctionPlan>()
  for name in some_of(edit rng, ["dinner", "brunch", "tea"]) {
    functions[name] = random_function(edit rng, opens, has_calendar)
  }

  departments = some_of(edit rng, ["kitchen", "service", "billing"])
  Plan { calendar, terms: random_terms(edit rng, has_calendar), departments, functions }
}

// Half of them have been moved, by up to five days either way, and give their original start.
fn random_function(edit rng: Rng, opens: Moment, has_calendar: Bool) -> FunctionPlan {
  menu = some_of(edit rng, ["beef", "fish", "vegan", "Beef"])
  own_terms = if rng.below(3) == 0 { random_terms(edit rng, has_calendar) } else { none }
  booked = FunctionPlan { starts: opens + 12h * rng.below(8), menu, terms: own_terms }
  if rng.below(2) == 0 { return booked }

  starts = booked.starts + 12h * (rng.below(21) - 10)
  FunctionPlan { ..booked, starts, original_start: booked.starts }
}

// Shuffles the functions' entries together, with a few for one that isn't in the plan.
pub fn log(edit rng: Rng, planned: Plan) -> List<Entry> {
  var entries = entries_for(edit rng, planned, "gala", FunctionPlan { starts: dinner_time })
  entries.truncate(2)
  for name, each in planned.functions {
    var position = 0
    for entry in entries_for(edit rng, planned, name, each) {
      position = min(position + rng.below(4), entries.size)
      entries.insert(position, entry)
      position += 1
    }
  }

  with_cook_for(edit rng, planned, entries)
}

// Has most acknowledgments give a number to cook for: their revision's, one that's near it, its
// guarantee, or the latest revision's. Those are only known once the model has run the log.
fn with_cook_for(edit rng: Rng, planned: Plan, take entries: List<Entry>) -> List<Entry> {
  objections = model.objections(planned, entries)
  for name, _ in planned.functions {
    var plain = Model { plan: planned, name }
    for i, edit entry in entries {
      if entry.function != name { continue }
      if objections[i].is_empty() { plain.apply(entry) }
      if edit entry.action is :acknowledge(seen) {
        guarantee = plain.versions.get(seen.revision - 1)?.guarantee else 0
        seen.cook_for = match rng.below(6) {
          0 => none
          1 => max(plain.prepare(guarantee) + rng.below(3) - 1, 0)
          2 => guarantee
          3 => plain.prepare(plain.guarantee())
          else => plain.prepare(guarantee)
        }
      }
    }
  }

  entries
}

fn random_calendar(edit rng: Rng, zone: Str, around: Moment) -> Calendar {
  weekend = List.filled_by(rng.below(4), _ => Weekday.all[rng.below(7)])
  holidays = List.filled_by(rng.below(5), _ => time.date(around - 24h * rng.below(10)))
  Calendar { zone: zone_named(zone), weekend, holidays: Holidays(holidays) }
}

fn random_terms(edit rng: Rng, has_calendar: Bool) -> Terms {
  var cutoffs = List<Cutoff>(), hours_before = 12 * rng.below(32), strictness = rng.below(4)
  var days = 1 + rng.below(8), clock = rng.below(clock_times.size)
  while hours_before >= 0 and strictness < falling_percents.size and rng.below(8) > 0 {
    allowance_percent = falling_percents[strictness]
    if has_calendar and days >= 1 and rng.below(2) == 0 {
      cutoffs.push(Cutoff { business_days_before: days, by: clock_times[clock], allowance_percent })
      clock += 1 + rng.below(10)
      days -= clock / clock_times.size
      clock %= clock_times.size
    } else {
      cutoffs.push(Cutoff { hours_before, allowance_percent })
      hours_before -= 12 * (1 + rng.below(10))
    }

    strictness += rng.below(4)
  }

  consent_hours_before = [0, 24, 72, 168, 360][rng.below(5)]
  overset_percent = falling_percents[rng.below(falling_percents.size)]
  if not has_calendar or rng.below(2) == 0 {
    return Terms { cutoffs, consent_hours_before, overset_percent }
  }

  consent_by = clock_times[rng.below(clock_times.size)]
  Terms { cutoffs, consent_business_days_before: 1 + rng.below(5), consent_by, overset_percent }
}

// Walks through every period and past the start. Some times go backward, and ids and revision
// numbers are often wrong.
fn entries_for(edit rng: Rng, planned: Plan, name: Str, target: FunctionPlan) -> List<Entry> {
  size = [4, 100, 5000, 1_000_000_000][rng.below(4)]
  departments = planned.departments.keys() + ["spa"]
  deadlines = deadlines_of(planned, name)
  var entries = List<Entry>(), hours = 384, id = 0, asked = Count { id: "0", guests: 0 }
  while hours >= -24 {
    hours -= 12 * [-1, 0, 0, 0, 0, 1, 1, 2][rng.below(8)]
    var at = target.starts - 1h * hours
    if deadlines.first_where(each => at <= each < at + 12h) is some(deadline) { at = deadline }
    at += 1us * (rng.below(10) / 9)
    action: Action = match rng.below(4) {
      0 | 1 => {
        id += min(rng.below(10), 1)
        asked = random_count(edit rng, "{id}", target.menu, size)
        :count(asked)
      }
      2 => {
        answered = "{id - rng.below(4) / 3}"
        if rng.below(2) == 0 {
          // This comes before the usual answer, which can still be taken if the part is refused.
          part = random_part(edit rng, answered, asked)
          entries.push(Entry { at, function: name, action: :accept_part(part) })
        }

        if rng.below(3) > 0 { :accept(answered) } else { :decline(answered) }
      }
      else => {
        at += 12h * [-4, 0, 0, 4][rng.below(4)]  // These are taken out of order.
        department = departments[rng.below(departments.size)]
        :acknowledge(Acknowledgment { department, revision: rng.below(id + 2) })
      }
    }

    entries.push(Entry { at, function: name, action })
  }

  entries
}

fn deadlines_of(planned: Plan, name: Str) -> List<Moment> {
  if not planned.functions.has(name) { return [] }
  plain = Model { plan: planned, name }
  plain.cutoffs().map(cutoff => cutoff.0) + [plain.consent_deadline()]
}

// Most counts are near `size`, so that several falls share an allowance, and some are far from it.
fn random_count(edit rng: Rng, id: Str, menu: Set<Text>, size: Int) -> Count {
  guests = if rng.below(6) > 0 { size * (90 + rng.below(25)) / 100 } else { rng.below(size * 4) }
  if rng.below(5) == 0 { return Count { id, guests } }

  // Sometimes nearly every guest chooses, so that the choices can outnumber a part.
  choosing = if rng.below(3) == 0 {
    max(guests - 2 * menu.size, 0)
  } else {
    min(guests, size * 9 / 10)
  }

  var meals = Map<Text, Guests>()
  for meal in menu.keys().reversed() {
    if rng.below(10) > 0 { meals[meal] = choosing / menu.size + rng.below(3) }
  }

  if rng.below(30) == 0 { meals["soup"] = rng.below(2) }
  Count { id, guests, meals }
}

// Many parts are at a limit or just past it: the guests that were asked for, or their meal choices.
fn random_part(edit rng: Rng, id: Str, asked: Count) -> Part {
  chosen = asked.meals.map(meals => meals.values().sum()) else 0
  guests = match rng.below(4) {
    0 => asked.guests + rng.below(2)
    1 | 2 => max(chosen - rng.below(2), 0)
    else => asked.guests - rng.below(asked.guests / 8 + 1)
  }

  Part { id, guests }
}

// Returns most of the names, in any order.
fn some_of(edit rng: Rng, take names: List<Text>) -> Set<Text> {
  rng.shuffle(edit names)
  Set.of(names.first_items(rng.below(names.size * 2)))
}

// An action, and the model's reasons to refuse it.
data Verdict { action: Action, reasons: List<Refusal> }

fn verdicts_in(log_count: Int, has_calendar: Bool = false) -> List<Verdict> {
  var rng = random.new(1), verdicts = List<Verdict>()
  for _ in 0..log_count {
    planned = plan(edit rng, has_calendar)
    entries = log(edit rng, planned)
    for i, reasons in model.objections(planned, entries) {
      verdicts.push(Verdict { action: entries[i].action, reasons })
    }
  }

  verdicts
}

// If nearly every entry were refused, agreeing with the model would show very little.
test "random logs have plenty of each action that's taken" {
  verdicts = verdicts_in(40, has_calendar: each(false, true))
  taken = verdicts.filter(verdict => verdict.reasons.is_empty()).map(verdict => verdict.action)
  expect taken.count(action => action is :count(_)) >= 400
  expect taken.count(action => action is :count(count) and count.meals is none) >= 50
  expect taken.count(action => action is :accept(_)) >= 20
  expect taken.count(action => action is :decline(_)) >= 10
  expect taken.count(action => action is :acknowledge(_)) >= 100
}

test "random logs have parts that are taken, and parts that are refused for their number" {
  parts = verdicts_in(100).filter(verdict => verdict.action is :accept_part(_))
  expect parts.count(verdict => verdict.reasons.is_empty()) >= 30
  expect parts.count(verdict => verdict.reasons is [:part_too_small(_)]) >= 10
  expect parts.count(verdict => verdict.reasons is [:part_too_large(_)]) >= 10
  expect parts.count(verdict => verdict.reasons is [:more_choices_than_guests(..)]) >= 5
}

test "random logs have numbers to cook for that are right, and ones that are wrong" {
  numbered = verdicts_in(40)
    .filter(verdict => verdict.action is :acknowledge(seen) and seen.cook_for is not none)
  expect numbered.count(verdict => verdict.reasons.is_empty()) >= 50
  expect numbered.count(verdict => verdict.reasons is [:wrong_cook_for(..)]) >= 20
}
