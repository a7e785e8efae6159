// A plain version of the rules in SPEC.md, README.md and NOTES.md, for any plan. It reads the
// library's input types, and calls none of its functions.
import tzdata
import zone
import ./calendar { BusinessDays }
import ./event { Count, Entry, Plan }
import ./function { ConsentNeeded }
import ./local_time { ClockTime }
import ./refusal { Refusal }
import ./terms { Hours, Percent, Terms }

pub data Order { guests: Int, meals: List<(Text, Int)> }
pub data Version { at: Moment, guarantee: Int, order: Order }
pub data Waiting { id: Text, at: Moment, order: Order }

// One function of the plan.
pub data Model {
  plan: Plan,
  name: Text,
  taken: List<Entry> = [],
  versions: List<Version> = [],
  waiting: Waiting? = none,
}

// Returns every reason to refuse each entry, since no rule says which of several is given.
pub fn objections(plan: Plan, log: [Entry]) -> List<List<Refusal>> {
  var models = plan.functions.map((name, _) => Model { plan, name })
  var found = List<List<Refusal>>()
  for entry in log {
    if edit models.first_where(each => each.name == entry.function) is some(plain) {
      reasons = plain.objections_to(entry)
      if reasons.is_empty() { plain.apply(entry) }
      found.push(reasons)
    } else {
      found.push([:unknown_function(entry.function)])
    }
  }

  found
}

pub fn Model.starts(self) -> Moment { @plan.functions[@name].starts }
pub fn Model.guarantee(self) -> Int { @versions.last()?.guarantee else 0 }

pub fn Model.order(self) -> Order { @versions.last()?.order else @order_for(0, Map()) }

pub fn Model.prepare(self, guarantee: Int) -> Int {
  (guarantee * (10_000 + @terms().overset_percent.units) + 9999) / 10_000
}

// Adds up the period's falls afresh, where the library keeps a running allowance.
pub fn Model.available(self, at: Moment) -> Int {
  if at > @starts() { return 0 }
  passed = @cutoffs().filter(each => at > each.0)
  (opened, percent) = passed.max_by(each => each.0) else return @guarantee()

  var level = @versions.last_where(version => version.at <= opened)?.guarantee else 0
  var left = level * percent.units / 10_000
  for version in @versions.filter(each => each.at > opened) {
    if version.guarantee < level { left -= level - version.guarantee }
    level = version.guarantee
  }

  left
}

pub fn Model.next_cutoff(self, at: Moment) -> Moment? {
  @cutoffs().map(each => each.0).filter(deadline => at <= deadline < @starts()).min()
}

pub fn Model.consent_needed(self, at: Moment) -> ConsentNeeded? {
  deadline = @consent_deadline()
  if deadline < at <= @starts() { return :now }
  if at <= deadline < @starts() { :after(deadline) } else { none }
}

pub fn Model.unacknowledged(self, department: Str) -> List<Int> {
  List.filled_by(@versions.size, i => i + 1).filter(number => not @taken.any(entry => {
    entry.action is :acknowledge(seen) and seen.department == department and seen.revision >= number
  }))
}

// Takes an entry that there's no objection to.
pub fn Model.apply(edit self, entry: Entry) {
  match entry.action {
    :count(count) => {
      asked = @order_for(count.guests, @meals_of(count))
      is_late = entry.at > @consent_deadline()
      order = if is_late { @granted_without_consent(asked) } else { asked }
      @bind(entry.at, max(order.guests, @guarantee() - @available(entry.at)), order)
      @waiting = if order == asked {
        none
      } else {
        Waiting { id: count.id, at: entry.at, order: asked }
      }
    }
    :accept(_) => if @waiting.take() is some(request) {
      @bind(entry.at, max(request.order.guests, @guarantee()), request.order)
    }
    :accept_part(part) => if @waiting.take() is some(request) {
      @bind(entry.at, part.guests, Order { guests: part.guests, meals: request.order.meals })
    }
    :decline(_) => @waiting = none
    :acknowledge(_) => {}
  }

  @taken.push(entry)
}

// Where the library takes meals off from the top of the menu, this makes every cut that's asked
// for, and then gives back as many as fit from the bottom.
fn Model.granted_without_consent(self, asked: Order) -> Order {
  agreed = @order().meals
  var order = Order { guests: min(asked.guests, @guarantee()), meals: asked.meals }
  for i, meal in agreed { order.meals[i].1 = min(order.meals[i].1, meal.1) }
  if order == asked { return order }

  for i, meal in reverse agreed {
    room = order.guests - order.meals.sum(each => each.1)
    order.meals[i].1 = min(order.meals[i].1 + room, meal.1)
  }

  order
}

fn Model.objections_to(self, entry: Entry) -> List<Refusal> {
  var reasons = List<Refusal>()
  match entry.action {
    :count(count) => {
      if @taken.any(each => each.action is :count(earlier) and earlier.id == count.id) {
        reasons.push(:repeated_id(count.id))
      }

      meals = @meals_of(count)
      chosen = meals.values().sum()
      if chosen > count.guests {
        reasons.push(:more_choices_than_guests(chosen, count.guests))
      }

      for meal, _ in meals {
        if not @plan.functions[@name].menu.has(meal) { reasons.push(:unknown_meal(meal)) }
      }
    }
    :accept(id) | :decline(id) => if @waiting?.id != id { reasons.push(:not_awaiting(id)) }
    :accept_part(part) => if @waiting is some(request) and request.id == part.id {
      asked = request.order
      if part.guests <= @guarantee() { reasons.push(:part_too_small(@guarantee())) }
      if part.guests > asked.guests { reasons.push(:part_too_large(asked.guests)) }
      chosen = asked.meals.sum(meal => meal.1)
      if chosen > part.guests { reasons.push(:more_choices_than_guests(chosen, part.guests)) }
    } else {
      reasons.push(:not_awaiting(part.id))
    }
    :acknowledge(seen) => {
      if not @plan.departments.has(seen.department) {
        reasons.push(:unknown_department(seen.department))
      }

      issued = @versions.count(version => version.at <= entry.at)
      if not (1 <= seen.revision <= issued) {
        reasons.push(:not_issued(seen.revision))
      } else if seen.cook_for is some(given) {
        actual = @prepare(@versions[seen.revision - 1].guarantee)
        if given != actual { reasons.push(:wrong_cook_for(seen.revision, actual, given)) }
      }

      return reasons
    }
  }

  if entry.at > @starts() { reasons.push(:already_started) }
  times = @taken.filter(each => each.action is not :acknowledge(_)).map(each => each.at)
  if times.max() is some(latest) and latest > entry.at { reasons.push(:out_of_order(latest)) }
  reasons
}

fn Model.terms(self) -> Terms { @plan.functions[@name].terms else @plan.terms }

// Returns the time and the allowance of each cutoff that isn't ignored.
pub fn Model.cutoffs(self) -> List<(Moment, Percent)> {
  listed = @terms().cutoffs.map(each => {
    (@deadline(each.hours_before, each.business_days_before, each.by), each.allowance_percent)
  })

  var kept = List<(Moment, Percent)>()
  for i, cutoff in listed {
    if not listed[i + 1..].any(after => after.0 <= cutoff.0) { kept.push(cutoff) }
  }

  kept
}

pub fn Model.consent_deadline(self) -> Moment {
  given = @terms()
  @deadline(given.consent_hours_before, given.consent_business_days_before, given.consent_by)
}

fn Model.deadline(self, hours: Hours?, days: BusinessDays?, clock: ClockTime?) -> Moment {
  start = @plan.functions[@name].original_start else @starts()
  if hours is some(count) { return start - 1h * count }

  (some(calendar), some(count), some(by)) =
    (@plan.calendar, days, clock) else panic("the plan is valid")
  rules = tzdata.load(calendar.zone.name) else panic("the zone is known")
  weekend = calendar.weekend.map(weekday => weekday.name)
  var date = rules.to_local(start).date, counted = 0
  while counted < count {
    date = date.plus_days(-1) else panic("no test goes back that far")
    weekday = zone.format("%A", date.start_of_day()).lower_ascii()
    if not weekend.has(weekday) and not calendar.holidays.dates.has(date) { counted += 1 }
  }

  // The offset from before any clock change applies, unless the clocks show the time after it.
  in_utc = date.start_of_day() + 1h * by.hour + 1m * by.minute
  new_offset = rules.offset_at(in_utc + 48h).seconds
  at = in_utc - 1s * new_offset
  if rules.offset_at(at).seconds == new_offset { return at }
  in_utc - 1s * rules.offset_at(in_utc - 48h).seconds
}

fn Model.meals_of(self, count: Count) -> Map<Text, Int> {
  if count.meals is some(given) { return Map.of_pairs(given.map((meal, n) => (meal, Int(n)))) }
  Map.of_pairs(if @waiting is some(request) { request.order.meals } else { @order().meals })
}

fn Model.order_for(self, guests: Int, meals: Map<Text, Int>) -> Order {
  Order { guests, meals: @plan.functions[@name].menu.map(meal => (meal, meals.get(meal) else 0)) }
}

fn Model.bind(edit self, at: Moment, guarantee: Int, order: Order) {
  if guarantee != @guarantee() or order != @order() {
    @versions.push(Version { at, guarantee, order })
  }
}
