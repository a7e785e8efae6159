// A plain version of the rules in SPEC.md and NOTES.md, for one function under the sample terms.
// It calls nothing of the library's. Its times are whole hours before the function starts.

pub data Order { guests: Int = 0, beef: Int = 0, fish: Int = 0 }
pub data Version { hours: Int, guarantee: Int, order: Order }

pub data Model {
  versions: List<Version> = [],
  waiting: (Int, Order)? = none,
  count_ids: List<Int> = [],
  entry_hours: List<Int> = [],
  acknowledgments: List<(Text, Int)> = [],
}

pub fn Model.guarantee(self) -> Int { @versions.last()?.guarantee else 0 }
pub fn Model.order(self) -> Order { @versions.last()?.order else Order {} }
pub fn Model.prepare(self) -> Int { (@guarantee() * 103 + 99) / 100 }

// Adds up the period's falls afresh, where the library keeps a running allowance.
pub fn Model.available(self, hours: Int) -> Int {
  if hours >= 336 { return @guarantee() }
  if hours < 48 { return 0 }
  (cutoff, percent) = if hours >= 168 { (336, 10) } else { (168, 5) }

  var level = @versions.last_where(version => version.hours >= cutoff)?.guarantee else 0
  var left = level * percent / 100
  for version in @versions.filter(each => each.hours < cutoff) {
    if version.guarantee < level { left -= level - version.guarantee }
    level = version.guarantee
  }

  left
}

pub fn Model.unacknowledged(self, department: Str) -> List<Int> {
  List.filled_by(@versions.size, i => i + 1).filter(number => {
    not @acknowledgments.any(((who, seen)) => who == department and seen >= number)
  })
}

// This and the next two return false for an entry that's refused.
pub fn Model.count(edit self, hours: Int, id: Int, asked: Order) -> Bool {
  if not @is_in_time(hours) or @count_ids.has(id) { return false }
  if asked.beef + asked.fish > asked.guests { return false }

  var order = asked
  if hours < 72 {
    if order.guests > @guarantee() { order.guests = @guarantee() }
    if order.beef > @order().beef { order.beef = @order().beef }
    if order.fish > @order().fish { order.fish = @order().fish }
  }

  @bind(hours, max(order.guests, @guarantee() - @available(hours)), order)
  @waiting = if order == asked { none } else { (id, asked) }
  @count_ids.push(id)
  @entry_hours.push(hours)
  true
}

pub fn Model.answer(edit self, hours: Int, id: Int, is_yes: Bool) -> Bool {
  (waiting_id, order) = @waiting else return false
  if waiting_id != id or not @is_in_time(hours) { return false }
  if is_yes { @bind(hours, max(order.guests, @guarantee()), order) }
  @waiting = none
  @entry_hours.push(hours)
  true
}

pub fn Model.acknowledge(edit self, hours: Int, department: Str, number: Int) -> Bool {
  version = @versions.get(number - 1) else return false
  if hours > version.hours { return false }
  @acknowledgments.push((department, number))
  true
}

fn Model.is_in_time(self, hours: Int) -> Bool {
  hours >= 0 and @entry_hours.all(earlier => earlier >= hours)
}

fn Model.bind(edit self, hours: Int, guarantee: Int, order: Order) {
  if guarantee != @guarantee() or order != @order() {
    @versions.push(Version { hours, guarantee, order })
  }
}
