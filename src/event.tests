import ./samples { dinner_menu, dinner_time, hotel_terms }

fn wedding() -> Plan {
  functions: Map<Text, FunctionPlan> = Map.of_pairs([
    ("dinner", FunctionPlan { starts: dinner_time, menu: Set.of(dinner_menu) }),
    ("brunch", FunctionPlan { starts: dinner_time + 40h }),
  ])

  Plan { terms: hotel_terms, departments: Set.of(["kitchen", "billing"]), functions }
}

fn before_dinner(lead: Duration, name: Str, take action: Action) -> Entry {
  Entry { at: dinner_time - lead, function: name, action }
}

fn count_of(id: Str, guests: Guests) -> Action { :count(Count { id, guests }) }

fn replay_strictly(log: [Entry], as_of: Moment) -> List<Status> {
  replay(wedding(), log, as_of, (_, reason) => fail reason)
}

test "each function's cutoffs count back from its own start" {
  log = [
    before_dinner(400h, "dinner", count_of("a", 100)),
    before_dinner(24h, "dinner", count_of("b", 90)),
    before_dinner(400h, "brunch", count_of("a", 100)),
    before_dinner(24h, "brunch", count_of("b", 90)),
  ]

  expect replay_strictly(log, dinner_time).map(each => each.numbers.guarantee) == [100, 95]
}

test "a replay can look back to before a request was accepted" {
  log = [
    before_dinner(24h, "dinner", count_of("a", 50)),
    before_dinner(20h, "dinner", :accept("a")),
  ]
  waiting = replay_strictly(log, dinner_time - 21h)[0]
  expect waiting.numbers.guarantee == 0 and waiting.consent is :awaiting(_)
  accepted = replay_strictly(log, dinner_time - 20h)[0]
  expect accepted.numbers.guarantee == 50 and accepted.consent is :nothing_awaited
}

test "an unanswered request lapses when the function starts" {
  log = [before_dinner(24h, "dinner", count_of("a", 50))]
  expect replay_strictly(log, dinner_time)[0].consent is :awaiting(_)
  expect replay_strictly(log, dinner_time + 1ms)[0].consent is :lapsed(_)
}

test "an entry has to name a function and a department that are in the plan" {
  lunch = before_dinner(1h, "lunch", count_of("a", 1))
  expect replay_strictly([lunch], dinner_time) fails :unknown_function("lunch")
  spa = before_dinner(1h, "dinner", :acknowledge(Acknowledgment { department: "spa", revision: 1 }))
  expect replay_strictly([spa], dinner_time) fails :unknown_department("spa")
}

test "a backdated count is refused, whatever time is asked about" {
  log = [
    before_dinner(100h, "dinner", count_of("a", 100)),
    before_dinner(400h, "dinner", count_of("backdated", 10)),
  ]

  var refused = List<Size>()
  statuses = replay(wedding(), log, dinner_time - 200h, (index, _) => refused.push(index))
  expect refused == [1] and statuses[0].numbers.guarantee == 0
}
