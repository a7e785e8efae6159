import banquet
import random
import ./head_count { Choice }
import ./model { Model, Order, Waiting }
import ./numbers { Numbers }
import ./random_events
import ./samples { dinner_menu, dinner_time, hotel_terms, meals }

fn wedding() -> Plan {
  functions: Map<Text, FunctionPlan> = Map.of_pairs([
    ("dinner", FunctionPlan { starts: dinner_time, menu: Set.of(dinner_menu) }),
    ("brunch", FunctionPlan { starts: dinner_time + 40h }),
  ])

  Plan { terms: hotel_terms, departments: Set.of(["kitchen", "billing"]), functions }
}

fn before_dinner(lead: Duration, name: Str, take action: Action) -> Entry {
  Entry { at: dinner_time - lead, function: name, action }
}

fn count_of(id: Str, guests: Guests) -> Action { :count(Count { id, guests }) }

fn replay_strictly(log: [Entry], as_of: Moment) -> List<Status> {
  banquet.replay(wedding(), log, as_of, (_, reason) => fail reason)
}

test "each function's cutoffs count back from its own start" {
  log = [
    before_dinner(400h, "dinner", count_of("a", 100)),
    before_dinner(24h, "dinner", count_of("b", 90)),
    before_dinner(400h, "brunch", count_of("a", 100)),
    before_dinner(24h, "brunch", count_of("b", 90)),
  ]

  expect replay_strictly(log, dinner_time).map(each => each.numbers.guarantee) == [100, 95]
}

test "a replay can look back to before a request was accepted" {
  log = [
    before_dinner(24h, "dinner", count_of("a", 50)),
    before_dinner(20h, "dinner", :accept("a")),
  ]
  waiting = replay_strictly(log, dinner_time - 21h)[0]
  expect waiting.numbers.guarantee == 0 and waiting.consent is :awaiting(_)
  accepted = replay_strictly(log, dinner_time - 20h)[0]
  expect accepted.numbers.guarantee == 50 and accepted.consent is :nothing_awaited
}

test "a replay takes a part at its own time, and nothing of that request lapses" {
  log = [
    before_dinner(24h, "dinner", count_of("a", 50)),
    before_dinner(20h, "dinner", :accept_part(banquet.Part { id: "a", guests: 30 })),
  ]
  waiting = replay_strictly(log, dinner_time - 21h)[0]
  expect waiting.numbers.guarantee == 0 and waiting.consent is :awaiting(_)
  accepted = replay_strictly(log, dinner_time + each(-20h, 1h))[0]
  expect accepted.numbers.guarantee == 30 and accepted.consent is :nothing_awaited
}

test "an unanswered request lapses when the function starts" {
  log = [before_dinner(24h, "dinner", count_of("a", 50))]
  expect replay_strictly(log, dinner_time)[0].consent is :awaiting(_)
  expect replay_strictly(log, dinner_time + 1ms)[0].consent is :lapsed(_)
}

test "an entry has to name a function and a department that are in the plan" {
  lunch = before_dinner(1h, "lunch", count_of("a", 1))
  expect replay_strictly([lunch], dinner_time) fails :unknown_function("lunch")
  spa = before_dinner(1h, "dinner", :acknowledge(Acknowledgment { department: "spa", revision: 1 }))
  expect replay_strictly([spa], dinner_time) fails :unknown_department("spa")
}

test "a backdated count is refused, whatever time is asked about" {
  log = [
    before_dinner(100h, "dinner", count_of("a", 100)),
    before_dinner(400h, "dinner", count_of("backdated", 10)),
  ]

  var refused = List<Size>()
  statuses = banquet.replay(wedding(), log, dinner_time - 200h, (index, _) => refused.push(index))
  expect refused == [1] and statuses[0].numbers.guarantee == 0
}

test "a caller that fails at a refusal hears of no later one" {
  log = [
    before_dinner(400h, "dinner", count_of("a", 100)),
    before_dinner(300h, "dinner", count_of("a", 90)),
    before_dinner(200h, "lunch", count_of("b", 90)),
  ]

  var heard = List<Size>()
  expect banquet.replay(wedding(), log, dinner_time, (index, reason) => {
    heard.push(index)
    fail reason
  }) fails :repeated_id("a")

  expect heard == [1]
}

fn order_of(guests: Guests, choices: [Choice]) -> Order {
  Order { guests, meals: choices.map(choice => (choice.meal, Int(choice.guests))) }
}

fn expect_numbers(actual: Numbers, plain: Model, guarantee: Int, order: Order) {
  expect order_of(actual.expected, actual.choices) == order
  expect actual.guarantee == guarantee
  expect actual.prepare == plain.prepare(guarantee)
  expect actual.unassigned == plain.prepare(guarantee) - order.meals.sum(meal => meal.1)
}

fn expect_status(actual: Status, plain: Model, as_of: Moment) {
  expect actual.starts == plain.starts()
  expect_numbers(actual.numbers, plain, plain.guarantee(), plain.order())
  expect actual.reduction_available == plain.available(as_of)
  expect actual.consent_needed == plain.consent_needed(as_of)
  expect actual.next_cutoff?.at == plain.next_cutoff(as_of)
  if actual.next_cutoff is some(next) {
    expect next.reduction_available == plain.available(next.at + 1us)
  }

  expect actual.revisions.map(each => each.at) == plain.versions.map(each => each.at)
  for i, version in plain.versions {
    expect_numbers(actual.revisions[i].numbers, plain, version.guarantee, version.order)
  }

  expect actual.unacknowledged.map(each => (each.department, each.revision_numbers))
    == plain.plan.departments.map(name => (name, plain.unacknowledged(name)))

  match actual.consent {
    :nothing_awaited => expect plain.waiting is none
    :awaiting(request) | :lapsed(request) => {
      expect (actual.consent is :lapsed(_)) == (as_of > plain.starts())
      order = order_of(request.count.guests, request.count.choices)
      expect plain.waiting == Waiting { id: request.id, at: request.at, order }
    }
  }
}

fn expect_agreement(plan: Plan, log: [Entry], times: [Moment]) {
  objections = model.objections(plan, log)
  expected_refusals = List.filled_by(log.size, i => i).filter(i => not objections[i].is_empty())
  for as_of in times {
    var refusals = List<Int>()
    statuses = banquet.replay(plan, log, as_of, (index, reason) => {
      expect objections[index].has(reason)
      refusals.push(index)
    })

    expect refusals == expected_refusals
    expect statuses.map(each => each.name) == plan.functions.keys()
    for actual in statuses {
      var plain = Model { plan, name: actual.name }
      for i, entry in log {
        if entry.function == actual.name and entry.at <= as_of and objections[i].is_empty() {
          plain.apply(entry)
        }
      }

      expect_status(actual, plain, as_of)
    }
  }
}

test "a replay agrees with the plain model in every period" (seed: u32) {
  var rng = random.new(seed)
  hours = [400, 336, 335, 240, 168, 167, 72, 60, 48, 24, 0, -100]
  log = random_events.log(edit rng, wedding())
  expect_agreement(wedding(), log, hours.map(lead => dinner_time - 1h * lead))
}

test "a replay agrees with the plain model for any calendar, terms, functions and menus" (
  seed: u32,
) {
  var rng = random.new(seed)
  has_calendar = each(false, true)
  for _ in 0..4 {
    plan = random_events.plan(edit rng, has_calendar)
    log = random_events.log(edit rng, plan)
    var times: List<Moment> = [dinner_time + 900_000h]
    for offset in [-1us, 0us, 0us, 1us] { times.push(log[rng.below(log.size)].at + offset) }
    expect_agreement(plan, log, times)
  }
}

test "a replay agrees with the plain model on an empty log" {
  expect_agreement(wedding(), [], [dinner_time])
}
