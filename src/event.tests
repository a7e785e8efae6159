import random
import ./model { Model, Order }
import ./samples { dinner_menu, dinner_time, hotel_terms, meals }

fn wedding() -> Plan {
  functions: Map<Text, FunctionPlan> = Map.of_pairs([
    ("dinner", FunctionPlan { starts: dinner_time, menu: Set.of(dinner_menu) }),
    ("brunch", FunctionPlan { starts: dinner_time + 40h }),
  ])

  Plan { terms: hotel_terms, departments: Set.of(["kitchen", "billing"]), functions }
}

fn before_dinner(lead: Duration, name: Str, take action: Action) -> Entry {
  Entry { at: dinner_time - lead, function: name, action }
}

fn count_of(id: Str, guests: Guests) -> Action { :count(Count { id, guests }) }

fn replay_strictly(log: [Entry], as_of: Moment) -> List<Status> {
  replay(wedding(), log, as_of, (_, reason) => fail reason)
}

test "each function's cutoffs count back from its own start" {
  log = [
    before_dinner(400h, "dinner", count_of("a", 100)),
    before_dinner(24h, "dinner", count_of("b", 90)),
    before_dinner(400h, "brunch", count_of("a", 100)),
    before_dinner(24h, "brunch", count_of("b", 90)),
  ]

  expect replay_strictly(log, dinner_time).map(each => each.numbers.guarantee) == [100, 95]
}

test "a replay can look back to before a request was accepted" {
  log = [
    before_dinner(24h, "dinner", count_of("a", 50)),
    before_dinner(20h, "dinner", :accept("a")),
  ]
  waiting = replay_strictly(log, dinner_time - 21h)[0]
  expect waiting.numbers.guarantee == 0 and waiting.consent is :awaiting(_)
  accepted = replay_strictly(log, dinner_time - 20h)[0]
  expect accepted.numbers.guarantee == 50 and accepted.consent is :nothing_awaited
}

test "an unanswered request lapses when the function starts" {
  log = [before_dinner(24h, "dinner", count_of("a", 50))]
  expect replay_strictly(log, dinner_time)[0].consent is :awaiting(_)
  expect replay_strictly(log, dinner_time + 1ms)[0].consent is :lapsed(_)
}

test "an entry has to name a function and a department that are in the plan" {
  lunch = before_dinner(1h, "lunch", count_of("a", 1))
  expect replay_strictly([lunch], dinner_time) fails :unknown_function("lunch")
  spa = before_dinner(1h, "dinner", :acknowledge(Acknowledgment { department: "spa", revision: 1 }))
  expect replay_strictly([spa], dinner_time) fails :unknown_department("spa")
}

test "a backdated count is refused, whatever time is asked about" {
  log = [
    before_dinner(100h, "dinner", count_of("a", 100)),
    before_dinner(400h, "dinner", count_of("backdated", 10)),
  ]

  var refused = List<Size>()
  statuses = replay(wedding(), log, dinner_time - 200h, (index, _) => refused.push(index))
  expect refused == [1] and statuses[0].numbers.guarantee == 0
}

// One entry for the dinner, in a form that suits both the library and the model.
data Step { hours: Int, move: Move }
type Move = count(id: Int, Order) | answer(id: Int, is_yes: Bool) | acknowledge(Text, number: Int)

// Walks through every period and past the start. Times are multiples of 12 hours, so that they
// often tie or fall on a cutoff, and some go backward. Ids and revision numbers are often wrong.
fn random_steps(edit rng: random.Rng) -> List<Step> {
  var steps = List<Step>(), hours = 384, id = 0
  while hours >= -24 {
    hours -= 12 * [-1, 0, 0, 0, 0, 1, 1, 2][rng.below(8)]
    move: Move = match rng.below(4) {
      0 | 1 => {
        id += min(rng.below(10), 1)
        :count(id, Order {
          guests: 90 + rng.below(25),
          beef: 48 + rng.below(3),
          fish: 42 + rng.below(3),
        })
      }
      2 => :answer(id - rng.below(4) / 3, rng.below(3) > 0)
      else => :acknowledge(["kitchen", "billing"][rng.below(2)], rng.below(id + 2))
    }

    steps.push(Step { hours, move })
  }

  steps
}

fn Step.entry(self) -> Entry {
  before_dinner(1h * @hours, "dinner", match @move {
    :count(id, order) =>
      :count(Count { id: "{id}", guests: order.guests, meals: meals(order.beef, order.fish) })
    :answer(id, is_yes) => if is_yes { :accept("{id}") } else { :decline("{id}") }
    :acknowledge(department, revision) => :acknowledge(Acknowledgment { department, revision })
  })
}

fn Step.apply(self, edit plain: Model) -> Bool {
  match @move {
    :count(id, order) => plain.count(@hours, id, order)
    :answer(id, is_yes) => plain.answer(@hours, id, is_yes)
    :acknowledge(department, number) => plain.acknowledge(@hours, department, number)
  }
}

fn expect_agreement(actual: Status, plain: Model, hours: Int) {
  order = plain.order()
  expect actual.numbers.expected == order.guests
  expect actual.numbers.guarantee == plain.guarantee()
  expect actual.numbers.prepare == plain.prepare()
  expect actual.numbers.choices.map(choice => Int(choice.guests)) == [order.beef, order.fish]
  expect actual.numbers.unassigned == plain.prepare() - order.beef - order.fish
  expect actual.reduction_available == plain.available(hours)
  expect actual.revisions.map(each => (each.at, Int(each.numbers.guarantee)))
    == plain.versions.map(each => (dinner_time - 1h * each.hours, each.guarantee))
  expect actual.unacknowledged.map(each => each.revision_numbers)
    == [plain.unacknowledged("kitchen"), plain.unacknowledged("billing")]

  match actual.consent {
    :nothing_awaited => expect plain.waiting is none
    :awaiting(request) | :lapsed(request) => {
      expect (actual.consent is :lapsed(_)) == (hours < 0)
      expect plain.waiting is some((id, asked))
        and request.id == "{id}"
        and request.count.guests == asked.guests
        and request.count.choices.map(choice => Int(choice.guests)) == [asked.beef, asked.fish]
    }
  }
}

test "a replay agrees with the plain model in every period" (seed: u32) {
  var rng = random.new(seed)
  steps = random_steps(edit rng)
  log = steps.map(step => step.entry())

  var whole = Model {}, recorded = List<Step>(), expected_refusals = List<Size>()
  for index, step in steps {
    if step.apply(edit whole) { recorded.push(step) } else { expected_refusals.push(index) }
  }

  for hours in [400, 336, 335, 240, 168, 167, 72, 60, 48, 24, 0, -100] {
    var plain = Model {}, refusals = List<Size>()
    for step in recorded {
      if step.hours >= hours { expect step.apply(edit plain) }
    }

    statuses = replay(wedding(), log, dinner_time - 1h * hours, (index, _) => refusals.push(index))
    expect refusals == expected_refusals
    expect_agreement(statuses[0], plain, hours)
  }
}
