// Writes the command's input and runs the command, for the tests in this folder and in main.tests.
//
// The input is written as text, and not by encoding a Plan, so that a test can make it invalid.
import json
import server/scenarios { CommandResult, run_command }
import ../main { with_tool }

// Unless a test says otherwise, a function starts on Saturday, June 12. Its guarantee can fall by
// 5% in its last week, and from June 9 at 18:00 an increase needs consent.
pub const saturday = "2027-06-12T18:00:00Z"
pub const last_week_terms = terms_with(`{"hours_before": 168, "allowance_percent": 5}`)
pub const friday = "2027-06-11T12:00:00Z"

// From 336 hours before, the guarantee can fall by 10%, and from 72 it can only rise.
pub const two_cutoffs = `
  {"hours_before": 336, "allowance_percent": 10},
  {"hours_before": 72, "allowance_percent": 0}
  `

// These make up a contract in business days, and the calendar for it.
pub const contract_cutoffs = `
  {"business_days_before": 10, "by": "17:00", "allowance_percent": 10},
  {"business_days_before": 3, "by": "12:00", "allowance_percent": 0}
  `

pub const noon_consent = `"consent_business_days_before": 3, "consent_by": "12:00"`
pub const contract = terms_with(contract_cutoffs, noon_consent)
pub const new_york = `"zone": "America/New_York", "holidays": ["2027-05-31"]`

pub const dinner = function_named("Dinner")
pub const beef_or_fish_dinner = function_named("Dinner", menu: ["beef", "fish"])

// Each function after the first begins a new line. `calendar` is that object's members.
pub fn event_with(
  functions: [Text],
  log: [Text] = [],
  terms: Str = last_week_terms,
  departments: [Text] = ["kitchen"],
  calendar: Str? = none,
) -> Text {
  plan = object([
    ("calendar", calendar.map(members => "\{{members}\}")),
    ("terms", terms),
    ("departments", json.encode(departments)),
    ("functions", "\{{functions.join(",\n")}\}"),
  ])

  object([("plan", plan), ("log", "[{log.join(", ")}]")])
}

pub fn function_named(
  name: Str,
  starts: Str = saturday,
  menu: [Text] = [],
  terms: Str? = none,
  original_start: Str? = none,
) -> Text {
  member(name, object([
    ("starts", json.quote(starts)),
    ("original_start", original_start.map(at => json.quote(at))),
    ("menu", if menu.is_empty() { none } else { json.encode(menu) }),
    ("terms", terms),
  ]))
}

// `cutoffs` is that list's items, and `others` is the rest of the members.
pub fn terms_with(cutoffs: Str, others: Str = `"consent_hours_before": 72`) -> Text {
  `{"cutoffs": [` + cutoffs + "], " + others + "}"
}

pub fn entry(at: Str, action: Str, function: Str = "Dinner") -> Text {
  object([("at", json.quote(at)), ("function", json.quote(function)), ("action", "\{{action}\}")])
}

// These write an entry's action. `meals` and `cook_for` are JSON.
pub fn count(id: Str, guests: Int, meals: Str? = none) -> Text {
  member("count", object([("id", json.quote(id)), ("guests", "{guests}"), ("meals", meals)]))
}

pub fn accept(id: Str) -> Text { member("accept", json.quote(id)) }
pub fn decline(id: Str) -> Text { member("decline", json.quote(id)) }

pub fn accept_part(id: Str, guests: Int) -> Text {
  member("accept_part", object([("id", json.quote(id)), ("guests", "{guests}")]))
}

pub fn acknowledge(department: Str, revision: Int, cook_for: Str? = none) -> Text {
  member("acknowledge", object([
    ("department", json.quote(department)),
    ("revision", "{revision}"),
    ("cook_for", cook_for),
  ]))
}

pub fn member(name: Str, value: Str) -> Text { "{json.quote(name)}: {value}" }

// A member whose value is none is left out.
fn object(members: [(Str, Text?)]) -> Text {
  given = members.filter_map(((name, value)) => member(name, try value))
  "\{{given.join(", ")}\}"
}

pub fn run(arguments: Str, input: Str = "") -> CommandResult {
  var outcome = CommandResult {}
  with_tool(() => { outcome = run_command(arguments, input: input) })
  outcome
}

// Returns the report on a log that has just these refusals.
pub fn report_for(input: Str, at: Str = friday, refusals: [Str] = []) -> Text {
  outcome = run("--at {at}", input)
  expect outcome.stderr == refusals.map(line => "banquet: {line}\n").join("")
  expect outcome.exit_code == if refusals.is_empty() { 0 } else { 1 }
  outcome.stdout
}
