// Input that can't be used, and what the command says about it.
import json
import random { Rng }
import server/scenarios { CommandResult, run_command }
import ../event_file { EventFile }
import ../main { demo, with_tool }
import ./helpers {
  acknowledge, beef_or_fish_dinner, contract, contract_cutoffs, count, dinner, entry, event_with,
  friday, function_named, member, new_york, noon_consent, report_for, run, terms_with, two_cutoffs,
}

fn expect_invalid(input: Str, message: Str) {
  outcome = run("--at {friday}", input)
  expect outcome.exit_code == 2 and outcome.stdout == "" and outcome.stderr.contains(message)
}

// Mistakes in the demo.

table Mistake       | right: Str        | wrong: Str                    | message: Str {
  misspelled        | `"meals"`         | `"meal"`                      | "meal isn't allowed here"
  null_meals        | `"guests": 80`    | `"guests": 80, "meals": null` | "is null"
  negative          | ": 200"           | ": -1"                        | "must be at least 0"
  loosening         | ": 5\}"           | ": 15\}"                      | "must each allow no more"
  over_100_percent  | "2.5"             | "101"                         | "must be 0 to 100"
  repeated_meal     | `"fish", "vegan"` | `"fish", "fish"`              | "appears twice"
  repeated_function | `"Brunch":`       | `"Dinner":`                   | "appears twice"
}

test "invalid input gives no report" with scenarios {
  mistake = each(Mistake.all)
  expect_invalid(demo.replace(mistake.right, mistake.wrong), mistake.message)
}

// Mistakes in the calendar.

test "an invalid calendar's message names the field" with scenarios {
  (fields, message) = each(
    (`"weekend": []`, `calendar.zone": is needed`),
    (`"zone": "Mars/Olympus"`, `calendar.zone": must be the IANA name`),
    (`"zone": "UTC", "weekend": ["sat"]`, `calendar.weekend[0]"`),
    (`"zone": "UTC", "holidays": ["2027-02-29"]`, `calendar.holidays[0]"`),
    (`"zone": "UTC", "holiday": []`, "holiday isn't allowed here"),
  )

  expect_invalid(event_with([dinner], calendar: fields), message)
}

const whole_week = `["monday", "tuesday", "wednesday", "thursday", "friday", "saturday", "sunday"]`

test "a weekend can't be the whole week" with scenarios {
  input = event_with([dinner], calendar: `"zone": "UTC", "weekend": ` + whole_week)
  expect_invalid(input, `calendar.weekend": can't have all seven days`)
}

// Mistakes in terms.

// Tries them as a function's own terms, and as the plan's, where no function uses them.
fn expect_invalid_terms(terms: Str, message: Str, calendar: Str? = new_york) {
  (usual, own) = each((terms, terms_with("")), (terms_with(""), terms))
  lunch = function_named("Lunch", terms: own)
  expect_invalid(event_with([lunch], terms: usual, calendar: calendar), message)
}

test "business days need a calendar, even in terms that no function uses" with scenarios {
  terms = each(contract, terms_with(contract_cutoffs), terms_with("", noon_consent))
  expect_invalid_terms(terms, "must have a calendar", calendar: none)
}

test "an invalid cutoff's message names the field" with scenarios {
  neither = `cutoffs[0]": must have either hours_before, or both business_days_before and by`
  (fields, message) = each(
    (`"business_days_before": 0, "by": "12:00",`, `business_days_before": must be 1 to 365`),
    (`"business_days_before": 366, "by": "12:00",`, `business_days_before": must be 1 to 365`),
    (`"business_days_before": 3, "by": "12:00:00",`, `by": must be a time as HH:MM`),
    (`"hours_before": 72, "business_days_before": 3, "by": "12:00",`, neither),
    (`"hours_before": 72, "business_days_before": 3,`, neither),
    (`"hours_before": 72, "by": "12:00",`, neither),
    (`"business_days_before": 3,`, neither),
    (`"by": "12:00",`, neither),
    (`"hours_before": null,`, neither),
    ("", neither),
  )

  expect_invalid_terms(terms_with(`{` + fields + `"allowance_percent": 5}`), message)
}

test "an invalid deadline for consent has its field named" with scenarios {
  neither = "either consent_hours_before, or both consent_business_days_before and consent_by"
  (fields, message) = each(
    (noon_consent.replace("3", "0"), `consent_business_days_before": must be 1 to 365`),
    (noon_consent.replace("12", "24"), `consent_by": must be a time as HH:MM`),
    (noon_consent + `, "consent_hours_before": 72`, neither),
    (`"consent_business_days_before": 3`, neither),
    (`"consent_by": "12:00"`, neither),
    (`"overset_percent": 5`, neither),
  )

  expect_invalid_terms(terms_with("", fields), message)
}

test "a cutoff in hours doesn't hide business days that are out of order" with scenarios {
  cutoffs = `
    {"business_days_before": 3, "by": "12:00", "allowance_percent": 10},
    {"hours_before": 96, "allowance_percent": 5},
    {"business_days_before": 5, "by": "12:00", "allowance_percent": 0}
    `
  expect_invalid_terms(terms_with(cutoffs.replace("\n", " ")), `cutoffs": must each be later`)
}

// Mistakes in the log.

test "an invalid part's message names the field" with scenarios {
  (fields, message) = each(
    (`"id": "b"`, `guests": is needed`),
    (`"guests": 210`, `id": is needed`),
    (`"id": "b", "guests": -1`, `guests": must be at least 0`),
    (`"id": "b", "guests": 210.5`, `guests": must be a whole number`),
    (`"id": "b", "guests": "210"`, `guests": must be a whole number`),
    (`"id": "b", "guests": null`, `guests": is null`),
    (`"id": "b", "guests": 210, "meals": {}`, "isn't allowed here"),
  )

  request = entry("2027-06-10T09:00:00Z", count("b", 230))
  answer = entry("2027-06-10T11:00:00Z", `"accept_part": {` + fields + "}")
  expect_invalid(event_with([dinner], [request, answer]), message)
}

test "a negative or fractional cook_for is invalid" with scenarios {
  booking = entry("2027-05-01T10:00:00Z", count("a", 200))
  seen = entry("2027-05-03T10:00:00Z", acknowledge("kitchen", 1, each("-1", "200.5", `"200"`)))
  expect_invalid(event_with([dinner], [booking, seen]), `cook_for": must be`)
}

// Mistakes in a menu.

const unclear_menu = `banquet: in the function "Dinner": the menu can't have a meal whose name is empty or "unassigned"`

test "a meal can't be called unassigned, or have no name" with scenarios {
  menu: List<Text> = each(["beef", "unassigned"], ["beef", "Unassigned"], [""])
  expect_invalid(event_with([function_named("Dinner", menu: menu)]), unclear_menu)
}

// Returns the name with any capitals, and any spaces around it.
fn respell(edit rng: Rng, name: Str) -> Text {
  spaces = ["", "", " ", "  ", "\t", "\n", "\u{a0}", "\u{3000} "]
  var spelled: Text = spaces[rng.below(spaces.size)]
  for i in 0..name.size {
    letter = name[i..i + 1]
    spelled.add(if rng.below(2) == 0 { letter.upper_ascii() } else { letter })
  }

  spelled + spaces[rng.below(spaces.size)]
}

test "a menu is taken exactly when its meals can be told from the unassigned" (seed: u32)
    with scenarios {
  var rng = random.new(seed)
  names = ["", "unassigned", "beef", "unassigned fish", "un assigned", "assigned", "not unassigned"]
  var meant = names.filter(_ => rng.below(3) == 0)
  rng.shuffle(edit meant)
  menu = meant.map(name => respell(edit rng, name))
  planned = `{"starts": "2027-06-12T18:00:00Z", "menu": ` + json.encode(menu) + "}"
  input = event_with([opening, member("Dinner", planned), closing])
  if meant.has("") or meant.has("unassigned") {
    expect_invalid(input, unclear_menu)
  } else {
    output = report_for(input).lower_ascii()
    expect meant.all(name => output.contains(name))
  }
}

// Other mistakes in a function, whose message has to name it.

// These are valid, and go on either side of the one that has the mistake.
const opening = function_named("Opening", "2027-06-12T09:00:00Z")
const closing = function_named("Closing", "2027-06-12T09:00:00Z")
const bad_lunch = function_named("Lunch", starts: "x")

test "an error in a function's plan names it, and keeps the field and the line" with scenarios {
  expect_invalid(
    event_with([opening, bad_lunch, closing]),
    `in the function "Lunch": "plan.functions.*.starts, line 2": must be a date and time`,
  )
}

test "an error in a function's own terms names it" with scenarios {
  terms = terms_with(`{"hours_before": 24, "allowance_percent": 150}`)
  expect_invalid(
    event_with([opening, function_named("Coffee", terms: terms), closing]),
    `in the function "Coffee": "plan.functions.*.terms.cutoffs[0].allowance_percent, line 2"`,
  )
}

test "a malformed original start is invalid" with scenarios {
  malformed = member("original_start", each(`"x"`, `"2027-06-12"`, "0"))
  input = event_with([beef_or_fish_dinner]).replace(`"menu"`, malformed + `, "menu"`)
  expect_invalid(input, `original_start": must be a date and time`)
}

test "a missing calendar names a function, if only functions' own terms need it" with scenarios {
  message = `"plan": must have a calendar, since some of its terms count business days`
  input = event_with([opening, function_named("Coffee", terms: contract), closing])
  expect_invalid(input, `banquet: in the function "Coffee": ` + message)

  lunch = function_named("Lunch", terms: each(contract, terms_with("")))
  expect_invalid(event_with([lunch], terms: contract), "banquet: {message}")
}

test "a function is named even if only its deadline for consent needs a calendar" with scenarios {
  own = terms_with("", `"consent_business_days_before": 1, "consent_by": "12:00"`)
  coffee = function_named("Coffee", "2027-06-12T15:00:00Z", terms: own)
  input = event_with([dinner, coffee], terms: terms_with(two_cutoffs))
  expect_invalid(input, `banquet: in the function "Coffee": "plan": must have a calendar`)
}

const every_field = """
  \{"starts": "2027-06-12T12:00:00Z", "original_start": "2027-06-11T12:00:00Z", "menu": ["fish"],
  "terms": \{"consent_hours_before": 4, "consent_business_days_before": null, "consent_by": null,
  "overset_percent": 3, "cutoffs": [
  \{"hours_before": 24, "business_days_before": null, "by": null, "allowance_percent": 5\}]\}\}
  """

// Returns functions in which some field is missing, unknown, invalid or repeated.
fn damaged_functions() -> List<Text> {
  var damaged: List<Text> = ["null", "[]", `{}`]
  for terms in [`{}`, terms_with(`{"hours_before": 24}`)] {
    damaged.push(`{"starts": "2027-06-12T12:00:00Z", "terms": ` + terms + "}")
  }

  for piece in every_field.split_text(`": `) {
    (_, some(field)) = piece.cut_last('"') else continue
    key = "\"{field}\": "
    damaged.push(every_field.replace(key, `"notes": `))
    for wrong in [`"x"`, "-1", "null", "\{\}", "[1]", `["a", "a"]`, `["\ud83d"]`] {
      damaged.push(every_field.replace(key, "{key}{wrong}, {key}"))
    }
  }

  damaged
}

// Returns what the JSON reader says of a file that's invalid.
fn reader_message(input: Str) -> Text {
  _ = json.decode_strict<EventFile>(input) catch e { return "{e}" }
  panic("the file is invalid")
}

test "any mistake in a function names it, and says all that the reader does" with scenarios {
  names: List<Text> = [
    "Lunch",
    "",
    "*",
    "Opening.terms",
    "Tea[0]",
    `Bride's "Tea"`,
    "宴会".repeat(40),
    "Clos",
  ]
  with_tool(() => {
    for i, function in damaged_functions() {
      name = names[(i + i / names.size) % names.size]
      input = event_with([opening, member(name, function), closing])
      stderr = "banquet: in the function \"{name}\": {reader_message(input)}\n"
      expect run_command("--at {friday}", input: input) == CommandResult { exit_code: 2, stderr }
    }
  })
}

test "of several wrong functions, the one that's named has the mistake shown" (seed: u32)
    with scenarios {
  var rng = random.new(seed), damaged = damaged_functions()
  rng.shuffle(edit damaged)
  lunch = member("Lunch", damaged[0])
  message = reader_message(event_with([opening, lunch, closing]))
  input = event_with([opening, lunch, member("Tea", damaged[1]), closing])
  expect_invalid(input, "banquet: in the function \"Lunch\": {message}\n")
}

test "a mistake outside the functions isn't blamed on one" with scenarios {
  (right, wrong) =
    each((": 72", ": -72"), (`"departments"`, `"functions.Lunch"`), (`"log": []`, `"log": [`))
  input = event_with([opening, bad_lunch, closing]).replace(right, wrong)
  expect_invalid(input, "banquet: {reader_message(input)}\n")
}

test "a function that's listed twice is named" with scenarios {
  input = event_with([opening, member("Opening", every_field), closing])
  expect_invalid(input, `in the function "Opening": `)
}
