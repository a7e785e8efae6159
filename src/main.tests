// These tests run the real main on a simulated machine.
import json
import random { Rng }
import server/scenarios { CommandResult, run_command, start_command }

const demo: Str = embed "../demo/wedding.json"
const thursday = "--at 2027-06-10T09:00:00Z"

pub fn with_tool(scene: fn()) {
  scenarios.run(main, autostart: false, files: [("wedding.json", demo)], scene)
}

test "the demo's numbers" with scenarios {
  with_tool(() => {
    run = run_command("wedding.json {thursday}")
    expect run.exit_code == 0 and run.stderr == ""
    expect run.stdout.contains("""
      Dinner, starting 2027-06-12T18:00:00Z
        Guaranteed: 184 (184 expected)
        Cook for: 189 (104 beef, 62 fish, 12 vegan, 11 unassigned)
        Reduction available: 0
        Awaiting consent: guarantee 184 to 190, vegan 12 to 18 (count d6, sent 2027-06-10T08:00:00Z)
        Unacknowledged: service (revisions 4 to 5), billing (revisions 1 to 5)
      """)
    expect run.stdout.contains("""
      Brunch, starting 2027-06-13T11:00:00Z
        Guaranteed: 77 (77 expected)
        Cook for: 79 (79 unassigned)
        Reduction available: 1
        Awaiting consent: nothing
      """)

    // Standard input and a time with an offset give the same report.
    expect run_command("--at 2027-06-10T05:00:00-04:00", input: demo) == run
  })
}

test "the report is as of now, unless --at is given" with scenarios {
  with_tool(() => {
    before = Clock.now()
    heading = run_command("wedding.json").stdout.lines()[0]
    expect time.parse(heading.trim_prefix("As of ")) is some(at) and before <= at <= Clock.now()
  })
}

test "a refused entry is reported, and the rest are replayed" with scenarios {
  with_tool(() => {
    run = run_command(thursday, input: demo.replace(`"decline": "d5"`, `"accept": "d4"`))
    expect run == CommandResult {
      exit_code: 1,
      stdout: run_command(thursday, input: demo).stdout,
      stderr: "banquet: log[10] was refused: count d4 isn't awaiting consent\n",
    }
  })
}

table Mistake       | right: Str        | wrong: Str                    | message: Str {
  misspelled        | `"meals"`         | `"meal"`                      | "meal isn't allowed here"
  null_meals        | `"guests": 80`    | `"guests": 80, "meals": null` | "is null"
  negative          | ": 200"           | ": -1"                        | "must be at least 0"
  loosening         | ": 5\}"           | ": 15\}"                      | "must each allow no more"
  over_100_percent  | "2.5"             | "101"                         | "must be 0 to 100"
  repeated_meal     | `"fish", "vegan"` | `"fish", "fish"`              | "appears twice"
  repeated_function | `"Brunch":`       | `"Dinner":`                   | "appears twice"
}

test "invalid input gives no report" with scenarios {
  mistake = each(Mistake.all)
  with_tool(() => {
    run = run_command(thursday, input: demo.replace(mistake.right, mistake.wrong))
    expect run.exit_code == 2 and run.stdout == "" and run.stderr.contains(mistake.message)
  })
}

test "a missing file or a wrong time exits with 2" with scenarios {
  with_tool(() => {
    expect run_command("x")
      == CommandResult { exit_code: 2, stderr: "banquet: \"x\": no such file or folder\n" }
    expect run_command("wedding.json --at noon").exit_code == 2
  })
}

test "a reader that goes away ends the tool with 141" with scenarios {
  with_tool(() => {
    process = start_command("wedding.json")
    process.close_output()
    expect process.wait_for_exit(1m) == 141
  })
}

// The rest follow one dinner, whose guarantee can fall by 5% in its last week. For its last three
// days, from June 9 at 18:00, an increase needs consent.
const friday = "--at 2027-06-11T12:00:00Z"

fn dinner_file(menu: Str, log: [Text]) -> Text {
  terms = `{"cutoffs": [{"hours_before": 168, "allowance_percent": 5}], "consent_hours_before": 72}`
  functions = `{"Dinner": {"starts": "2027-06-12T18:00:00Z", "menu": ` + menu + "}}"
  plan = `{"terms": ` + terms + `, "departments": ["kitchen"], "functions": ` + functions + "}"
  `{"plan": ` + plan + `, "log": [` + log.join(", ") + "]}"
}

fn entry(day_and_hour: Str, action: Str) -> Text {
  `{"at": "2027-` + day_and_hour + `:00:00Z", "function": "Dinner", "action": {` + action + "}}"
}

fn beef_and_fish(later: [Text]) -> Text {
  booking = `"count": {"id": "a", "guests": 200, "meals": {"beef": 120, "fish": 80}}`
  dinner_file(`["beef", "fish"]`, [entry("05-01T10", booking)] + later)
}

// Returns the report on a log in which nothing is refused.
fn report_for(input: Str, args: Str = friday) -> Text {
  var output = ""
  with_tool(() => {
    run = run_command(args, input: input)
    expect run.exit_code == 0 and run.stderr == ""
    output = run.stdout
  })

  output
}

const late_swap =
  entry("06-10T10", `"count": {"id": "b", "guests": 200, "meals": {"beef": 80, "fish": 120}}`)

test "every refusal is reported, however many there are" with scenarios {
  input = dinner_file("[]", List.filled(1001, entry("06-10T10", `"accept": "z"`)))
  refusals =
    List.filled_by(1001, i => "banquet: log[{i}] was refused: count z isn't awaiting consent\n")
  with_tool(() => {
    run = run_command(friday, input: input)
    expect run.stderr == refusals.join("")
    expect run.exit_code == 1 and run.stdout == """
      As of 2027-06-11T12:00:00Z

      Dinner, starting 2027-06-12T18:00:00Z
        Guaranteed: 0 (0 expected)
        Cook for: 0 (0 unassigned)
        Reduction available: 0
        Awaiting consent: nothing
        Unacknowledged: nothing

      """
  })
}

// The rest have several functions, and each gives its own plan.
fn event_file(plan: Str, log: [Text]) -> Text {
  `{"plan": {` + plan + `}, "log": [` + log.join(", ") + "]}"
}

fn with_calendar(input: Str, fields: Str) -> Text {
  input.replace(`"plan": {`, `"plan": {"calendar": {` + fields + "}, ")
}

fn expect_invalid(input: Str, message: Str) {
  with_tool(() => {
    run = run_command("--at 2027-03-01T15:00:00Z", input: input)
    expect run.exit_code == 2 and run.stdout == "" and run.stderr.contains(message)
  })
}

const whole_week = `["monday", "tuesday", "wednesday", "thursday", "friday", "saturday", "sunday"]`

test "an invalid calendar's message names the field" with scenarios {
  (fields, message) = each(
    (`"weekend": []`, `calendar.zone": is needed`),
    (`"zone": "Mars/Olympus"`, `calendar.zone": must be the IANA name`),
    (`"zone": "UTC", "weekend": ["sat"]`, `calendar.weekend[0]"`),
    (`"zone": "UTC", "holidays": ["2027-02-29"]`, `calendar.holidays[0]"`),
    (`"zone": "UTC", "holiday": []`, "holiday isn't allowed here"),
  )

  expect_invalid(with_calendar(demo, fields), message)
}

test "a weekend can't be the whole week" with scenarios {
  input = with_calendar(demo, `"zone": "UTC", "weekend": ` + whole_week)
  expect_invalid(input, `calendar.weekend": can't have all seven days`)
}

fn plan_with(terms: Str, functions: Str, departments: Str = "[]") -> Text {
  `"terms": ` + terms + `, "departments": ` + departments + `, "functions": {` + functions + "}"
}

// Returns a file in which the plan's terms are used by no function.
fn lunch_file(plan_terms: Str, own_terms: Str) -> Text {
  lunch = `"Lunch": {"starts": "2027-06-14T12:00:00-04:00", "terms": ` + own_terms + "}"
  event_file(plan_with(plan_terms, lunch), [])
}

fn terms_with(cutoffs: Str, consent: Str = `"consent_hours_before": 72`) -> Text {
  `{"cutoffs": [` + cutoffs + "], " + consent + "}"
}

fn expect_invalid_terms(terms: Str, message: Str) {
  input = each(lunch_file(terms, terms_with("")), lunch_file(terms_with(""), terms))
  expect_invalid(with_calendar(input, new_york), message)
}

const new_york = `"zone": "America/New_York", "holidays": ["2027-05-31"]`
const noon_consent = `"consent_business_days_before": 3, "consent_by": "12:00"`

const contract_cutoffs = `
  {"business_days_before": 10, "by": "17:00", "allowance_percent": 10},
  {"business_days_before": 3, "by": "12:00", "allowance_percent": 0}
  `

const contract = terms_with(contract_cutoffs, noon_consent)

test "business days need a calendar, even in terms that no function uses" with scenarios {
  terms = each(contract, terms_with(contract_cutoffs), terms_with("", noon_consent))
  input = each(lunch_file(terms_with(""), terms), lunch_file(terms, terms_with("")))
  expect_invalid(input, "must have a calendar")
}

test "an invalid cutoff's message names the field" with scenarios {
  neither = `cutoffs[0]": must have either hours_before, or both business_days_before and by`
  (fields, message) = each(
    (`"business_days_before": 0, "by": "12:00",`, `business_days_before": must be 1 to 365`),
    (`"business_days_before": 366, "by": "12:00",`, `business_days_before": must be 1 to 365`),
    (`"business_days_before": 3, "by": "12:00:00",`, `by": must be a time as HH:MM`),
    (`"hours_before": 72, "business_days_before": 3, "by": "12:00",`, neither),
    (`"hours_before": 72, "business_days_before": 3,`, neither),
    (`"hours_before": 72, "by": "12:00",`, neither),
    (`"business_days_before": 3,`, neither),
    (`"by": "12:00",`, neither),
    (`"hours_before": null,`, neither),
    ("", neither),
  )

  expect_invalid_terms(terms_with(`{` + fields + `"allowance_percent": 5}`), message)
}

test "an invalid deadline for consent has its field named" with scenarios {
  neither = "either consent_hours_before, or both consent_business_days_before and consent_by"
  (fields, message) = each(
    (noon_consent.replace("3", "0"), `consent_business_days_before": must be 1 to 365`),
    (noon_consent.replace("12", "24"), `consent_by": must be a time as HH:MM`),
    (noon_consent + `, "consent_hours_before": 72`, neither),
    (`"consent_business_days_before": 3`, neither),
    (`"consent_by": "12:00"`, neither),
    (`"overset_percent": 5`, neither),
  )

  expect_invalid_terms(terms_with("", fields), message)
}

test "a cutoff in hours doesn't hide business days that are out of order" with scenarios {
  cutoffs = `
    {"business_days_before": 3, "by": "12:00", "allowance_percent": 10},
    {"hours_before": 96, "allowance_percent": 5},
    {"business_days_before": 5, "by": "12:00", "allowance_percent": 0}
    `
  expect_invalid_terms(terms_with(cutoffs.replace("\n", " ")), `cutoffs": must each be later`)
}

// The rest answer a late request in part. Their dinner has an allowance of 10% and an overset of
// 5%.
fn overset_dinner(later: [Text]) -> Text {
  cutoff = `{"hours_before": 168, "allowance_percent": 10}`
  terms = terms_with(cutoff, `"consent_hours_before": 72, "overset_percent": 5`)
  dinner = `"Dinner": {"starts": "2027-06-12T18:00:00Z", "menu": ["beef", "fish"]}`
  booking = `"count": {"id": "a", "guests": 200, "meals": {"beef": 100, "fish": 60}}`
  event_file(plan_with(terms, dinner, `["kitchen"]`), [entry("05-01T10", booking)] + later)
}

const thirty_more =
  entry("06-10T09", `"count": {"id": "b", "guests": 230, "meals": {"beef": 95, "fish": 75}}`)

// Returns the report on a log that has just these refusals.
fn report_despite(refusals: [Str], input: Str, args: Str) -> Text {
  var output = ""
  with_tool(() => {
    run = run_command(args, input: input)
    expect run.exit_code == 1 and run.stderr == refusals.map(line => "banquet: {line}\n").join("")
    output = run.stdout
  })

  output
}

test "an invalid part's message names the field" with scenarios {
  (fields, message) = each(
    (`"id": "b"`, `guests": is needed`),
    (`"guests": 210`, `id": is needed`),
    (`"id": "b", "guests": -1`, `guests": must be at least 0`),
    (`"id": "b", "guests": 210.5`, `guests": must be a whole number`),
    (`"id": "b", "guests": "210"`, `guests": must be a whole number`),
    (`"id": "b", "guests": null`, `guests": is null`),
    (`"id": "b", "guests": 210, "meals": {}`, "isn't allowed here"),
  )

  answer = entry("06-10T11", `"accept_part": {` + fields + "}")
  expect_invalid(overset_dinner([thirty_more, answer]), message)
}

test "a malformed original start is invalid" with scenarios {
  input = beef_and_fish([late_swap])
  with_null = input.replace(`"menu"`, `"original_start": null, "menu"`)
  malformed = with_null.replace("null", each(`"x"`, `"2027-06-12"`, "0"))
  expect_invalid(malformed, `original_start": must be a date and time`)
}

fn sign_off(department: Str, revision: Int, cook_for: Str) -> Text {
  fields = "\"department\": \"{department}\", \"revision\": {revision}, \"cook_for\": {cook_for}"
  entry("05-03T10", `"acknowledge": {` + fields + "}")
}

test "a negative or fractional cook_for is invalid" with scenarios {
  input = beef_and_fish([sign_off("kitchen", 1, each("-1", "200.5", `"200"`))])
  expect_invalid(input, `cook_for": must be`)
}

// The rest have a mistake in one function's plan.
test "a meal can't be called unassigned, or have no name" with scenarios {
  menu = each(`["beef", "unassigned"]`, `["beef", "Unassigned"]`, `[""]`)
  expect_invalid(dinner_file(menu, []), unclear_menu)
}

const unclear_menu = `banquet: in the function "Dinner": the menu can't have a meal whose name is empty or "unassigned"`

// Returns a file in which this function comes between two valid ones.
fn conference_with(name: Str, function: Str) -> Text {
  valid = `{"starts": "2027-06-12T09:00:00Z"}`
  functions = "\"Opening\": {valid},\n{json.quote(name)}: {function},\n\"Closing\": {valid}"
  event_file(plan_with(terms_with(""), functions), [])
}

// Returns the name with any capitals, and any spaces around it.
fn respell(edit rng: Rng, name: Str) -> Text {
  spaces = ["", "", " ", "  ", "\t", "\n", "\u{a0}", "\u{3000} "]
  var spelled: Text = spaces[rng.below(spaces.size)]
  for i in 0..name.size {
    letter = name[i..i + 1]
    spelled.add(if rng.below(2) == 0 { letter.upper_ascii() } else { letter })
  }

  spelled + spaces[rng.below(spaces.size)]
}

test "a menu is taken exactly when its meals can be told from the unassigned" (seed: u32)
    with scenarios {
  var rng = random.new(seed)
  names = ["", "unassigned", "beef", "unassigned fish", "un assigned", "assigned", "not unassigned"]
  var meant = names.filter(_ => rng.below(3) == 0)
  rng.shuffle(edit meant)
  menu = meant.map(name => respell(edit rng, name))
  dinner = `{"starts": "2027-06-12T18:00:00Z", "menu": ` + json.encode(menu) + "}"
  input = conference_with("Dinner", dinner)
  if meant.has("") or meant.has("unassigned") {
    expect_invalid(input, unclear_menu)
  } else {
    output = report_for(input).lower_ascii()
    expect meant.all(name => output.contains(name))
  }
}

test "an error in a function's plan names it, and keeps the field and the line" with scenarios {
  expect_invalid(
    conference_with("Lunch", `{"starts": "x"}`),
    `in the function "Lunch": "plan.functions.*.starts, line 2": must be a date and time`,
  )
}

fn function_with(terms: Str) -> Text {
  `{"starts": "2027-06-12T12:00:00Z", "terms": ` + terms + "}"
}

test "an error in a function's own terms names it" with scenarios {
  terms = terms_with(`{"hours_before": 24, "allowance_percent": 150}`)
  expect_invalid(
    conference_with("Coffee", function_with(terms)),
    `in the function "Coffee": "plan.functions.*.terms.cutoffs[0].allowance_percent, line 2"`,
  )
}

test "a missing calendar names a function, if only functions' own terms need it" with scenarios {
  message = `"plan": must have a calendar, since some of its terms count business days`
  input = conference_with("Coffee", function_with(contract))
  expect_invalid(input, `banquet: in the function "Coffee": ` + message)
  expect_invalid(lunch_file(contract, each(contract, terms_with(""))), "banquet: {message}")
}

const every_field = """
  \{"starts": "2027-06-12T12:00:00Z", "original_start": "2027-06-11T12:00:00Z", "menu": ["fish"],
  "terms": \{"consent_hours_before": 4, "consent_business_days_before": null, "consent_by": null,
  "overset_percent": 3, "cutoffs": [
  \{"hours_before": 24, "business_days_before": null, "by": null, "allowance_percent": 5\}]\}\}
  """

// Returns functions in which some field is missing, unknown, invalid or repeated.
fn damaged_functions() -> List<Text> {
  var damaged: List<Text> = ["null", "[]", "\{\}", function_with("\{\}")]
  damaged.push(function_with(terms_with(`{"hours_before": 24}`)))
  for piece in every_field.split_text(`": `) {
    (_, some(field)) = piece.cut_last('"') else continue
    key = "\"{field}\": "
    damaged.push(every_field.replace(key, `"notes": `))
    for wrong in [`"x"`, "-1", "null", "\{\}", "[1]", `["a", "a"]`, `["\ud83d"]`] {
      damaged.push(every_field.replace(key, "{key}{wrong}, {key}"))
    }
  }

  damaged
}

// Returns what the JSON reader says of a file that's invalid.
fn reader_message(input: Str) -> Text {
  _ = json.decode_strict<EventFile>(input) catch e { return "{e}" }
  panic("the file is invalid")
}

test "any mistake in a function names it, and says all that the reader does" with scenarios {
  names: List<Text> = [
    "Lunch",
    "",
    "*",
    "Opening.terms",
    "Tea[0]",
    `Bride's "Tea"`,
    "宴会".repeat(40),
    "Clos",
  ]
  with_tool(() => {
    for i, function in damaged_functions() {
      name = names[(i + i / names.size) % names.size]
      input = conference_with(name, function)
      stderr = "banquet: in the function \"{name}\": {reader_message(input)}\n"
      expect run_command(friday, input: input) == CommandResult { exit_code: 2, stderr }
    }
  })
}

test "of several wrong functions, the one that's named has the mistake shown" (seed: u32)
    with scenarios {
  var rng = random.new(seed), damaged = damaged_functions()
  rng.shuffle(edit damaged)
  message = reader_message(conference_with("Lunch", damaged[0]))
  input = conference_with("Lunch", damaged[0] + `, "Tea": ` + damaged[1])
  expect_invalid(input, "banquet: in the function \"Lunch\": {message}\n")
}

test "a mistake outside the functions isn't blamed on one" with scenarios {
  (right, wrong) =
    each((": 72", ": -72"), (`"departments"`, `"functions.Lunch"`), (`"log": []`, `"log": [`))
  input = conference_with("Lunch", `{"starts": "x"}`).replace(right, wrong)
  expect_invalid(input, "banquet: {reader_message(input)}\n")
}

test "a function that's listed twice is named" with scenarios {
  expect_invalid(conference_with("Opening", every_field), `in the function "Opening": `)
}
