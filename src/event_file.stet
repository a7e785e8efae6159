// Reads the command's input, and says what's wrong with it.
import banquet { Entry, FunctionPlan, Plan, Terms }
import format
import json { Json }
import system
import unicode

pub data EventFile { plan: Plan, log: List<Entry> }
EventFile is Json

pub data InvalidFunction { name: Text, reason: LogLine }

pub InvalidFunction is Shown {
  fn text(self) -> LogLine {
    // A LogLine would escape any quotes in the name, which people need to recognize.
    place = system.unquoted_line("in the function \"{@name}\"")
    "{place}: {@reason}"
  }
}

// It's read strictly, since a misspelled field would otherwise count as left out. A count with
// "meal" for "meals" would then repeat the old choices, and silently lose the new ones.
pub fn decode(source: [u8]) -> EventFile {
  input = json.decode_strict<EventFile>(source) catch e {
    name = function_at_fault(source, e) else fail e
    fail InvalidFunction { name, reason: "{e}" }
  }

  for name, planned in input.plan.functions { check_menu(name, planned.menu) }
  input
}

// The report's line to cook for reads "120 beef, 5 unassigned", so a meal needs a name that can be
// told from that last word. The library takes any name, since it writes no report.
fn check_menu(function_name: Str, menu: Set<Text>) {
  for meal in menu {
    word = unicode.lower(unicode.trim(meal))
    if word == "" or word == "unassigned" {
      reason: LogLine = "the menu can't have a meal whose name is empty or \"unassigned\""
      fail InvalidFunction { name: function_name, reason }
    }
  }
}

// Returns none if the problem isn't a function's. An error's path cuts a long name short, and
// doesn't mark where one ends, so this finds the function by reading each of them again.
fn function_at_fault(source: [u8], problem: json.Error) -> Text? {
  if not is_in_a_function(problem) and not is_missing_calendar(problem) { return none }

  // This has to get past the mistake, even if it's a repeated name or a value that's too deep.
  lenient = json.Options { allow_duplicates: true, keep_deeper_raw: true }
  document = json.parse_with(source, lenient) catch _ { return none }
  plan = try first_member(document.root(), "plan")
  if is_missing_calendar(problem) {
    first_function_needing_calendar(plan)
  } else {
    first_invalid_function(plan)
  }
}

// An error gives its place in two ways. `path` joins the input's own names with dots, so a stray
// field of the plan that's called "functions.Lunch" would pass for a function. `logged_path` has a
// * for each name that the file made up, as in "plan.functions.*.starts", and so can't be misled.
// But for text with a broken escape, such as "\ud83d", it's only "*", and `path` has to do.
fn is_in_a_function(problem: json.Error) -> Bool {
  path: Str = if problem.logged_path() == "*" { problem.path } else { problem.logged_path() }
  path.starts_with("plan.functions.")
}

// This is how the message of a `where` on Plan begins. That can't be shared as a constant, so the
// tests of a missing calendar keep the two in step.
fn is_missing_calendar(problem: json.Error) -> Bool {
  problem.path == "plan" and "{problem.reason}".starts_with("must have a calendar")
}

// The library's types can only be read as fields of a record that is Json. `Flat` has the reader
// find this field's members in the function's own object, and not under a name "fields".
data OneFunction is Json { fields: format.Flat<FunctionPlan> }

// Returns the first function that can't be read, or whose name an earlier one has.
fn first_invalid_function(plan: json.Node) -> Text? {
  var names = Set<Text>()
  for each in try functions_of(plan) {
    _ = each.value.decode_strict<OneFunction>() catch _ { return each.name }
    if not names.add(each.name) { return each.name }
  }

  none
}

// If the plan's own terms need a calendar, no function is to blame.
fn first_function_needing_calendar(plan: json.Node) -> Text? {
  if needs_calendar(plan) { return none }
  for each in try functions_of(plan) {
    if needs_calendar(each.value) { return each.name }
  }

  none
}

// This reads the terms of a plan or a function, and skips its other fields.
data JustTerms is Json { terms: Terms? = none }

fn needs_calendar(plan_or_function: json.Node) -> Bool {
  plan_or_function.decode<JustTerms>().terms is some(terms) and terms.needs_calendar()
}

fn functions_of(plan: json.Node) -> json.Members? {
  (try first_member(plan, "functions")).as_object()
}

// If a name is repeated, `Node.at` finds the last, but the strict reader meets the first.
fn first_member(object: json.Node, name: Str) -> json.Node? {
  for each in try object.as_object() {
    if each.name == name { return each.value }
  }

  none
}
