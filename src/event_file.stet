// Reads the command's input, and says what's wrong with it.
import banquet { Entry, FunctionPlan, Plan, Terms }
import format
import json { Json }
import system
import ./report

pub data EventFile { plan: Plan, log: List<Entry> }
EventFile is Json

// These read one part of a file that can't be read whole.
data OneFunction is Json { fields: format.Flat<FunctionPlan> }
data JustTerms is Json { terms: Terms? = none }

pub data InvalidFunction { name: Text, reason: LogLine }

pub InvalidFunction is Shown {
  fn text(self) -> LogLine {
    // A LogLine would escape any quotes in the name, which people need to recognize.
    place = system.unquoted_line("in the function \"{@name}\"")
    "{place}: {@reason}"
  }
}

// It's read strictly, since a misspelled "meals" would otherwise drop every guest's choice.
pub fn decode(source: [u8]) -> EventFile {
  input = json.decode_strict<EventFile>(source) catch e {
    name = function_at_fault(source, e) else fail e
    fail InvalidFunction { name, reason: "{e}" }
  }

  for name, planned in input.plan.functions {
    if not planned.menu.all(meal => report.is_clear_meal_name(meal)) {
      reason: LogLine = "the menu can't have a meal whose name is empty or \"unassigned\""
      fail InvalidFunction { name, reason }
    }
  }

  input
}

// Returns none if the problem isn't a function's. An error's path cuts a long name short, and
// doesn't mark where one ends, so this finds the function by reading each of them again.
fn function_at_fault(source: [u8], problem: json.Error) -> Text? {
  lacks_calendar = problem.path == "plan" and problem.has_own_message()  // That's Plan's `where`.
  if not lacks_calendar and not is_in_a_function(problem) { return none }

  lenient = json.Options { allow_duplicates: true, keep_deeper_raw: true }
  document = json.parse_with(source, lenient) catch _ { return none }
  plan = try first_member(document.root(), "plan")
  if lacks_calendar and needs_calendar(plan) { return none }

  functions = try first_member(plan, "functions")
  var names = Set<Text>()
  for each in try functions.as_object() {
    _ = each.value.decode_strict<OneFunction>() catch _ { return each.name }
    if not names.add(each.name) { return each.name }
    if lacks_calendar and needs_calendar(each.value) { return each.name }
  }

  none
}

// The logged path isn't misled by an unknown field that has dots, but it's just * for a bad escape.
fn is_in_a_function(problem: json.Error) -> Bool {
  path: Str = if problem.logged_path() == "*" { problem.path } else { problem.logged_path() }
  path.starts_with("plan.functions.")
}

// If a name is repeated, `at` finds the last, but the reader meets the first.
fn first_member(object: json.Node, name: Str) -> json.Node? {
  for each in try object.as_object() {
    if each.name == name { return each.value }
  }

  none
}

fn needs_calendar(plan_or_function: json.Node) -> Bool {
  plan_or_function.decode<JustTerms>().terms is some(terms) and terms.needs_calendar()
}
