// Reads the command's input, and says what's wrong with it.
import banquet { Entry, Plan }
import json { Json }
import system
import ./report

pub data EventFile { plan: Plan, log: List<Entry> }
EventFile is Json

pub data InvalidFunction { name: Text, reason: LogLine }

pub InvalidFunction is Shown {
  fn text(self) -> LogLine {
    "in the function \"{system.unquoted_line(@name)}\": {@reason}"
  }
}

// It's read strictly, since a misspelled "meals" would otherwise drop every guest's choice.
pub fn decode(source: [u8]) -> EventFile {
  input = json.decode_strict<EventFile>(source)
  for name, planned in input.plan.functions {
    if not planned.menu.all(meal => report.is_clear_meal_name(meal)) {
      reason: LogLine = "the menu can't have a meal whose name is empty or \"unassigned\""
      fail InvalidFunction { name, reason }
    }
  }

  input
}
