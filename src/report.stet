// Writes statuses as text for people to read.
import banquet { Backlog, Calendar, Numbers, Request, Status }
import printf { replace_control_chars }
import time
import unicode

pub fn render(statuses: [Status], as_of: Moment, calendar: Calendar?) -> Text {
  var output = "As of {format_time(as_of, calendar)}\n"
  for each in statuses {
    starts = format_time(each.starts, calendar)
    output.add("\n{replace_control_chars(each.name)}, starting {starts}\n")
    for line in detail_lines(each, calendar) { output.add("  {replace_control_chars(line)}\n") }
  }

  output
}

fn detail_lines(current: Status, calendar: Calendar?) -> List<Text> {
  binding = current.numbers
  meals = binding.choices.map(choice => "{choice.guests} {choice.meal}, ").join("")
  var lines: List<Text> = [
    "Guaranteed: {binding.guarantee} ({binding.expected} expected)",
    "Cook for: {binding.prepare} ({meals}{binding.unassigned} unassigned)",
    "Reduction available: {current.reduction_available}",
  ]

  if calendar is not none { lines += deadline_lines(current, calendar) }
  lines.push(match current.consent {
    :nothing_awaited => "Awaiting consent: nothing"
    :awaiting(request) => "Awaiting consent: {describe_request(request, binding, calendar)}"
    :lapsed(request) => "Lapsed without consent: {describe_request(request, binding, calendar)}"
  })

  behind = current.unacknowledged.filter_map(describe_backlog)
  lines.push("Unacknowledged: {if behind.is_empty() { "nothing" } else { behind.join(", ") }}")
  for row in revision_table(current, calendar).lines() { lines.push("  {row}") }
  lines
}

fn deadline_lines(current: Status, calendar: Calendar?) -> List<Text> {
  var lines = List<Text>()
  if current.next_cutoff is some(next) {
    deadline = format_time(next.at, calendar)
    lines.push("Next cutoff: {deadline}, then {next.reduction_available} available")
  }

  match current.consent_needed {
    some(:after(deadline)) => lines.push("Consent needed: after {format_time(deadline, calendar)}")
    some(:now) => lines.push("Consent needed: now")
    none => {}
  }

  lines
}

// Lists all that the kitchen would be agreeing to: a rise in the guarantee, and any change of meal.
fn describe_request(request: Request, binding: Numbers, calendar: Calendar?) -> Text {
  var changes = List<Text>()
  if request.count.guests > binding.guarantee {
    changes.push("guarantee {binding.guarantee} to {request.count.guests}")
  }

  for i, asked in request.count.choices {
    agreed = binding.choices[i].guests
    if asked.guests != agreed { changes.push("{asked.meal} {agreed} to {asked.guests}") }
  }

  "{changes.join(", ")} (count {request.id}, sent {format_time(request.at, calendar)})"
}

fn describe_backlog(backlog: Backlog) -> Text? {
  first = try backlog.revision_numbers.first()
  last = try backlog.revision_numbers.last()
  range = if first == last { "revision {first}" } else { "revisions {first} to {last}" }
  "{backlog.department} ({range})"
}

fn revision_table(current: Status, calendar: Calendar?) -> Text {
  if current.revisions.is_empty() { return "" }

  var header: List<Text> = ["Revision", "Issued", "Expected", "Guaranteed", "Cook for"]
  header += current.numbers.choices.map(choice => choice.meal)

  var rows: List<List<Text>> = [header]
  for revision in current.revisions {
    then = revision.numbers
    row: List<Text> = [
      "{revision.number}",
      format_time(revision.at, calendar),
      "{then.expected}",
      "{then.guarantee}",
      "{then.prepare}",
    ]

    rows.push(row + then.choices.map(choice => "{choice.guests}"))
  }

  unicode.format_table(rows, List.filled(header.size, unicode.Align.right))
}

fn format_time(at: Moment, calendar: Calendar?) -> Text {
  // Unlike a Moment, a Timestamp prints no fraction for a whole second.
  calendar?.zone.format(at) else "{time.Timestamp.of(at)}"
}
