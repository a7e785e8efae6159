// What must never happen to the people who rely on a status. These go by the plan and the log, and
// not by rules.stet, so they don't share any mistake that's there. Only claims use them.
import ./event { Entry }
import ./numbers { Numbers }
import ./revisions { Revision }
import ./schedule { Schedule }
import ./status { Status }

pub spec fn is_harmless(shown: Status, schedule: Schedule, log: [Entry], as_of: Moment) -> Bool {
  opaque

  has_no_hidden_revision(shown, log, as_of) and has_no_forced_increase(shown, schedule, log)
}

// A department is never left unaware of a revision.
pub spec fn has_no_hidden_revision(shown: Status, log: [Entry], as_of: Moment) -> Bool {
  every owed in shown.unacknowledged {
    every revision in shown.revisions {
      owed.revision_numbers.has(revision.number)
        or was_acknowledged(log, shown.name, owed.department, revision.number, as_of)
    }
  }
}

pub spec fn was_acknowledged(
  log: [Entry],
  name: Str,
  department: Str,
  number: Int,
  as_of: Moment,
) -> Bool {
  any entry in log {
    entry.function == name
      and entry.at <= as_of
      and entry.action is :acknowledge(seen)
      and seen.department == department
      and seen.revision >= number
  }
}

// A late revision never gives the kitchen more to cook, unless it sent an acceptance at that time.
pub spec fn has_no_forced_increase(shown: Status, schedule: Schedule, log: [Entry]) -> Bool {
  every i, revision in shown.revisions {
    if schedule.needs_consent(shown.starts - revision.at) and is_rise(shown.revisions, i) {
      was_accepted(log, shown.name, revision)
    }
  }
}

// The first revision is a rise from nothing.
pub spec fn is_rise(issued: [Revision], index: Int) -> Bool {
  not (1 <= index < issued.size and asks_no_more(issued[index].numbers, issued[index - 1].numbers))
}

pub spec fn asks_no_more(now: Numbers, before: Numbers) -> Bool {
  now.guarantee <= before.guarantee
    and now.prepare <= before.prepare
    and now.choices.size == before.choices.size
    and every i, choice in now.choices { choice.guests <= before.choices[i].guests }
}

// Accepting a part only accounts for a revision that guarantees just the number that was named.
pub spec fn was_accepted(log: [Entry], name: Str, revision: Revision) -> Bool {
  any entry in log {
    entry.function == name and entry.at == revision.at and match entry.action {
      :accept(_) => true
      :accept_part(part) => part.guests == revision.numbers.guarantee
      :count(_) | :decline(_) | :acknowledge(_) => false
    }
  }
}
