// How one function stands at a moment.
import ./function { Function, Request }
import ./numbers { Numbers }
import ./revisions { Revision }
import ./terms { Guests }

pub data Status {
  name: Text,
  starts: Moment,
  numbers: Numbers,
  reduction_available: Guests,
  consent: Consent,
  revisions: List<Revision>,
  unacknowledged: List<Backlog>,  // One for each department.
}

// A request lapses if the function starts before the kitchen has answered it.
pub type Consent = nothing_awaited | awaiting(Request) | lapsed(Request)

pub data Backlog { department: Text, revision_numbers: List<Int> }

pub fn Status.new(name: Str, state: Function, departments: [Text], at: Moment) -> Status {
  require at >= (state.latest else at)
  claim result.numbers == state.numbers()
  claim result.reduction_available == state.reduction_available(at)

  consent: Consent = match state.request {
    none => :nothing_awaited
    some(request) => if state.has_started(at) { :lapsed(request) } else { :awaiting(request) }
  }

  Status {
    name,
    starts: state.starts,
    numbers: state.numbers(),
    reduction_available: state.reduction_available(at),
    consent,
    revisions: state.revisions.issued,
    unacknowledged: departments.map(department => backlog(state, department)),
  }
}

fn backlog(state: Function, department: Str) -> Backlog {
  owed = state.revisions.unacknowledged_by(department)
  Backlog { department, revision_numbers: owed.map(revision => revision.number) }
}
