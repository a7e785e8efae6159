// How one function stands at a moment.
import ./function { ConsentNeeded, Function, NextCutoff, Request }
import ./numbers { Numbers }
import ./revisions { Revision }
import ./terms { Guests }

pub data Status {
  name: Text,
  starts: Moment,
  numbers: Numbers,
  reduction_available: Guests,
  next_cutoff: NextCutoff?,
  consent_needed: ConsentNeeded?,
  consent: Consent,
  revisions: List<Revision>,
  unacknowledged: List<Backlog>,  // One for each department.
}

// A request lapses if the function starts before the kitchen has answered it.
pub type Consent = nothing_awaited | awaiting(Request) | lapsed(Request)

pub data Backlog { department: Text, revision_numbers: List<Int> }

pub spec fn Status.describes(self, state: Function, departments: [Text], at: Moment) -> Bool {
  available = state.guarantee.reduction_available(state.schedule.cutoff_at(state.starts - at))
  @starts == state.starts
    and @numbers.are_for(state.agreed, state.guarantee.guests, state.terms)
    and @reduction_available == (if at <= state.starts { available } else { 0 })
    and @next_cutoff == state.next_cutoff(at)
    and @consent_needed == state.consent_needed(at)
    and @consent.describes(state, at)
    and @revisions == state.revisions.issued
    and @unacknowledged.size == departments.size
    and every i, owed in @unacknowledged {
      owed.department == departments[i] and owed.describes(state)
    }
}

spec fn Consent.describes(self, state: Function, at: Moment) -> Bool {
  match self {
    :nothing_awaited => state.request is none
    :awaiting(request) => state.request == request and at <= state.starts
    :lapsed(request) => state.request == request and at > state.starts
  }
}

// It lists every revision after the highest that the department has acknowledged, in order.
spec fn Backlog.describes(self, state: Function) -> Bool {
  seen = state.revisions.acknowledged_by(@department)
  @revision_numbers.size == state.revisions.issued.size - seen
    and every i, number in @revision_numbers { number == seen + i + 1 }
}

internal fn Status.new(name: Str, state: Function, departments: [Text], at: Moment) -> Status {
  proved require at >= (state.latest else at)
  claim result.name == name and result.describes(state, departments, at)
  claim result.numbers == state.numbers()
  claim result.reduction_available == state.reduction_available(at)

  consent: Consent = match state.request {
    none => :nothing_awaited
    some(request) => if state.has_started(at) { :lapsed(request) } else { :awaiting(request) }
  }

  Status {
    name,
    starts: state.starts,
    numbers: state.numbers(),
    reduction_available: state.reduction_available(at),
    next_cutoff: state.next_cutoff(at),
    consent_needed: state.consent_needed(at),
    consent,
    revisions: state.revisions.issued,
    unacknowledged: departments.map(department => backlog(state, department)),
  }
}

fn backlog(state: Function, department: Str) -> Backlog {
  owed = state.revisions.unacknowledged_by(department)
  Backlog { department, revision_numbers: owed.map(revision => revision.number) }
}
