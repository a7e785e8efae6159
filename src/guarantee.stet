// The least number of guests that the client pays for, and how far it can still fall.
//
// A period runs from one cutoff to the next. It's named by the cutoff that opens it, and the period
// before the first cutoff by none.
import ./schedule { TimedCutoff }
import ./terms { Guests }

pub type Guarantee {
  pub readonly guests: Guests = 0,
  pub readonly period: TimedCutoff? = none,  // The period of the latest move.
  allowance_left: Guests = 0,
  // The value that the guarantee had when that period opened, and each value since.
  history: ProofOnly<List<Guests>> = proof_only([0]),
}
  claim @history.last() == @guests
  claim @allowance_left <= @guests

  // However the guarantee goes up and down, its falls in a period never exceed the allowance.
  claim if @period is some(cutoff) {
    total_fall(@history) + @allowance_left == cutoff.allowance(@history[0])
  }

spec fn total_fall(history: [Guests]) -> Int {
  claim result >= 0

  if history.size < 2 { return 0 }
  last = history.size - 1
  total_fall(history[..last]) + max(history[last - 1] - history[last], 0)
}

// Going back to an earlier period would grant its allowance a second time.
pub spec fn is_same_or_later(period: TimedCutoff?, previous: TimedCutoff?) -> Bool {
  earlier = previous else return true
  period is some(later) and (later == earlier or later.lead < earlier.lead)
}

internal fn Guarantee.new() -> Guarantee { Guarantee {} }

internal fn Guarantee.reduction_available(self, period: TimedCutoff?) -> Guests {
  claim result <= @guests
  claim if period is none { result == @guests }
  claim if period is some(cutoff) and cutoff.allowance_percent == 0 { result == 0 }

  cutoff = period else return @guests
  if period == @period { @allowance_left } else { cutoff.allowance(@guests) }
}

// Rises to `wanted`, or falls as near to it as the allowance lets it.
internal fn Guarantee.move_toward(edit self, wanted: Guests, period: TimedCutoff?) {
  proved require is_same_or_later(period, @period)
  claim @guests == max(wanted, old @guests - (old self).reduction_available(period))
  claim @period == period
  claim @history == (if period == old @period { old @history } else { [old @guests] }) + [@guests]

  available = @reduction_available(period)
  if period != @period {
    @period = period
    @history = proof_only([@guests])
  }

  guests = max(wanted, @guests - available)
  @allowance_left = available - max(@guests - guests, 0)
  @guests = guests
  @history = proof_only(@history + [guests])
}
