// The hotel's terms. Their times count back from the start of each function.

pub type Guests = Size
pub type Hours = Size
pub type Percent = Decimal(2) where 0 <= it <= 100

// After a cutoff, the guarantee can fall by this share of what it was at the cutoff. At 0 it can
// only rise.
pub data Cutoff { hours_before: Hours, allowance_percent: Percent }

pub type Cutoffs = List<Cutoff>
  where is_tightening(it), "must each be later than the one before, and allow no more than it"

pub data Terms {
  cutoffs: Cutoffs,
  consent_hours_before: Hours,   // After this, an increase needs the kitchen's consent.
  overset_percent: Percent = 0,  // The spare meals that are cooked on top of the guarantee.
}

fn is_tightening(cutoffs: [Cutoff]) -> Bool {
  every i in 1..cutoffs.size {
    cutoffs[i].hours_before < cutoffs[i - 1].hours_before
      and cutoffs[i].allowance_percent <= cutoffs[i - 1].allowance_percent
  }
}

// The deadline itself is still in time.
fn has_passed(hours_before: Hours, time_left: Duration) -> Bool { time_left < 1h * hours_before }

// Returns the cutoff that's in force, or none before the first.
pub fn Terms.cutoff_at(self, time_left: Duration) -> Cutoff? {
  claim (result is none) == every cutoff in @cutoffs { time_left >= 1h * cutoff.hours_before }
  claim if result is some(found) { @cutoffs.has(found) and time_left < 1h * found.hours_before }

  // No cutoff that has passed is later or stricter.
  claim if result is some(found) {
    every cutoff in @cutoffs {
      if time_left < 1h * cutoff.hours_before {
        found.hours_before <= cutoff.hours_before
          and found.allowance_percent <= cutoff.allowance_percent
      }
    }
  }

  @cutoffs.last_where(cutoff => has_passed(cutoff.hours_before, time_left))
}

pub fn Terms.needs_consent(self, time_left: Duration) -> Bool {
  claim result == (time_left < 1h * @consent_hours_before)

  has_passed(@consent_hours_before, time_left)
}

// Returns how far a guarantee that stood at `opening` at this cutoff can fall before the next.
pub fn Cutoff.allowance(self, opening: Guests) -> Guests {
  // It's the most whole guests that fit in the percentage.
  claim result * 10_000 <= opening * @allowance_percent.units < (result + 1) * 10_000
  claim result <= opening

  opening.mul_div(@allowance_percent.units, 10_000, :floor) else never
}

pub fn Terms.meals_to_prepare(self, guarantee: Guests) -> Int {
  claim result >= guarantee

  // It's the fewest whole meals that cover the guarantee and its overset.
  claim (result - 1) * 10_000 < guarantee * (10_000 + @overset_percent.units) <= result * 10_000

  guarantee + (guarantee.mul_div(@overset_percent.units, 10_000, :ceiling) else never)
}
