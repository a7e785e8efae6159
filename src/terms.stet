// The hotel's terms. Their times count back from the start of each function.

pub type Guests = Size
pub type Hours = Size
pub type Percent = Decimal(2) where 0 <= it <= 100

// After a cutoff, the guarantee can fall by this share of what it was at the cutoff. At 0 it can
// only rise.
pub data Cutoff { hours_before: Hours, allowance_percent: Percent }

pub type Cutoffs = List<Cutoff>
  where is_tightening(it), "must each be later than the one before, and allow no more than it"

pub data Terms {
  cutoffs: Cutoffs,
  consent_hours_before: Hours,   // After this, an increase needs the kitchen's consent.
  overset_percent: Percent = 0,  // The spare meals that are cooked on top of the guarantee.
}

fn is_tightening(cutoffs: [Cutoff]) -> Bool {
  every i in 1..cutoffs.size {
    cutoffs[i].hours_before < cutoffs[i - 1].hours_before
      and cutoffs[i].allowance_percent <= cutoffs[i - 1].allowance_percent
  }
}

pub fn Terms.meals_to_prepare(self, guarantee: Guests) -> Int {
  claim result >= guarantee

  // It's the fewest whole meals that cover the guarantee and its overset.
  claim (result - 1) * 10_000 < guarantee * (10_000 + @overset_percent.units) <= result * 10_000

  guarantee + (guarantee.mul_div(@overset_percent.units, 10_000, :ceiling) else never)
}
