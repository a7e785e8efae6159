// The hotel's terms. Their times count back from the original start of each function.
import ./calendar { BusinessDays }
import ./local_time { ClockTime }

pub type Guests = Size
pub type MealCount = Int where it >= 0  // With the overset, it can be more than any Guests.
pub type Hours = Size
pub type Percent = Decimal(2) where 0 <= it <= 100

// After a cutoff, the guarantee can fall by this share of what it was at the cutoff. At 0 it can
// only rise.
pub data Cutoff {
  hours_before: Hours? = none,
  business_days_before: BusinessDays? = none,
  by: ClockTime? = none,
  allowance_percent: Percent,
}
  where deadline_of(hours_before, business_days_before, by) is not none,
    "must have either hours_before, or both business_days_before and by"

pub type Cutoffs = List<Cutoff>
  where is_tightening(it), "must each allow no more than the one before",
    is_in_order(it), "must each be later than the last one of the same kind"

pub data Terms {
  cutoffs: Cutoffs,
  // After this deadline, an increase needs the kitchen's consent.
  consent_hours_before: Hours? = none,
  consent_business_days_before: BusinessDays? = none,
  consent_by: ClockTime? = none,
  overset_percent: Percent = 0,  // The spare meals that are cooked on top of the guarantee.
}
  where deadline_of(consent_hours_before, consent_business_days_before, consent_by) is not none,
    "must have either consent_hours_before, or both consent_business_days_before and consent_by"

pub type Deadline = hours(Hours) | business_days(BusinessDays, ClockTime)

// Returns none unless one form is given whole, with no part of the other.
fn deadline_of(hours: Hours?, days: BusinessDays?, clock: ClockTime?) -> Deadline? {
  match (hours, days, clock) {
    (some(count), none, none) => :hours(count)
    (none, some(count), some(by)) => :business_days(count, by)
    else => none
  }
}

pub fn Cutoff.deadline(self) -> Deadline {
  deadline_of(@hours_before, @business_days_before, @by) else never
}

pub fn Terms.consent_deadline(self) -> Deadline {
  deadline_of(@consent_hours_before, @consent_business_days_before, @consent_by) else never
}

fn is_tightening(cutoffs: [Cutoff]) -> Bool {
  every i in 1..cutoffs.size {
    cutoffs[i].allowance_percent <= cutoffs[i - 1].allowance_percent
  }
}

// Hours and business days can't be compared until a function's start is known.
fn is_in_order(cutoffs: [Cutoff]) -> Bool {
  var last_hours: Hours? = none, last_days: (Int, ClockTime)? = none
  for cutoff in cutoffs {
    match cutoff.deadline() {
      :hours(count) => {
        if last_hours is some(last) and count >= last { return false }
        last_hours = count
      }
      :business_days(count, by) => {
        if last_days is some((last, last_by))
            and (count > last or (count == last and by <= last_by)) {
          return false
        }

        last_days = (count, by)
      }
    }
  }

  true
}

pub fn Terms.needs_calendar(self) -> Bool {
  @consent_deadline() is :business_days(..)
    or @cutoffs.any(cutoff => cutoff.deadline() is :business_days(..))
}

pub fn Terms.meals_to_prepare(self, guarantee: Guests) -> Int {
  claim result >= guarantee

  // It's the fewest whole meals that cover the guarantee and its overset.
  claim (result - 1) * 10_000 < guarantee * (10_000 + @overset_percent.units) <= result * 10_000

  guarantee + (guarantee.mul_div(@overset_percent.units, 10_000, :ceiling) else never)
}
