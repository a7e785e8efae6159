// The numbers that bind the client and the hotel for one function.
import ./head_count { Choice, HeadCount }
import ./terms { Guests, Terms }

pub type Numbers {
  pub readonly expected: Guests,  // The client's count, less any increase that lacks consent.
  pub readonly guarantee: Guests,
  // The guarantee plus the overset. It's the report's "Cook for", and an acknowledgment's
  // `cook_for`.
  pub readonly prepare: Int,
  pub readonly choices: List<Choice>,
  pub readonly unassigned: Int,  // Meals that nobody has chosen, including the overset.
}
  // Meal choices and unassigned meals add up exactly to the number being prepared.
  claim @choices.sum(choice => choice.guests) + @unassigned == @prepare and @unassigned >= 0

  // Every guest who's expected is paid for, and every guest who's paid for has a meal.
  claim @expected <= @guarantee <= @prepare

// The type's first claim then fixes `unassigned`.
pub spec fn Numbers.are_for(self, count: HeadCount, guarantee: Guests, terms: Terms) -> Bool {
  @expected == count.guests
    and @choices == count.choices
    and @guarantee == guarantee
    and @prepare == terms.meals_to_prepare(guarantee)
}

internal fn Numbers.new(count: HeadCount, guarantee: Guests, terms: Terms) -> Numbers {
  proved require count.guests <= guarantee
  claim never panics
  claim result.are_for(count, guarantee, terms)

  prepare = terms.meals_to_prepare(guarantee)
  unassigned = prepare - count.choices.sum(choice => choice.guests)
  Numbers { expected: count.guests, guarantee, prepare, choices: count.choices, unassigned }
}
