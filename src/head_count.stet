// A number of guests, and the meals that some of them have chosen.
import ./refusal { Refusal }
import ./rules
import ./terms { Guests }

pub data Choice { meal: Text, guests: Guests }

pub type HeadCount {
  pub readonly guests: Guests,
  pub readonly choices: List<Choice>,  // One for each meal on the menu, in its order.
}
  claim @choices.sum(choice => choice.guests) <= @guests

pub spec fn HeadCount.follows(self, menu: [Text]) -> Bool {
  @choices.size == menu.size and every i, choice in @choices { choice.meal == menu[i] }
}

internal fn HeadCount.nobody(menu: [Text]) -> HeadCount {
  claim result.guests == 0 and result.follows(menu)

  HeadCount { guests: 0, choices: menu.map(meal => Choice { meal, guests: 0 }) }
}

pub spec fn is_valid_count(menu: [Text], guests: Guests, chosen: Map<Text, Guests>) -> Bool {
  menu.sum(meal => chosen.get(meal) else 0) <= guests and every meal, _ in chosen { menu.has(meal) }
}

// Nobody has chosen a meal that `chosen` leaves out.
internal fn HeadCount.new(menu: [Text], guests: Guests, chosen: Map<Text, Guests>) -> HeadCount {
  claim succeeds == is_valid_count(menu, guests, chosen)
  claim if succeeds { result.guests == guests and result.choices.size == menu.size }
  claim if succeeds {
    every i, meal in menu {
      result.choices[i] == Choice { meal, guests: chosen.get(meal) else 0 }
    }
  }

  for meal, _ in chosen {
    if not menu.has(meal) { fail Refusal.unknown_meal(meal) }
  }

  choices = menu.map(meal => Choice { meal, guests: chosen.get(meal) else 0 })
  total = choices.sum(choice => i128(choice.guests))
  if total > guests { fail Refusal.more_choices_than_guests(total, guests) }
  HeadCount { guests, choices }
}

// Returns the same choices for another number of guests.
internal fn HeadCount.with_guests(self, guests: Guests) -> HeadCount {
  claim never panics
  claim succeeds == (@choices.sum(choice => choice.guests) <= guests)
  claim if succeeds { result.guests == guests and result.choices == @choices }

  total = @choices.sum(choice => choice.guests)
  if total > guests { fail Refusal.more_choices_than_guests(total, guests) }
  HeadCount { guests, choices: @choices }
}

// Whether this count would raise the guarantee, or asks for more of some meal than is agreed.
internal fn HeadCount.exceeds(self, guarantee: Guests, agreed: HeadCount) -> Bool {
  proved require agreed.choices.size == @choices.size
  claim result == rules.is_increase(self, guarantee, agreed)

  @guests > guarantee or any i, choice in @choices { choice.guests > agreed.choices[i].guests }
}

// Returns what stands while this count waits for consent. The agreed meals stay, except that just
// enough come off those that this count lowers, in the menu's order, to fit the guests.
internal fn HeadCount.held_back(self, guarantee: Guests, agreed: HeadCount) -> HeadCount {
  proved require agreed.choices.size == @choices.size and agreed.guests <= guarantee
  claim rules.is_held_back(result, self, guarantee, agreed)
  claim result.choices.size == agreed.choices.size
  claim every i, choice in result.choices { choice.meal == agreed.choices[i].meal }

  guests = min(@guests, guarantee)
  var excess = max(agreed.choices.sum(choice => choice.guests) - guests, 0)
  var choices = List<Choice>()
  for i, choice in agreed.choices {
    invariant choices.size == i and excess >= 0
    invariant choices.sum(each => each.guests)
        + agreed.choices[i..].sum(each => each.guests)
        - excess
      == min(agreed.choices.sum(each => each.guests), guests)
    invariant choices.sum(each => each.guests) <= agreed.choices[..i].sum(each => each.guests)
    invariant every k, kept in choices {
      lowest = min(@choices[k].guests, agreed.choices[k].guests)
      kept.meal == agreed.choices[k].meal
        and lowest <= kept.guests <= agreed.choices[k].guests
        and (excess == 0 or kept.guests == lowest)
    }

    // A meal is only cut once those before it have been cut as far as they may.
    invariant every k, kept in choices {
      kept.guests == agreed.choices[k].guests or every j in 0..k {
        choices[j].guests == min(@choices[j].guests, agreed.choices[j].guests)
      }
    }

    cut = min(excess, max(choice.guests - @choices[i].guests, 0))
    choices.push(Choice { ..choice, guests: choice.guests - cut })
    excess -= cut
  }

  HeadCount { guests, choices }
}
