// A number of guests, and the meals that some of them have chosen.
import ./refusal { Refusal }
import ./terms { Guests }

pub data Choice { meal: Text, guests: Guests }

pub type HeadCount {
  pub readonly guests: Guests,
  pub readonly choices: List<Choice>,  // One for each meal on the menu, in its order.
}
  claim @choices.sum(choice => choice.guests) <= @guests

pub spec fn HeadCount.follows(self, menu: [Text]) -> Bool {
  @choices.size == menu.size and every i, choice in @choices { choice.meal == menu[i] }
}

internal fn HeadCount.nobody(menu: [Text]) -> HeadCount {
  claim result.guests == 0 and result.follows(menu)

  HeadCount { guests: 0, choices: menu.map(meal => Choice { meal, guests: 0 }) }
}

pub spec fn is_valid_count(menu: [Text], guests: Guests, chosen: Map<Text, Guests>) -> Bool {
  menu.sum(meal => chosen.get(meal) else 0) <= guests and every meal, _ in chosen { menu.has(meal) }
}

// Nobody has chosen a meal that `chosen` leaves out.
internal fn HeadCount.new(menu: [Text], guests: Guests, chosen: Map<Text, Guests>) -> HeadCount {
  claim succeeds == is_valid_count(menu, guests, chosen)
  claim if succeeds { result.guests == guests and result.choices.size == menu.size }
  claim if succeeds {
    every i, meal in menu {
      result.choices[i] == Choice { meal, guests: chosen.get(meal) else 0 }
    }
  }

  for meal, _ in chosen {
    if not menu.has(meal) { fail Refusal.unknown_meal(meal) }
  }

  choices = menu.map(meal => Choice { meal, guests: chosen.get(meal) else 0 })
  if choices.sum(choice => i128(choice.guests)) > guests { fail Refusal.more_choices_than_guests }
  HeadCount { guests, choices }
}

// Returns the same choices for another number of guests.
internal fn HeadCount.with_guests(self, guests: Guests) -> HeadCount {
  claim succeeds == (@choices.sum(choice => choice.guests) <= guests)
  claim if succeeds { result.guests == guests and result.choices == @choices }

  if @choices.sum(choice => choice.guests) > guests { fail Refusal.more_choices_than_guests }
  HeadCount { guests, choices: @choices }
}

// Cuts this count down to at most `guests` in all, and at most `limits` of each meal.
internal fn HeadCount.capped(self, guests: Guests, limits: [Choice]) -> HeadCount {
  proved require limits.size == @choices.size
  proved require limits.sum(limit => limit.guests) <= guests
  claim result.guests == min(@guests, guests) and result.choices.size == @choices.size
  claim every i, choice in result.choices {
    choice.meal == @choices[i].meal and choice.guests == min(@choices[i].guests, limits[i].guests)
  }

  var choices = List<Choice>()
  for i, choice in @choices {
    choices.push(Choice { ..choice, guests: min(choice.guests, limits[i].guests) })
  }

  HeadCount { guests: min(@guests, guests), choices }
}
