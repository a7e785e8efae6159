// What a count does to the meal choices, and how they wait for consent.
import server/scenarios
import ./helpers {
  accept, beef_or_fish_dinner, count, decline, entry, event_with, friday, function_named,
  report_for, terms_with, two_cutoffs,
}

const booking = entry("2027-05-01T10:00:00Z", count("a", 200, `{"beef": 120, "fish": 80}`))
const late_swap = entry("2027-06-10T10:00:00Z", count("b", 200, `{"beef": 80, "fish": 120}`))

test "a late count that leaves out the meals keeps them" with scenarios {
  input =
    event_with([beef_or_fish_dinner], [booking, entry("2027-06-10T10:00:00Z", count("b", 205))])
  expect report_for(input) == """
    As of 2027-06-11T12:00:00Z

    Dinner, starting 2027-06-12T18:00:00Z
      Guaranteed: 200 (200 expected)
      Cook for: 200 (120 beef, 80 fish, 0 unassigned)
      Reduction available: 10
      Awaiting consent: guarantee 200 to 205 (count b, sent 2027-06-10T10:00:00Z)
      Unacknowledged: kitchen (revision 1)
        Revision                Issued  Expected  Guaranteed  Cook for  beef  fish
               1  2027-05-01T10:00:00Z       200         200       200   120    80

    """
}

test "repeated choices can't outnumber the guests, and empty meals clear them" with scenarios {
  input = event_with(
    [beef_or_fish_dinner],
    [
      booking,
      entry("2027-06-06T10:00:00Z", count("b", 195)),
      entry("2027-06-07T10:00:00Z", count("c", 195, `{}`)),
    ],
  )

  refusals = ["log[1] was refused: there are more meal choices (200) than guests (195)"]
  expect report_for(input, friday, refusals) == """
    As of 2027-06-11T12:00:00Z

    Dinner, starting 2027-06-12T18:00:00Z
      Guaranteed: 195 (195 expected)
      Cook for: 195 (0 beef, 0 fish, 195 unassigned)
      Reduction available: 5
      Awaiting consent: nothing
      Unacknowledged: kitchen (revisions 1 to 2)
        Revision                Issued  Expected  Guaranteed  Cook for  beef  fish
               1  2027-05-01T10:00:00Z       200         200       200   120    80
               2  2027-06-07T10:00:00Z       195         195       195     0     0

    """
}

test "a declined swap leaves the meals as they were" with scenarios {
  input = event_with(
    [beef_or_fish_dinner],
    [booking, late_swap, entry("2027-06-10T11:00:00Z", decline("b"))],
  )
  expect report_for(input) == """
    As of 2027-06-11T12:00:00Z

    Dinner, starting 2027-06-12T18:00:00Z
      Guaranteed: 200 (200 expected)
      Cook for: 200 (120 beef, 80 fish, 0 unassigned)
      Reduction available: 10
      Awaiting consent: nothing
      Unacknowledged: kitchen (revision 1)
        Revision                Issued  Expected  Guaranteed  Cook for  beef  fish
               1  2027-05-01T10:00:00Z       200         200       200   120    80

    """
}

test "a count that needn't wait applies in full, in place of a swap" with scenarios {
  input = event_with(
    [beef_or_fish_dinner],
    [
      booking,
      late_swap,
      entry("2027-06-10T11:00:00Z", count("c", 200, `{"beef": 110, "fish": 80}`)),
    ],
  )

  expect report_for(input) == """
    As of 2027-06-11T12:00:00Z

    Dinner, starting 2027-06-12T18:00:00Z
      Guaranteed: 200 (200 expected)
      Cook for: 200 (110 beef, 80 fish, 10 unassigned)
      Reduction available: 10
      Awaiting consent: nothing
      Unacknowledged: kitchen (revisions 1 to 2)
        Revision                Issued  Expected  Guaranteed  Cook for  beef  fish
               1  2027-05-01T10:00:00Z       200         200       200   120    80
               2  2027-06-10T11:00:00Z       200         200       200   110    80

    """
}

test "a lapsed request leaves the meal that it would have lowered" with scenarios {
  input = event_with(
    [beef_or_fish_dinner],
    [booking, entry("2027-06-10T10:00:00Z", count("b", 210, `{"beef": 110, "fish": 80}`))],
  )

  expect report_for(input, "2027-06-13T00:00:00Z") == """
    As of 2027-06-13T00:00:00Z

    Dinner, starting 2027-06-12T18:00:00Z
      Guaranteed: 200 (200 expected)
      Cook for: 200 (120 beef, 80 fish, 0 unassigned)
      Reduction available: 0
      Lapsed without consent: guarantee 200 to 210, beef 120 to 110 (count b, sent 2027-06-10T10:00:00Z)
      Unacknowledged: kitchen (revision 1)
        Revision                Issued  Expected  Guaranteed  Cook for  beef  fish
               1  2027-05-01T10:00:00Z       200         200       200   120    80

    """
}

test "a request is taken back by the agreed count with its meals, and not without" with scenarios {
  log = [
    booking,
    entry("2027-06-10T10:00:00Z", count("b", 230, `{"beef": 120, "fish": 110}`)),
    entry("2027-06-10T11:00:00Z", count("c", 200)),
    entry("2027-06-10T12:00:00Z", count("d", 200, `{"beef": 120, "fish": 80}`)),
  ]

  input = event_with([beef_or_fish_dinner], log, terms_with(two_cutoffs))
  refusals = ["log[2] was refused: there are more meal choices (230) than guests (200)"]
  expect report_for(input, "2027-06-11T10:00:00Z", refusals) == """
    As of 2027-06-11T10:00:00Z

    Dinner, starting 2027-06-12T18:00:00Z
      Guaranteed: 200 (200 expected)
      Cook for: 200 (120 beef, 80 fish, 0 unassigned)
      Reduction available: 0
      Awaiting consent: nothing
      Unacknowledged: kitchen (revision 1)
        Revision                Issued  Expected  Guaranteed  Cook for  beef  fish
               1  2027-05-01T10:00:00Z       200         200       200   120    80

    """
}

const three_meal_dinner = function_named("Dinner", menu: ["beef", "fish", "vegan"])

// Twelve guests drop out late, and thirteen more want the vegan meal.
const fewer_and_more_vegan: List<Text> = [
  entry("2027-05-01T10:00:00Z", count("a", 200, `{"beef": 100, "fish": 60, "vegan": 40}`)),
  entry("2027-06-10T10:00:00Z", count("b", 188, `{"beef": 95, "fish": 40, "vegan": 53}`)),
]

test "just enough meals come off to fit the guests, in the menu's order" with scenarios {
  input = event_with([three_meal_dinner], fewer_and_more_vegan)
  expect report_for(input) == """
    As of 2027-06-11T12:00:00Z

    Dinner, starting 2027-06-12T18:00:00Z
      Guaranteed: 190 (188 expected)
      Cook for: 190 (95 beef, 53 fish, 40 vegan, 2 unassigned)
      Reduction available: 0
      Awaiting consent: fish 53 to 40, vegan 40 to 53 (count b, sent 2027-06-10T10:00:00Z)
      Unacknowledged: kitchen (revisions 1 to 2)
        Revision                Issued  Expected  Guaranteed  Cook for  beef  fish  vegan
               1  2027-05-01T10:00:00Z       200         200       200   100    60     40
               2  2027-06-10T10:00:00Z       188         190       190    95    53     40

    """
}

test "accepting a count with no meals grants the choices that were waiting" with scenarios {
  input = event_with(
    [three_meal_dinner],
    fewer_and_more_vegan + [
      entry("2027-06-10T11:00:00Z", count("c", 192)),
      entry("2027-06-10T12:00:00Z", accept("c")),
    ],
  )

  expect report_for(input) == """
    As of 2027-06-11T12:00:00Z

    Dinner, starting 2027-06-12T18:00:00Z
      Guaranteed: 192 (192 expected)
      Cook for: 192 (95 beef, 40 fish, 53 vegan, 4 unassigned)
      Reduction available: 0
      Awaiting consent: nothing
      Unacknowledged: kitchen (revisions 1 to 4)
        Revision                Issued  Expected  Guaranteed  Cook for  beef  fish  vegan
               1  2027-05-01T10:00:00Z       200         200       200   100    60     40
               2  2027-06-10T10:00:00Z       188         190       190    95    53     40
               3  2027-06-10T11:00:00Z       190         190       190    95    53     40
               4  2027-06-10T12:00:00Z       192         192       192    95    40     53

    """
}
