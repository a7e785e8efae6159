// A function that has been postponed or brought forward, and gives its original start.
import server/scenarios
import ./helpers {
  accept, acknowledge, beef_or_fish_dinner, count, decline, entry, event_with, function_named,
  new_york, report_for, saturday, terms_with, two_cutoffs,
}

const two_hundred = entry("2027-05-01T10:00:00Z", count("a", 200))

fn dinner_starting(starts: Str) -> Text {
  function_named("Dinner", starts, original_start: saturday)
}

test "postponing doesn't grant what the kitchen declined" with scenarios {
  log = [
    two_hundred,
    entry("2027-06-10T10:00:00Z", count("b", 230)),
    entry("2027-06-10T11:00:00Z", decline("b")),
  ]

  input = event_with([dinner_starting("2027-06-13T18:00:00Z")], log, terms_with(two_cutoffs))
  expect report_for(input, "2027-06-11T10:00:00Z") == """
    As of 2027-06-11T10:00:00Z

    Dinner, starting 2027-06-13T18:00:00Z
      Guaranteed: 200 (200 expected)
      Cook for: 200 (200 unassigned)
      Reduction available: 0
      Awaiting consent: nothing
      Unacknowledged: kitchen (revision 1)
        Revision                Issued  Expected  Guaranteed  Cook for
               1  2027-05-01T10:00:00Z       200         200       200

    """
}

test "postponing undoes no cutoff, and counts are taken until the new start" with scenarios {
  log = [
    two_hundred,
    entry("2027-06-01T10:00:00Z", count("b", 150)),
    entry("2027-06-14T10:00:00Z", count("c", 190)),
  ]

  input = event_with([dinner_starting("2027-06-19T18:00:00Z")], log, terms_with(two_cutoffs))
  expect report_for(input, "2027-06-15T10:00:00Z") == """
    As of 2027-06-15T10:00:00Z

    Dinner, starting 2027-06-19T18:00:00Z
      Guaranteed: 180 (180 expected)
      Cook for: 180 (180 unassigned)
      Reduction available: 0
      Awaiting consent: guarantee 180 to 190 (count c, sent 2027-06-14T10:00:00Z)
      Unacknowledged: kitchen (revisions 1 to 3)
        Revision                Issued  Expected  Guaranteed  Cook for
               1  2027-05-01T10:00:00Z       200         200       200
               2  2027-06-01T10:00:00Z       150         180       180
               3  2027-06-14T10:00:00Z       180         180       180

    """
}

test "a function that's brought forward keeps both kinds of deadline" with scenarios {
  cutoff = `{"business_days_before": 3, "by": "12:00", "allowance_percent": 5}`
  terms = terms_with(cutoff, `"consent_hours_before": 48`)
  log = [two_hundred, entry("2027-06-09T14:00:00Z", count("b", 160))]
  input = event_with([dinner_starting("2027-06-11T18:00:00Z")], log, terms, calendar: new_york)
  expect report_for(input, "2027-06-09T15:00:00Z") == """
    As of 2027-06-09T11:00:00-04:00

    Dinner, starting 2027-06-11T14:00:00-04:00
      Guaranteed: 160 (160 expected)
      Cook for: 160 (160 unassigned)
      Reduction available: 160
      Next cutoff: 2027-06-09T12:00:00-04:00, then 8 available
      Consent needed: after 2027-06-10T14:00:00-04:00
      Awaiting consent: nothing
      Unacknowledged: kitchen (revisions 1 to 2)
        Revision                     Issued  Expected  Guaranteed  Cook for
               1  2027-05-01T06:00:00-04:00       200         200       200
               2  2027-06-09T10:00:00-04:00       160         160       160

    """
}

test "a null original start is left out" with scenarios {
  input = event_with(
    [beef_or_fish_dinner],
    [
      entry("2027-05-01T10:00:00Z", count("a", 200, `{"beef": 120, "fish": 80}`)),
      entry("2027-06-10T10:00:00Z", count("b", 200, `{"beef": 80, "fish": 120}`)),
    ],
  )

  with_null = input.replace(`"menu"`, `"original_start": null, "menu"`)
  expect report_for(with_null) == report_for(input)
}

test "after postponing, deadlines of 0 hours pass at the original start" with scenarios {
  terms = terms_with(`{"hours_before": 0, "allowance_percent": 5}`, `"consent_hours_before": 0`)
  log = [
    entry("2027-05-01T10:00:00Z", count("a", 200)),
    entry("2027-06-12T18:00:00Z", count("b", 230)),
    entry("2027-06-12T18:00:01Z", count("c", 240)),
  ]

  input = event_with([dinner_starting("2027-06-19T18:00:00Z")], log, terms)
  expect report_for(input, "2027-06-14T10:00:00Z") == """
    As of 2027-06-14T10:00:00Z

    Dinner, starting 2027-06-19T18:00:00Z
      Guaranteed: 230 (230 expected)
      Cook for: 230 (230 unassigned)
      Reduction available: 11
      Awaiting consent: guarantee 230 to 240 (count c, sent 2027-06-12T18:00:01Z)
      Unacknowledged: kitchen (revisions 1 to 2)
        Revision                Issued  Expected  Guaranteed  Cook for
               1  2027-05-01T10:00:00Z       200         200       200
               2  2027-06-12T18:00:00Z       230         230       230

    """
}

test "bringing a function forward refuses an answer after its new start" with scenarios {
  log = [
    entry("2027-05-01T10:00:00Z", count("a", 200)),
    entry("2027-06-10T10:00:00Z", count("b", 230)),
    entry("2027-06-11T09:00:00Z", accept("b")),
    entry("2027-06-11T09:00:00Z", acknowledge("kitchen", 1)),
  ]

  input = event_with([dinner_starting("2027-06-10T18:00:00Z")], log, terms_with(two_cutoffs))
  refusals = ["log[2] was refused: the function had already started"]
  expect report_for(input, "2027-06-11T10:00:00Z", refusals) == """
    As of 2027-06-11T10:00:00Z

    Dinner, starting 2027-06-10T18:00:00Z
      Guaranteed: 200 (200 expected)
      Cook for: 200 (200 unassigned)
      Reduction available: 0
      Lapsed without consent: guarantee 200 to 230 (count b, sent 2027-06-10T10:00:00Z)
      Unacknowledged: nothing
        Revision                Issued  Expected  Guaranteed  Cook for
               1  2027-05-01T10:00:00Z       200         200       200

    """
}
