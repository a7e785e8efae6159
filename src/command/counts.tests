// What counts do to the guarantee and the guests expected.
import server/scenarios
import ./helpers { count, decline, dinner, entry, event_with, report_for, terms_with, two_cutoffs }

test "every fall uses allowance, even one that only undoes a rise" with scenarios {
  cutoffs = `
    {"hours_before": 336, "allowance_percent": 10},
    {"hours_before": 168, "allowance_percent": 5}
    `
  terms = terms_with(cutoffs, `"consent_hours_before": 72, "overset_percent": 2.5`)
  log = [
    entry("2027-05-01T10:00:00Z", count("a", 200)),
    entry("2027-05-30T10:00:00Z", count("b", 192)),
    entry("2027-05-31T10:00:00Z", count("c", 210)),
    entry("2027-06-01T10:00:00Z", count("d", 200)),
    entry("2027-06-02T10:00:00Z", count("e", 190)),
  ]

  input = event_with([dinner], log, terms)
  expect report_for(input, "2027-06-06T10:00:00Z") == """
    As of 2027-06-06T10:00:00Z

    Dinner, starting 2027-06-12T18:00:00Z
      Guaranteed: 198 (190 expected)
      Cook for: 203 (203 unassigned)
      Reduction available: 9
      Awaiting consent: nothing
      Unacknowledged: kitchen (revisions 1 to 5)
        Revision                Issued  Expected  Guaranteed  Cook for
               1  2027-05-01T10:00:00Z       200         200       205
               2  2027-05-30T10:00:00Z       192         192       197
               3  2027-05-31T10:00:00Z       210         210       216
               4  2027-06-01T10:00:00Z       200         200       205
               5  2027-06-02T10:00:00Z       190         198       203

    """
}

test "a count that's dated in the future blocks one that's dated before it" with scenarios {
  terms = terms_with(two_cutoffs)
  log = [
    entry("2027-05-01T10:00:00Z", count("a", 200)),
    entry("2027-06-09T14:00:00Z", count("b", 195)),
    entry("2027-06-01T14:00:00Z", count("c", 185)),
  ]

  input = event_with([dinner], log, terms, calendar: `"zone": "America/New_York"`)
  refusals = [
    "log[2] was refused: the function already has a later count or answer, at 2027-06-09T14:00:00.000Z",
  ]
  expect report_for(input, "2027-06-01T15:00:00Z", refusals) == """
    As of 2027-06-01T11:00:00-04:00

    Dinner, starting 2027-06-12T14:00:00-04:00
      Guaranteed: 200 (200 expected)
      Cook for: 200 (200 unassigned)
      Reduction available: 20
      Next cutoff: 2027-06-09T14:00:00-04:00, then 0 available
      Consent needed: after 2027-06-09T14:00:00-04:00
      Awaiting consent: nothing
      Unacknowledged: kitchen (revision 1)
        Revision                     Issued  Expected  Guaranteed  Cook for
               1  2027-05-01T06:00:00-04:00       200         200       200

    """
}

test "a declined request leaves the guests expected at the guarantee" with scenarios {
  log = [
    entry("2027-05-01T10:00:00Z", count("a", 200)),
    entry("2027-06-10T09:00:00Z", count("b", 150)),
    entry("2027-06-10T10:00:00Z", count("c", 230)),
    entry("2027-06-10T11:00:00Z", decline("c")),
  ]

  input = event_with([dinner], log, terms_with(two_cutoffs))
  expect report_for(input, "2027-06-11T10:00:00Z") == """
    As of 2027-06-11T10:00:00Z

    Dinner, starting 2027-06-12T18:00:00Z
      Guaranteed: 200 (200 expected)
      Cook for: 200 (200 unassigned)
      Reduction available: 0
      Awaiting consent: nothing
      Unacknowledged: kitchen (revisions 1 to 3)
        Revision                Issued  Expected  Guaranteed  Cook for
               1  2027-05-01T10:00:00Z       200         200       200
               2  2027-06-10T09:00:00Z       150         200       200
               3  2027-06-10T10:00:00Z       200         200       200

    """
}
