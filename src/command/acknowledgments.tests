// Acknowledgments that give the number to cook for.
import server/scenarios
import ./helpers {
  acknowledge, count, dinner, entry, event_with, friday, report_for, terms_with, two_cutoffs,
}

test "correcting a count refuses the acknowledgment of the old number" with scenarios {
  mistyped = entry("2027-05-01T10:00:00Z", count("a", 120))
  seen = entry("2027-05-03T10:00:00Z", acknowledge("kitchen", 1, cook_for: "120"))
  input = event_with([dinner], [mistyped, seen])
  expect report_for(input).contains("Unacknowledged: nothing\n")

  corrected = input.replace(`"guests": 120`, `"guests": 210`)
  refusals = ["log[1] was refused: revision 1 says to cook for 210, not 120"]
  output = report_for(corrected, friday, refusals)
  expect output.contains("Unacknowledged: kitchen (revision 1)\n")
}

test "cook_for is the named revision's number with its overset, or is left out" with scenarios {
  terms = terms_with(two_cutoffs, `"consent_hours_before": 72, "overset_percent": 10`)
  log = [
    entry("2027-05-01T10:00:00Z", count("a", 200)),
    entry("2027-05-02T10:00:00Z", count("b", 210)),
    entry("2027-05-03T10:00:00Z", acknowledge("kitchen", 1, cook_for: "200")),
    entry("2027-05-03T10:00:00Z", acknowledge("service", 1, cook_for: "220")),
    each(
      entry("2027-05-03T10:00:00Z", acknowledge("billing", 2, cook_for: "null")),
      entry("2027-05-03T12:00:00Z", acknowledge("billing", 2)),
    ),
  ]

  input = event_with([dinner], log, terms, ["kitchen", "service", "billing"])
  refusals = ["log[2] was refused: revision 1 says to cook for 220, not 200"]
  expect report_for(input, "2027-05-04T10:00:00Z", refusals) == """
    As of 2027-05-04T10:00:00Z

    Dinner, starting 2027-06-12T18:00:00Z
      Guaranteed: 210 (210 expected)
      Cook for: 231 (231 unassigned)
      Reduction available: 210
      Awaiting consent: nothing
      Unacknowledged: kitchen (revisions 1 to 2), service (revision 2)
        Revision                Issued  Expected  Guaranteed  Cook for
               1  2027-05-01T10:00:00Z       200         200       220
               2  2027-05-02T10:00:00Z       210         210       231

    """
}

test "a wrong cook_for is refused, even for a revision that's acknowledged" with scenarios {
  log = [
    entry("2027-05-01T10:00:00Z", count("a", 200)),
    entry("2027-05-02T10:00:00Z", count("b", 210)),
    entry("2027-05-03T10:00:00Z", acknowledge("kitchen", 2, cook_for: "210")),
    entry("2027-05-03T11:00:00Z", acknowledge("kitchen", 1, cook_for: "210")),
    entry("2027-05-03T12:00:00Z", acknowledge("service", 1, cook_for: "null")),
  ]

  input = event_with([dinner], log, terms_with(two_cutoffs), ["kitchen", "service"])
  refusals = ["log[3] was refused: revision 1 says to cook for 200, not 210"]
  expect report_for(input, "2027-05-04T10:00:00Z", refusals) == """
    As of 2027-05-04T10:00:00Z

    Dinner, starting 2027-06-12T18:00:00Z
      Guaranteed: 210 (210 expected)
      Cook for: 210 (210 unassigned)
      Reduction available: 210
      Awaiting consent: nothing
      Unacknowledged: service (revision 2)
        Revision                Issued  Expected  Guaranteed  Cook for
               1  2027-05-01T10:00:00Z       200         200       200
               2  2027-05-02T10:00:00Z       210         210       210

    """
}
