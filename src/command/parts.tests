// The kitchen's acceptance of part of a late request.
import server/scenarios
import ./helpers {
  accept, accept_part, acknowledge, beef_or_fish_dinner, count, entry, event_with, friday,
  function_named, noon_consent, report_for, terms_with, two_cutoffs,
}

const thursday = "2027-06-10T12:00:00Z"
const sunday = "2027-06-13T12:00:00Z"

const overset_terms = terms_with(
  `{"hours_before": 168, "allowance_percent": 10}`,
  `"consent_hours_before": 72, "overset_percent": 5`,
)

const booking = entry("2027-05-01T10:00:00Z", count("a", 200, `{"beef": 100, "fish": 60}`))
const thirty_more = entry("2027-06-10T09:00:00Z", count("b", 230, `{"beef": 95, "fish": 75}`))

test "a part brings the request's meals, and issues a revision to acknowledge" with scenarios {
  log = [
    booking,
    entry("2027-05-02T10:00:00Z", acknowledge("kitchen", 1)),
    thirty_more,
    entry("2027-06-10T11:00:00Z", accept_part("b", 210)),
  ]

  input = event_with([beef_or_fish_dinner], log, overset_terms)
  expect report_for(input, thursday) == """
    As of 2027-06-10T12:00:00Z

    Dinner, starting 2027-06-12T18:00:00Z
      Guaranteed: 210 (210 expected)
      Cook for: 221 (95 beef, 75 fish, 51 unassigned)
      Reduction available: 20
      Awaiting consent: nothing
      Unacknowledged: kitchen (revision 2)
        Revision                Issued  Expected  Guaranteed  Cook for  beef  fish
               1  2027-05-01T10:00:00Z       200         200       210   100    60
               2  2027-06-10T11:00:00Z       210         210       221    95    75

    """
}

test "a part that names every guest is an acceptance, even at the start" with scenarios {
  answer = entry("2027-06-12T18:00:00Z", each(accept_part("b", 230), accept("b")))
  input = event_with([beef_or_fish_dinner], [booking, thirty_more, answer], overset_terms)
  expect report_for(input, sunday) == """
    As of 2027-06-13T12:00:00Z

    Dinner, starting 2027-06-12T18:00:00Z
      Guaranteed: 230 (230 expected)
      Cook for: 242 (95 beef, 75 fish, 72 unassigned)
      Reduction available: 0
      Awaiting consent: nothing
      Unacknowledged: kitchen (revisions 1 to 2)
        Revision                Issued  Expected  Guaranteed  Cook for  beef  fish
               1  2027-05-01T10:00:00Z       200         200       210   100    60
               2  2027-06-12T18:00:00Z       230         230       242    95    75

    """
}

test "a part has to raise the guarantee, and the client may ask again" with scenarios {
  log = [
    booking,
    entry("2027-06-07T09:00:00Z", count("b", 170)),
    entry("2027-06-10T09:00:00Z", count("c", 220)),
    entry("2027-06-10T10:00:00Z", accept_part("c", 180)),
    entry("2027-06-10T11:00:00Z", accept_part("c", 181)),
    entry("2027-06-11T09:00:00Z", count("d", 220)),
  ]

  input = event_with([beef_or_fish_dinner], log, overset_terms)
  refusals = ["log[3] was refused: the part isn't above the guarantee of 180"]
  expect report_for(input, friday, refusals) == """
    As of 2027-06-11T12:00:00Z

    Dinner, starting 2027-06-12T18:00:00Z
      Guaranteed: 181 (181 expected)
      Cook for: 191 (100 beef, 60 fish, 31 unassigned)
      Reduction available: 0
      Awaiting consent: guarantee 181 to 220 (count d, sent 2027-06-11T09:00:00Z)
      Unacknowledged: kitchen (revisions 1 to 4)
        Revision                Issued  Expected  Guaranteed  Cook for  beef  fish
               1  2027-05-01T10:00:00Z       200         200       210   100    60
               2  2027-06-07T09:00:00Z       170         180       189   100    60
               3  2027-06-10T09:00:00Z       180         180       189   100    60
               4  2027-06-10T11:00:00Z       181         181       191   100    60

    """
}

test "a part that's too large, or of another count, leaves the request waiting" with scenarios {
  log = [
    booking,
    thirty_more,
    entry("2027-06-10T10:00:00Z", accept_part("b", 231)),
    entry("2027-06-10T11:00:00Z", accept_part("a", 210)),
  ]

  input = event_with([beef_or_fish_dinner], log, overset_terms)
  refusals = [
    "log[2] was refused: the part is more than the request for 230",
    "log[3] was refused: count a isn't awaiting consent",
  ]

  expect report_for(input, thursday, refusals) == """
    As of 2027-06-10T12:00:00Z

    Dinner, starting 2027-06-12T18:00:00Z
      Guaranteed: 200 (200 expected)
      Cook for: 210 (100 beef, 60 fish, 50 unassigned)
      Reduction available: 20
      Awaiting consent: guarantee 200 to 230, beef 100 to 95, fish 60 to 75 (count b, sent 2027-06-10T09:00:00Z)
      Unacknowledged: kitchen (revision 1)
        Revision                Issued  Expected  Guaranteed  Cook for  beef  fish
               1  2027-05-01T10:00:00Z       200         200       210   100    60

    """
}

test "the rest of a request can't be accepted later, and doesn't lapse" with scenarios {
  log = [
    booking,
    thirty_more,
    entry("2027-06-10T10:00:00Z", accept_part("b", 210)),
    entry("2027-06-10T11:00:00Z", accept("b")),
  ]

  input = event_with([beef_or_fish_dinner], log, overset_terms)
  refusals = ["log[3] was refused: count b isn't awaiting consent"]
  expect report_for(input, sunday, refusals) == """
    As of 2027-06-13T12:00:00Z

    Dinner, starting 2027-06-12T18:00:00Z
      Guaranteed: 210 (210 expected)
      Cook for: 221 (95 beef, 75 fish, 51 unassigned)
      Reduction available: 0
      Awaiting consent: nothing
      Unacknowledged: kitchen (revisions 1 to 2)
        Revision                Issued  Expected  Guaranteed  Cook for  beef  fish
               1  2027-05-01T10:00:00Z       200         200       210   100    60
               2  2027-06-10T10:00:00Z       210         210       221    95    75

    """
}

test "a request that only changes meals can't be accepted in part" with scenarios {
  log = [
    booking,
    entry("2027-06-10T09:00:00Z", count("b", 200, `{"beef": 90, "fish": 70}`)),
    entry("2027-06-10T10:00:00Z", accept_part("b", 200)),
  ]

  input = event_with([beef_or_fish_dinner], log, overset_terms)
  refusals = ["log[2] was refused: the part isn't above the guarantee of 200"]
  expect report_for(input, thursday, refusals) == """
    As of 2027-06-10T12:00:00Z

    Dinner, starting 2027-06-12T18:00:00Z
      Guaranteed: 200 (200 expected)
      Cook for: 210 (100 beef, 60 fish, 50 unassigned)
      Reduction available: 20
      Awaiting consent: beef 100 to 90, fish 60 to 70 (count b, sent 2027-06-10T09:00:00Z)
      Unacknowledged: kitchen (revision 1)
        Revision                Issued  Expected  Guaranteed  Cook for  beef  fish
               1  2027-05-01T10:00:00Z       200         200       210   100    60

    """
}

test "a part that the request's choices outnumber is refused, and changes nothing" with scenarios {
  request = entry("2027-06-10T09:00:00Z", count("b", 230, `{"beef": 130, "fish": 100}`))
  answer = entry("2027-06-10T10:00:00Z", accept_part("b", 210))
  unanswered = event_with([beef_or_fish_dinner], [booking, request], overset_terms)
  input = event_with([beef_or_fish_dinner], [booking, request, answer], overset_terms)
  refusals = ["log[2] was refused: there are more meal choices (230) than guests (210)"]
  expect report_for(input, friday, refusals) == report_for(unanswered)
}

test "a part counts toward the next period's allowance, and not this one's" with scenarios {
  cutoffs = `
    {"business_days_before": 5, "by": "12:00", "allowance_percent": 10},
    {"business_days_before": 1, "by": "12:00", "allowance_percent": 5}
    `
  terms = terms_with(cutoffs, noon_consent)
  dinner = function_named("Dinner", "2027-06-12T18:00:00-04:00")
  log = [
    entry("2027-05-01T14:00:00Z", count("a", 200)),
    entry("2027-06-10T13:00:00Z", count("b", 250)),
    entry("2027-06-10T15:00:00Z", accept_part("b", 220)),
  ]

  input = event_with([dinner], log, terms, calendar: `"zone": "America/New_York"`)
  expect report_for(input, "2027-06-10T16:00:00Z") == """
    As of 2027-06-10T12:00:00-04:00

    Dinner, starting 2027-06-12T18:00:00-04:00
      Guaranteed: 220 (220 expected)
      Cook for: 220 (220 unassigned)
      Reduction available: 20
      Next cutoff: 2027-06-11T12:00:00-04:00, then 11 available
      Consent needed: now
      Awaiting consent: nothing
      Unacknowledged: kitchen (revisions 1 to 2)
        Revision                     Issued  Expected  Guaranteed  Cook for
               1  2027-05-01T10:00:00-04:00       200         200       200
               2  2027-06-10T11:00:00-04:00       220         220       220

    """
}

test "a part has to cover the request's choices without its overset" with scenarios {
  terms = terms_with(two_cutoffs, `"consent_hours_before": 72, "overset_percent": 5`)
  log = [
    entry("2027-05-01T10:00:00Z", count("a", 200, `{"beef": 120, "fish": 80}`)),
    entry("2027-06-10T10:00:00Z", count("b", 230, `{"beef": 20, "fish": 195}`)),
    entry("2027-06-10T11:00:00Z", accept_part("b", 214)),
    entry("2027-06-10T12:00:00Z", accept_part("b", 215)),
  ]

  input = event_with([beef_or_fish_dinner], log, terms)
  refusals = ["log[2] was refused: there are more meal choices (215) than guests (214)"]
  expect report_for(input, "2027-06-11T10:00:00Z", refusals) == """
    As of 2027-06-11T10:00:00Z

    Dinner, starting 2027-06-12T18:00:00Z
      Guaranteed: 215 (215 expected)
      Cook for: 226 (20 beef, 195 fish, 11 unassigned)
      Reduction available: 0
      Awaiting consent: nothing
      Unacknowledged: kitchen (revisions 1 to 2)
        Revision                Issued  Expected  Guaranteed  Cook for  beef  fish
               1  2027-05-01T10:00:00Z       200         200       210   120    80
               2  2027-06-10T12:00:00Z       215         215       226    20   195

    """
}
