// When deadlines fall: under a function's own terms, in business days, and in local time.
import server/scenarios
import ./helpers {
  beef_or_fish_dinner, contract, count, dinner, entry, event_with, function_named, new_york,
  report_for, terms_with,
}

const booked_at = "2027-03-01T15:00:00Z"

test "a function's own terms replace the plan's, including its overset" with scenarios {
  usual = terms_with(
    `{"hours_before": 72, "allowance_percent": 0}`,
    `"consent_hours_before": 72, "overset_percent": 5`,
  )

  own = terms_with(`{"hours_before": 48, "allowance_percent": 20}`, `"consent_hours_before": 4`)
  coffee = function_named("Coffee", "2027-06-12T15:00:00Z", terms: own)
  log = [
    entry(booked_at, count("a", 100), "Dinner"),
    entry(booked_at, count("a", 100), "Coffee"),
    entry("2027-06-11T09:00:00Z", count("b", 85), "Dinner"),
    entry("2027-06-11T09:00:00Z", count("b", 85), "Coffee"),
    entry("2027-06-11T10:00:00Z", count("c", 110), "Dinner"),
    entry("2027-06-11T10:00:00Z", count("c", 110), "Coffee"),
  ]

  input = event_with([dinner, coffee], log, usual, departments: [])
  expect report_for(input) == """
    As of 2027-06-11T12:00:00Z

    Dinner, starting 2027-06-12T18:00:00Z
      Guaranteed: 100 (100 expected)
      Cook for: 105 (105 unassigned)
      Reduction available: 0
      Awaiting consent: guarantee 100 to 110 (count c, sent 2027-06-11T10:00:00Z)
      Unacknowledged: nothing
        Revision                Issued  Expected  Guaranteed  Cook for
               1  2027-03-01T15:00:00Z       100         100       105
               2  2027-06-11T09:00:00Z        85         100       105
               3  2027-06-11T10:00:00Z       100         100       105

    Coffee, starting 2027-06-12T15:00:00Z
      Guaranteed: 110 (110 expected)
      Cook for: 110 (110 unassigned)
      Reduction available: 5
      Awaiting consent: nothing
      Unacknowledged: nothing
        Revision                Issued  Expected  Guaranteed  Cook for
               1  2027-03-01T15:00:00Z       100         100       100
               2  2027-06-11T09:00:00Z        85          85        85
               3  2027-06-11T10:00:00Z       110         110       110

    """
}

test "with a calendar, every time in the report is local" with scenarios {
  log = [
    entry("2027-05-01T10:00:00Z", count("a", 200, `{"beef": 120, "fish": 80}`)),
    entry("2027-06-10T10:00:00Z", count("b", 200, `{"beef": 80, "fish": 120}`)),
  ]

  output = report_for(event_with([beef_or_fish_dinner], log, calendar: `"zone": "Asia/Tokyo"`))
  expect output.starts_with("As of 2027-06-11T21:00:00+09:00\n")
  expect output.contains("Dinner, starting 2027-06-13T03:00:00+09:00\n")
  expect output.contains("sent 2027-06-10T19:00:00+09:00)\n")
  expect output.contains(" 1  2027-05-01T19:00:00+09:00 ")
}

test "business days count back from the local date, past a holiday" with scenarios {
  functions = [
    function_named("Lunch", "2027-06-14T12:00:00-04:00"),
    function_named("Gala", "2027-06-18T01:00:00Z"),
  ]

  log = [
    entry(booked_at, count("a", 200), "Lunch"),
    entry(booked_at, count("a", 200), "Gala"),
    entry("2027-05-29T10:00:00-04:00", count("b", 185), "Lunch"),
    entry("2027-05-29T10:00:00-04:00", count("b", 155), "Gala"),
  ]

  input = event_with(functions, log, contract, calendar: new_york)
  expect report_for(input, "2027-06-01T13:00:00Z") == """
    As of 2027-06-01T09:00:00-04:00

    Lunch, starting 2027-06-14T12:00:00-04:00
      Guaranteed: 185 (185 expected)
      Cook for: 185 (185 unassigned)
      Reduction available: 5
      Next cutoff: 2027-06-09T12:00:00-04:00, then 0 available
      Consent needed: after 2027-06-09T12:00:00-04:00
      Awaiting consent: nothing
      Unacknowledged: kitchen (revisions 1 to 2)
        Revision                     Issued  Expected  Guaranteed  Cook for
               1  2027-03-01T10:00:00-05:00       200         200       200
               2  2027-05-29T10:00:00-04:00       185         185       185

    Gala, starting 2027-06-17T21:00:00-04:00
      Guaranteed: 155 (155 expected)
      Cook for: 155 (155 unassigned)
      Reduction available: 155
      Next cutoff: 2027-06-03T17:00:00-04:00, then 15 available
      Consent needed: after 2027-06-14T12:00:00-04:00
      Awaiting consent: nothing
      Unacknowledged: kitchen (revisions 1 to 2)
        Revision                     Issued  Expected  Guaranteed  Cook for
               1  2027-03-01T10:00:00-05:00       200         200       200
               2  2027-05-29T10:00:00-04:00       155         155       155

    """
}

test "Saturday, Sunday and Monday share a deadline, which is itself in time" with scenarios {
  functions = [
    function_named("Dinner", "2027-06-12T18:00:00-04:00"),
    function_named("Brunch", "2027-06-13T11:00:00-04:00"),
    function_named("Lunch", "2027-06-14T12:00:00-04:00", menu: ["fish"]),
  ]

  log = [
    entry(booked_at, count("a", 200), "Dinner"),
    entry(booked_at, count("a", 200), "Brunch"),
    entry("2027-06-09T16:00:00Z", count("b", 190), "Dinner"),
    entry("2027-06-09T16:00:00Z", count("a", 50, `{"fish": 20}`), "Lunch"),
    entry("2027-06-09T16:00:01Z", count("b", 190), "Brunch"),
    entry("2027-06-09T16:00:01Z", count("b", 55), "Lunch"),
  ]

  input = event_with(functions, log, contract, departments: [], calendar: new_york)
  expect report_for(input, "2027-06-09T12:00:01-04:00") == """
    As of 2027-06-09T12:00:01-04:00

    Dinner, starting 2027-06-12T18:00:00-04:00
      Guaranteed: 190 (190 expected)
      Cook for: 190 (190 unassigned)
      Reduction available: 0
      Consent needed: now
      Awaiting consent: nothing
      Unacknowledged: nothing
        Revision                     Issued  Expected  Guaranteed  Cook for
               1  2027-03-01T10:00:00-05:00       200         200       200
               2  2027-06-09T12:00:00-04:00       190         190       190

    Brunch, starting 2027-06-13T11:00:00-04:00
      Guaranteed: 200 (190 expected)
      Cook for: 200 (200 unassigned)
      Reduction available: 0
      Consent needed: now
      Awaiting consent: nothing
      Unacknowledged: nothing
        Revision                     Issued  Expected  Guaranteed  Cook for
               1  2027-03-01T10:00:00-05:00       200         200       200
               2  2027-06-09T12:00:01-04:00       190         200       200

    Lunch, starting 2027-06-14T12:00:00-04:00
      Guaranteed: 50 (50 expected)
      Cook for: 50 (20 fish, 30 unassigned)
      Reduction available: 0
      Consent needed: now
      Awaiting consent: guarantee 50 to 55 (count b, sent 2027-06-09T12:00:01-04:00)
      Unacknowledged: nothing
        Revision                     Issued  Expected  Guaranteed  Cook for  fish
               1  2027-06-09T12:00:00-04:00        50          50        50    20

    """
}

test "a cutoff is ignored where a stricter one overtakes it or ties with it" with scenarios {
  cutoffs = `
    {"hours_before": 336, "allowance_percent": 10},
    {"hours_before": 120, "allowance_percent": 5},
    {"business_days_before": 3, "by": "12:00", "allowance_percent": 2}
    `
  terms = terms_with(cutoffs, `"consent_hours_before": 48`)
  functions = [
    function_named("Tuesday", "2027-06-01T18:00:00-04:00"),
    function_named("Friday", "2027-06-04T18:00:00-04:00"),
    function_named("Monday", "2027-06-07T12:00:00-04:00"),
  ]

  log = [
    entry(booked_at, count("a", 200), "Tuesday"),
    entry(booked_at, count("a", 200), "Friday"),
    entry(booked_at, count("a", 200), "Monday"),
    entry("2027-05-26T15:00:00-04:00", count("b", 197), "Tuesday"),
    entry("2027-05-28T09:00:00-04:00", count("c", 180), "Tuesday"),
  ]

  input = event_with(functions, log, terms, departments: [], calendar: new_york)
  expect report_for(input, "2027-05-28T12:00:00-04:00") == """
    As of 2027-05-28T12:00:00-04:00

    Tuesday, starting 2027-06-01T18:00:00-04:00
      Guaranteed: 196 (180 expected)
      Cook for: 196 (196 unassigned)
      Reduction available: 0
      Consent needed: after 2027-05-30T18:00:00-04:00
      Awaiting consent: nothing
      Unacknowledged: nothing
        Revision                     Issued  Expected  Guaranteed  Cook for
               1  2027-03-01T10:00:00-05:00       200         200       200
               2  2027-05-26T15:00:00-04:00       197         197       197
               3  2027-05-28T09:00:00-04:00       180         196       196

    Friday, starting 2027-06-04T18:00:00-04:00
      Guaranteed: 200 (200 expected)
      Cook for: 200 (200 unassigned)
      Reduction available: 20
      Next cutoff: 2027-05-30T18:00:00-04:00, then 10 available
      Consent needed: after 2027-06-02T18:00:00-04:00
      Awaiting consent: nothing
      Unacknowledged: nothing
        Revision                     Issued  Expected  Guaranteed  Cook for
               1  2027-03-01T10:00:00-05:00       200         200       200

    Monday, starting 2027-06-07T12:00:00-04:00
      Guaranteed: 200 (200 expected)
      Cook for: 200 (200 unassigned)
      Reduction available: 20
      Next cutoff: 2027-06-02T12:00:00-04:00, then 4 available
      Consent needed: after 2027-06-05T12:00:00-04:00
      Awaiting consent: nothing
      Unacknowledged: nothing
        Revision                     Issued  Expected  Guaranteed  Cook for
               1  2027-03-01T10:00:00-05:00       200         200       200

    """
}

test "a skipped time moves forward, a repeated one is the second, and hours elapse" with scenarios {
  calendar = `"zone": "Europe/London", "weekend": []`
  cutoffs = `{"business_days_before": 1, "by": "01:30", "allowance_percent": 5}`
  terms = terms_with(cutoffs, `"consent_hours_before": 48`)
  functions = [
    function_named("Spring", "2027-03-29T12:00:00+01:00"),
    function_named("Autumn", "2027-11-01T12:00:00Z"),
  ]

  log = [entry(booked_at, count("a", 100), "Spring")]
  input = event_with(functions, log, terms, departments: [], calendar: calendar)
  expect report_for(input, "2027-03-28T01:30:00Z") == """
    As of 2027-03-28T02:30:00+01:00

    Spring, starting 2027-03-29T12:00:00+01:00
      Guaranteed: 100 (100 expected)
      Cook for: 100 (100 unassigned)
      Reduction available: 100
      Next cutoff: 2027-03-28T02:30:00+01:00, then 5 available
      Consent needed: now
      Awaiting consent: nothing
      Unacknowledged: nothing
        Revision                     Issued  Expected  Guaranteed  Cook for
               1  2027-03-01T15:00:00+00:00       100         100       100

    Autumn, starting 2027-11-01T12:00:00+00:00
      Guaranteed: 0 (0 expected)
      Cook for: 0 (0 unassigned)
      Reduction available: 0
      Next cutoff: 2027-10-31T01:30:00+00:00, then 0 available
      Consent needed: after 2027-10-30T13:00:00+01:00
      Awaiting consent: nothing
      Unacknowledged: nothing

    """
}

test "under another weekend, no deadline is shown after the start or for 0 hours" with scenarios {
  calendar = `
    "zone": "Asia/Riyadh", "weekend": ["friday", "saturday"],
    "holidays": ["2027-06-11", "2027-06-10", "2027-06-10"]
    `
  cutoffs = `
    {"business_days_before": 2, "by": "09:00", "allowance_percent": 5},
    {"business_days_before": 2, "by": "17:00", "allowance_percent": 0}
    `
  terms = terms_with(cutoffs, `"consent_business_days_before": 1, "consent_by": "12:00"`)
  at_the_start =
    terms_with(`{"hours_before": 0, "allowance_percent": 0}`, `"consent_hours_before": 0`)
  functions = [
    function_named("Opening", "2027-06-07T19:00:00+03:00"),
    function_named("Closing", "2027-06-13T21:30:00Z"),
    function_named("Coffee", "2027-06-14T10:00:00+03:00", terms: at_the_start),
  ]

  log = [
    entry(booked_at, count("a", 80), "Opening"),
    entry(booked_at, count("a", 80), "Closing"),
    entry("2027-06-06T13:00:00+03:00", count("b", 90), "Opening"),
  ]

  input = event_with(functions, log, terms, departments: [], calendar: calendar)
  expect report_for(input, "2027-06-08T06:00:00Z") == """
    As of 2027-06-08T09:00:00+03:00

    Opening, starting 2027-06-07T19:00:00+03:00
      Guaranteed: 80 (80 expected)
      Cook for: 80 (80 unassigned)
      Reduction available: 0
      Lapsed without consent: guarantee 80 to 90 (count b, sent 2027-06-06T13:00:00+03:00)
      Unacknowledged: nothing
        Revision                     Issued  Expected  Guaranteed  Cook for
               1  2027-03-01T18:00:00+03:00        80          80        80

    Closing, starting 2027-06-14T00:30:00+03:00
      Guaranteed: 80 (80 expected)
      Cook for: 80 (80 unassigned)
      Reduction available: 80
      Next cutoff: 2027-06-09T09:00:00+03:00, then 4 available
      Consent needed: after 2027-06-13T12:00:00+03:00
      Awaiting consent: nothing
      Unacknowledged: nothing
        Revision                     Issued  Expected  Guaranteed  Cook for
               1  2027-03-01T18:00:00+03:00        80          80        80

    Coffee, starting 2027-06-14T10:00:00+03:00
      Guaranteed: 0 (0 expected)
      Cook for: 0 (0 unassigned)
      Reduction available: 0
      Awaiting consent: nothing
      Unacknowledged: nothing

    """
}
