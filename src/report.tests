import banquet { Function }
import ./samples { dinner_menu, dinner_time, hotel_terms, meals }

fn report_on(dinner: Function, at: Moment, name: Str = "Dinner") -> Text {
  render([Status(name, dinner, ["kitchen", "service", "billing"], at)], at, none)
}

fn empty_dinner() -> Function { Function(dinner_time, Set.of(dinner_menu), hotel_terms) }

test "a function with no counts" {
  expect report_on(empty_dinner(), dinner_time) == """
    As of 2027-06-12T18:00:00Z

    Dinner, starting 2027-06-12T18:00:00Z
      Guaranteed: 0 (0 expected)
      Cook for: 0 (0 beef, 0 fish, 0 unassigned)
      Reduction available: 0
      Awaiting consent: nothing
      Unacknowledged: nothing

    """
}

test "a function with a request, and departments that are behind" {
  var dinner = empty_dinner()
  dinner.submit(dinner_time - 480h, "a", 100, meals(60, 30))
  dinner.submit(dinner_time - 60h, "less beef", 100, meals(55, 30))
  dinner.submit(dinner_time - 60h, "b", 110, meals(55, 45))
  dinner.acknowledge(dinner_time - 60h, "kitchen", 2)
  dinner.acknowledge(dinner_time - 60h, "service", 1)
  expect report_on(dinner, dinner_time - 48h) == """
    As of 2027-06-10T18:00:00Z

    Dinner, starting 2027-06-12T18:00:00Z
      Guaranteed: 100 (100 expected)
      Cook for: 103 (55 beef, 30 fish, 18 unassigned)
      Reduction available: 5
      Awaiting consent: guarantee 100 to 110, fish 30 to 45 (count b, sent 2027-06-10T06:00:00Z)
      Unacknowledged: service (revision 2), billing (revisions 1 to 2)
        Revision                Issued  Expected  Guaranteed  Cook for  beef  fish
               1  2027-05-23T18:00:00Z       100         100       103    60    30
               2  2027-06-10T06:00:00Z       100         100       103    55    30

    """
  expect report_on(dinner, dinner_time + 1h).contains("Lapsed without consent: guarantee 100 to")
}

test "fewer guests than are guaranteed, and a request that only raises a meal" {
  var dinner = empty_dinner()
  dinner.submit(dinner_time - 480h, "a", 100, meals(60, 30))
  dinner.submit(dinner_time - 60h, "b", 80, meals(40, 30))
  dinner.submit(dinner_time - 50h, "c", 95, meals(40, 31))
  dinner.acknowledge(dinner_time - 50h, "billing", 3)
  expect report_on(dinner, dinner_time - 48h) == """
    As of 2027-06-10T18:00:00Z

    Dinner, starting 2027-06-12T18:00:00Z
      Guaranteed: 95 (95 expected)
      Cook for: 98 (40 beef, 30 fish, 28 unassigned)
      Reduction available: 0
      Awaiting consent: fish 30 to 31 (count c, sent 2027-06-10T16:00:00Z)
      Unacknowledged: kitchen (revisions 1 to 3), service (revisions 1 to 3)
        Revision                Issued  Expected  Guaranteed  Cook for  beef  fish
               1  2027-05-23T18:00:00Z       100         100       103    60    30
               2  2027-06-10T06:00:00Z        80          95        98    40    30
               3  2027-06-10T16:00:00Z        95          95        98    40    30

    """
}

test "a name can't add a line to the report" {
  expect not report_on(empty_dinner(), dinner_time, "x\n  Guaranteed: 9")
    .contains("\n  Guaranteed: 9")
}
