import ./samples { diners, dinner_time, hotel_terms }

// Returns revisions that were issued 30, 20 and 10 hours before the dinner.
fn three_revisions() -> Revisions {
  var revisions = Revisions()
  for hours in [30, 20, 10] {
    revisions.issue(dinner_time - 1h * hours, Numbers(diners(0), 100 - hours, hotel_terms))
  }

  revisions
}

fn Revisions.owed(self, department: Str) -> List<Int> {
  @unacknowledged_by(department).map(revision => revision.number)
}

test "an acknowledgment covers earlier revisions, for that department alone" {
  var revisions = three_revisions()
  revisions.acknowledge(dinner_time, "kitchen", 2)
  expect revisions.owed("kitchen") == [3]
  expect revisions.owed("billing") == [1, 2, 3]
}

test "acknowledging an older revision doesn't bring newer ones back" {
  var revisions = three_revisions()
  revisions.acknowledge(dinner_time, "kitchen", 3)
  revisions.acknowledge(dinner_time, "kitchen", 1)
  expect revisions.owed("kitchen").is_empty()
}

test "a revision can't be acknowledged before it's issued" {
  var revisions = three_revisions()
  number = each(Int.min_value(), 0, 3, 4)
  expect revisions.acknowledge(dinner_time - 20h, "kitchen", number) fails :not_issued(_)
  revisions.acknowledge(dinner_time - 20h, "kitchen", 2)
}
